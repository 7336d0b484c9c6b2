// Compares the program with the slow model, on generated sessions.
import ../amounts
import ../pace_log
import ../parser
import ../rehearsal { Rehearsal }
import ../timeline { Timeline }
import ./helpers { script_of }
import ./model

fn timings_of(source: Str, log: Str) -> List<Text> {
  Rehearsal { events, decisions } = rehearsal.rehearse(parser.parse(source), pace_log.parse(log))
  decisions.map(decision => {
    request = decision.request
    said: Text = if decision.outcome.span() is some(span) {
      "{span.start}..{span.end}"
    } else {
      "no time"
    }

    "\"{events.occurrences[request.id].text}\" has {request.due}..{request.deadline} and takes {said}"
  })
}

test "the script matches a model that goes a millisecond at a time" (seed: u32) {
  session = model.Session(seed, each(model.Grain.all), has_early_cues: each(false, true))
  expected = session.expected()
  expect timings_of(session.workout(), session.log()).sorted() == expected.timings

  lines = script_of(session.workout(), session.log()).lines().map(line => line.words().list())
  texts = lines.map(words => words.join(" "))
  expect texts.sorted() == expected.lines
  expect texts.filter(text => text.contains("wasn't reached")) == expected.unreached
  expect lines[..lines.size - 2].map(words => amounts.parse(words[0]).value).is_sorted()
}

test "`early` moves no step, and changes no other prompt's times" (seed: u32) {
  grain = each(model.Grain.all)
  session = model.Session(seed, grain, has_early_cues: true)
  twin = model.Session(seed, grain, has_early_cues: false)
  log = pace_log.parse(session.log())
  events = timeline.build(parser.parse(session.workout()), log)
  plain = timeline.build(parser.parse(twin.workout()), log)
  expect Timeline { ..events, occurrences: [] } == Timeline { ..plain, occurrences: [] }
  expect events.occurrences.size == plain.occurrences.size
  lines = session.workout().lines()
  for id, one in events.occurrences {
    if not lines[one.line - 1].contains("early") { expect one == plain.occurrences[id] }
  }
}

test "the model's sessions reach every verdict, every reason and both endings" {
  (grain, has_early_cues) = (each(model.Grain.all), each(false, true))
  var lines = List<Text>()
  for seed in 0..80 {
    lines.append(model.Session(u32(seed), grain, has_early_cues).expected().lines)
  }

  kinds = [
    "m spoken", "m shortened", "m dropped", "m cancelled", "The workout", "The log",
    "window closed", "step ended", "next turn came", "block ended at", "hadn't come due",
    "by quiet stretch", "at priority", "more, then", "would be untrue", "m extended", "m trimmed",
    "wasn't reached",
  ]

  expect kinds.filter(kind => lines.count(line => line.contains(kind)) < 5) == []
}

test "the model's workouts use all of the language" {
  workouts =
    List.filled_by(40, seed => model.Session(u32(seed), :ragged, has_early_cues: true).workout())
  lines = workouts.join("").lines()
  expect workouts.count(workout => not workout.starts_with("gap")) >= 5
  expect lines.count(line => line.starts_with("repeat") and not line.contains("rounds")) >= 5
  expect [" left ", `{round}`, `run "`, `repeat "`, "extend", "trim", "s clear", "m clear"].all(
    word => lines.count(line => line.contains(word)) >= 5
  )

  option = each("takes", "priority", "short", "within", "early")
  expect lines.count(line => line.contains("say") and line.contains(option)) >= 5
  expect lines.count(line => line.contains("say") and not line.contains(option)) >= 5
}

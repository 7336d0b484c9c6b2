// Compares the program with the slow model, on generated sessions.
import ../amounts
import ../log_file
import ../parser
import ../rehearsal { Rehearsal }
import ../timeline { Timeline }
import ./helpers { script_of }
import ./model
import ./sessions { Grain, Session }

fn timings_of(source: Str, log: Str) -> List<Text> {
  Rehearsal { events, decisions } = rehearsal.rehearse(parser.parse(source), log_file.parse(log))
  decisions.map(decision => {
    request = decision.request
    said: Text = if decision.outcome.span() is some(span) {
      "{span.start}..{span.end}"
    } else {
      "no time"
    }

    "\"{events.occurrences[request.id].text}\" has {request.due}..{request.deadline} and takes {said}"
  })
}

test "the script matches a model that goes a millisecond at a time" (seed: u32) {
  session = Session(seed, each(Grain.all), has_early_cues: each(false, true))
  expected = model.expected(session)
  expect timings_of(session.workout(), session.log()).sorted() == expected.timings

  lines = script_of(session.workout(), session.log()).lines().map(line => line.words().list())
  texts = lines.map(words => words.join(" "))
  expect texts.sorted() == expected.lines
  expect texts.filter(text => text.contains("wasn't reached")) == expected.cut_off_cues
  expect lines[..lines.size - 2].map(words => amounts.parse(words[0]).value).is_sorted()
}

test "`early` moves no step, and changes no other prompt's times" (seed: u32) {
  grain = each(Grain.all)
  session = Session(seed, grain, has_early_cues: true)
  twin = Session(seed, grain, has_early_cues: false)
  log = log_file.parse(session.log())
  events = timeline.build(parser.parse(session.workout()), log)
  plain = timeline.build(parser.parse(twin.workout()), log)
  expect Timeline { ..events, occurrences: [] } == Timeline { ..plain, occurrences: [] }
  expect events.occurrences.size == plain.occurrences.size
  lines = session.workout().lines()
  for id, one in events.occurrences {
    if not lines[one.line - 1].contains("early") { expect one == plain.occurrences[id] }
  }
}

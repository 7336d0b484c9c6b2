// Checks that the generated sessions are varied enough to be worth comparing.
import ./model
import ./sessions { Grain, Session }

test "the model's sessions reach every verdict, every reason and both endings" {
  (grain, has_early_cues) = (each(Grain.all), each(false, true))
  var lines = List<Text>()
  for seed in 0..80 {
    lines.append(model.expected(Session(u32(seed), grain, has_early_cues)).lines)
  }

  kinds = [
    "m spoken", "m shortened", "m dropped", "m cancelled", "The workout", "The log",
    "window closed", "step ended", "next turn came", "block ended at", "hadn't come due",
    "by quiet stretch", "at priority", "more, then", "would be untrue", "m extended", "m trimmed",
    "wasn't reached",
  ]

  expect kinds.filter(kind => lines.count(line => line.contains(kind)) < 5) == []
}

test "the model's workouts use all of the language" {
  workouts = List.filled_by(40, seed => Session(u32(seed), :ragged, has_early_cues: true).workout())
  lines = workouts.join("").lines()
  expect workouts.count(workout => not workout.starts_with("gap")) >= 5
  expect lines.count(line => line.starts_with("repeat") and not line.contains("rounds")) >= 5
  expect [" left ", `{round}`, `run "`, `repeat "`, "extend", "trim", "s clear", "m clear"].all(
    word => lines.count(line => line.contains(word)) >= 5
  )

  option = each("takes", "priority", "short", "within", "early")
  expect lines.count(line => line.contains("say") and line.contains(option)) >= 5
  expect lines.count(line => line.contains("say") and not line.contains(option)) >= 5
}

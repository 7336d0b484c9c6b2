import ./log_file
import ./parser

// Says where a step goes, in milliseconds and millimetres, if it's the whole workout. By default
// the runners cover 3 m a second, for 200 s.
fn new_end(quiet: Str, step: Str, samples: Str = "200,600") -> Text {
  (plan, log) = (parser.parse("{quiet} run for {step} clear"), log_file.parse(samples))
  :block(block) = plan.body[0] else panic("the workout is a step")
  clearance = block.clearance else panic("the step has an option")
  planned = log.advance(meaning.start_line, block.limits[0]) else panic("the log is long enough")
  route = Route { log, quiet: plan.quiet }
  move = route.move(clearance, meaning.start_line, planned) else return "as planned"
  end = move.end else return "never, for {move.stretch}"
  "{end.time} {end.distance}, for {move.stretch}"
}

const wide_road = `quiet "Road" from 150m to 210m`

test "exactly the amount ahead is clear, and so is the moment of leaving" {
  word = each("extend", "trim")
  expect new_end(wide_road, "{each("45s", "135m", "70s", "210m")} {word} for {each("5s", "15m")}")
    == "as planned"
}

test "a millisecond or a millimetre less than that isn't clear" {
  (limit, margin) = (each("45.001s", "135.001m", "69.999s"), each("5s", "15m"))
  expect new_end(wide_road, "{limit} extend for {margin}") == "70000 210000, for Road"
  expect new_end(wide_road, "{limit} trim for {margin}") == "45000 135000, for Road"
}

test "a stretch's times are rounded outward, and a distance's is rounded up" {
  gate = `quiet "Gate" from 110m to 112m`
  expect new_end(gate, "111m extend for 5s") == "37334 112000, for Gate"
  expect new_end(gate, "111m trim for 5s") == "31666 94998, for Gate"
  expect new_end(gate, "111m trim for 15m") == "31667 95000, for Gate"
}

test "an end goes past one stretch after another, and names the first written that was in its way" {
  quiet = `quiet "Gate" from 240m to 270m quiet "Kerb" from 180m to 186m `
    + wide_road
    + ` quiet "Lane" from 114m to 120m`
  expect new_end(quiet, "160m extend for 31m") == "90000 270000, for Kerb"
  expect new_end(quiet, "160m extend for 30m") == "70000 210000, for Kerb"
  expect new_end(quiet, "160m trim for 11s") == "27000 81000, for Kerb"
  expect new_end(quiet, "160m trim for 10s") == "40000 120000, for Kerb"
}

test "a step that would be trimmed to less than half, or to nothing, is extended" {
  margin = each("20.001s", "60.003m", "149.999m", "50s", "51s", "150m", "1km")
  expect new_end(wide_road, "60s trim for {margin}") == "70000 210000, for Road"
}

test "exactly half of a step is still trimmed" {
  expect new_end(wide_road, "60s trim for {each("20s", "60m")}") == "30000 90000, for Road"
}

test "half of a step goes by time, even if its limit and its amount are distances" {
  expect new_end(wide_road, "160m trim for 120m", "100,30\n200,330") == "100000 30000, for Road"
  expect new_end(wide_road, "160m trim for 30m", "40,120\n100,120\n200,420")
    == "130000 210000, for Road"
}

test "a stretch beyond the log is in the way of a distance, but not of a time" {
  short = "45,135"
  expect new_end(wide_road, "40s {each("extend", "trim")} for 1h", short) == "as planned"
  expect new_end(wide_road, "{each("40s", "45s")} extend for 60m", short) == "never, for Road"
  expect new_end(wide_road, "{each("40s", "45s")} trim for 60m", short) == "30000 90000, for Road"
  expect new_end(wide_road, "45.001s {each("extend", "trim")} for 60m", short) == "as planned"
}

test "a stretch hasn't been left while the runners stand at its far end" {
  waiting = "70,210\n100,210\n200,510"
  expect new_end(wide_road, "210m extend for 1m", waiting) == "100000 210000, for Road"
  expect new_end(wide_road, "210m extend for 1m", "70,210\n100,210") == "never, for Road"

  // 30 m before the gate is the road's far end, which counts from the start of the wait.
  both = wide_road + ` quiet "Gate" from 240m to 270m`
  expect new_end(both, "250m trim for 30m", "700,210\n730,210\n830,510")
    == "400000 120000, for Gate"
  expect new_end(both, "250m trim for 10s", waiting) == "100000 210000, for Gate"
}

test "the largest amounts don't overflow" {
  (far_off, longest) = (`quiet "End" from 999998km to 999999km`, "1000000000,1000000km")
  expect new_end(far_off, "1s trim for {each("1000000km", "1000000000s")}", longest)
    == "999999000000 999999000000, for End"
}

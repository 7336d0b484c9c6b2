import ./log_file { parse }

// The runners cover 300 m, wait there for 20 s, and then cover 100 m more.
const with_a_stop = "time,distance\n0,0\n100,300\n2:00,300\n2:25,0.4km\n"

fn point(time: Int, distance: Int) -> Point { Point { time, distance } }

fn on_by(start: Point, amount: Str) -> Point? {
  parse(with_a_stop).advance(start, amounts.parse(amount))
}

test "the pace is steady between samples, and the runners stand after the last" {
  log = parse(with_a_stop)
  expect [0, 50_000, 110_000, 121_000, 999_000].map(time => log.distance_at(time))
    == [0, 150_000, 300_000, 304_000, 400_000]
}

test "a distance is reached on arrival, and never before" {
  expect on_by(point(0, 0), "300m") == point(100_000, 300_000)
  expect on_by(point(0, 0), "1m") == point(334, 1000)
  expect on_by(point(110_000, 300_000), "100m") == point(145_000, 400_000)
  expect on_by(point(110_000, 300_000), "101m") is none
  expect on_by(point(110_000, 300_000), "15s") == point(125_000, 320_000)
}

test "a stretch includes a stop at either of its ends" {
  log = parse(with_a_stop)
  expect log.time_between(1000, 2000) == Span { start: 333, end: 667 }
  expect log.time_between(270_000, 300_000) == Span { start: 90_000, end: 120_000 }
  expect log.time_between(300_000, 304_000) == Span { start: 100_000, end: 121_000 }
  expect log.time_between(396_000, 500_000) == Span { start: 144_000, end: end_of_time }
  expect log.time_between(401_000, 500_000) is none
}

test "the largest samples don't overflow" {
  log = parse("1000000000,1000000km")
  expect log.distance_at(999_999_999_999) == 999_999_999_999
  expect log.time_between(1, 999_999_999_999) == Span { start: 1, end: 999_999_999_999 }
}

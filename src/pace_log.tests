import ./tests/helpers { mistake_in }

// The runners cover 300 m, wait there for 20 s, and then cover 100 m more.
const with_a_stop = "time,distance\n0,0\n100,300\n2:00,300\n2:25,0.4km\n"

fn point(time: Int, distance: Int) -> Point { Point { time, distance } }

fn on_by(start: Point, amount: Str) -> Point? {
  parse(with_a_stop).advance(start, amounts.parse(amount))
}

test "the header, the start, comments and spaces are optional" {
  expect parse("\u{feff}Time, Distance\r\n# lap 1\r\n\r\n0:00, 0\r\n 10 , 30 # easy").samples
    == parse("10,30").samples
}

test "the pace is steady between samples, and the runners stand after the last" {
  log = parse(with_a_stop)
  expect [0, 50_000, 110_000, 121_000, 999_000].map(time => log.distance_at(time))
    == [0, 150_000, 300_000, 304_000, 400_000]
}

test "a distance is reached on arrival, and never before" {
  expect on_by(point(0, 0), "300m") == point(100_000, 300_000)
  expect on_by(point(0, 0), "1m") == point(334, 1000)
  expect on_by(point(110_000, 300_000), "100m") == point(145_000, 400_000)
  expect on_by(point(110_000, 300_000), "101m") is none
  expect on_by(point(110_000, 300_000), "15s") == point(125_000, 320_000)
}

test "a stretch includes a stop at either of its ends" {
  log = parse(with_a_stop)
  expect log.time_between(1000, 2000) == Span { start: 333, end: 667 }
  expect log.time_between(270_000, 300_000) == Span { start: 90_000, end: 120_000 }
  expect log.time_between(300_000, 304_000) == Span { start: 100_000, end: 121_000 }
  expect log.time_between(396_000, 500_000) == Span { start: 144_000, end: end_of_time }
  expect log.time_between(401_000, 500_000) is none
}

test "the largest samples don't overflow" {
  log = parse("1000000000,1000000km")
  expect log.distance_at(999_999_999_999) == 999_999_999_999
  expect log.time_between(1, 999_999_999_999) == Span { start: 1, end: 999_999_999_999 }
}

test "mistakes name their lines" {
  expect mistake_in(each("", "0,0"), parse) == "1: the log has no samples after the start"
  expect mistake_in("0,5", parse) == "1: the distance at time 0 has to be 0"
  expect mistake_in("5,5\n\n5,6", parse) == "3: the time has to go up"
  expect mistake_in("5,5\n6,4", parse)
    == "2: the distance goes down, but it's the total since the start"
  expect mistake_in(each("5", "1,2,3"), parse)
    == "1: expected a time and a distance, such as 1:30,400"
  expect mistake_in("400m,90s", parse) == "1: `400m` isn't a time"
  expect mistake_in("90,1:30", parse) == "1: `1:30` isn't a distance"

  // Skipping any header would read these kilometres as metres.
  expect mistake_in("time,km\n300,1", parse) == "1: `time` isn't a number such as 90 or 1.5"
}

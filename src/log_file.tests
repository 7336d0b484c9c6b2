import ./tests/helpers { mistake_in }

test "the header, the start, comments and spaces are optional" {
  expect parse("\u{feff}Time, Distance\r\n# lap 1\r\n\r\n0:00, 0\r\n 10 , 30 # easy")
    == parse("10,30")
}

test "mistakes name their lines" {
  expect mistake_in(each("", "0,0"), parse) == "1: the log has no samples after the start"
  expect mistake_in("0,5", parse) == "1: the distance at time 0 has to be 0"
  expect mistake_in("5,5\n\n5,6", parse) == "3: the time has to go up"
  expect mistake_in("5,5\n6,4", parse)
    == "2: the distance goes down, but it's the total since the start"
  expect mistake_in(each("5", "1,2,3"), parse)
    == "1: expected a time and a distance, such as 1:30,400"
  expect mistake_in("400m,90s", parse) == "1: `400m` isn't a time"
  expect mistake_in("90,1:30", parse) == "1: `1:30` isn't a distance"

  // Skipping any header would read these kilometres as metres.
  expect mistake_in("time,km\n300,1", parse) == "1: `time` isn't a number such as 90 or 1.5"
}

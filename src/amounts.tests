import ./tests/helpers { distance, time }

test "each unit" {
  expect parse("90s") == time(90_000)
  expect parse("1.5 min") == time(90_000)
  expect parse("2h") == time(7_200_000)
  expect parse("400m") == distance(400_000)
  expect parse("1.25km") == distance(1_250_000)
  expect parse("0.5mi") == distance(804_672)
}

test "a bare number needs a default unit" {
  expect parse("3.2699999809", :m) == distance(3270)
  expect parse("2km", :m) == distance(2_000_000)
  expect parse(each("12", "12 yards", "1e3")) fails Problem.unknown_unit
}

test "clock times" {
  expect parse("1:30") == time(90_000)
  expect parse("75:00.5") == time(4_500_500)
  expect parse("1:05:09") == time(3_909_000)
  expect parse(
    each("1:60", "1:5", ":30", "1:", "1.5:00", "1:00:00:00", "1:30min")
  ) fails Problem.not_a_clock
}

test "bad numbers" {
  expect parse(each("", "-5s", ".5s", "5.s", "1.2.3m", "km")) fails Problem.not_a_number
  expect parse(
    each("1000001km", "1000000000000h", "99999999999999999999s", "999999999:00:00")
  ) fails Problem.too_large
}

test "a time that's shown reads back to within a tenth of a second" (ms: Thousandths) {
  expect parse(clock(ms)) == time(ms - ms % 100)
}

expect clock(59_999) == "0:59.9" and clock(3_600_000) == "1:00:00.0"
expect seconds(1) == "0.1 s" and seconds(2500) == "2.5 s"
expect metres(679_999) == "680 m" and metres(1_200_499) == "1200 m"

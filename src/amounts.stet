// Times and distances, as people write and read them.

// Milliseconds or millimetres. The limit is 31 years or a million kilometres, and is only there to
// keep sums from overflowing.
const max_thousandths = 1_000_000_000_000
pub type Thousandths = Int where 0 <= it <= max_thousandths

pub type Measure = time | distance
pub data Amount { measure: Measure, value: Thousandths }

pub table Unit | measure: Measure | thousandths: Int {
  s            | :time            | 1000
  min          | :time            | 60_000
  h            | :time            | 3_600_000
  m            | :distance        | 1000
  km           | :distance        | 1_000_000
  mi           | :distance        | 1_609_344
}

pub table Problem | message: Str {
  not_a_number    | "isn't a number such as 90 or 1.5"
  not_a_clock     | "isn't a time such as 1:30 or 1:05:00"
  unknown_unit    | "needs one of the units s, min, h, m, km and mi"
  too_large       | "is too large"
}

pub const number_bytes = ascii_set("0123456789.:")

// Reads an amount such as `400m`, `1.5 km` or `1:30`. A bare number is in `default_unit`.
pub fn parse(text: Str, default_unit: Unit? = none) -> Amount {
  digits_end = text.skip(0, number_bytes)
  number = text[..digits_end]
  suffix = text[digits_end..].trim()
  if number.has(':') {
    if not suffix.is_empty() { fail Problem.not_a_clock }
    return Amount { measure: :time, value: parse_clock(number) }
  }

  if number.is_empty() { fail Problem.not_a_number }
  named = if suffix.is_empty() { default_unit } else { Unit.from_name(suffix) }
  unit = named else fail Problem.unknown_unit
  Amount { measure: unit.measure, value: parse_number(number, unit) }
}

fn is_digits(text: Str) -> Bool {
  not text.is_empty() and text.bytes.all(byte => byte.is_digit())
}

// Rounds to the nearest thousandth, since watches export distances such as 3.2699999809.
fn parse_number(text: Str, unit: Unit) -> Thousandths {
  (whole, decimals) = text.cut('.')
  fraction = decimals else "0"
  if not is_digits(whole) or not is_digits(fraction) { fail Problem.not_a_number }

  units = whole.to_int() else fail Problem.too_large
  if units > max_thousandths { fail Problem.too_large }
  billionths = fraction.first_bytes(9).pad_end(9, '0').to_int() else panic("nine digits fit")
  part = (billionths * unit.thousandths + 500_000_000) / 1_000_000_000
  Thousandths.of(units * unit.thousandths + part) else fail Problem.too_large
}

fn parse_clock(text: Str) -> Thousandths {
  fields = text.split(':').list()
  if fields.size > 3 { fail Problem.not_a_clock }

  var total = 0
  for at, field in fields {
    (whole, decimals) = field.cut('.')
    is_sixtieths = whole.size == 2 and whole[0] < '6'
    if not is_digits(whole) or (at > 0 and not is_sixtieths) { fail Problem.not_a_clock }
    if decimals is not none and at < fields.size - 1 { fail Problem.not_a_clock }
    total = total * 60 + parse_number(field, :s)
  }

  Thousandths.of(total) else fail Problem.too_large
}

// Shows a moment of the run. It always rounds down, so times that are in order still look it.
pub fn clock(ms: Int) -> Text {
  minutes = ms / 60_000
  rest = "{(ms / 1000 % 60).zero_pad(2)}.{ms / 100 % 10}"
  if minutes < 60 {
    "{minutes}:{rest}"
  } else {
    "{minutes / 60}:{(minutes % 60).zero_pad(2)}:{rest}"
  }
}

// Shows a delay. It rounds up, so that no delay looks like none.
pub fn seconds(ms: Int) -> Text {
  tenths = ms.ceil_div(100)
  "{tenths / 10}.{tenths % 10} s"
}

pub fn metres(mm: Int) -> Text { "{(mm + 500) / 1000} m" }

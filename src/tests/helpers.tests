// What the tests of several modules share.
import ../amounts { Amount, Thousandths }
import ../mistake { Mistake }
import ../log_file
import ../parser
import ../script

// A log of 4 m a second, for 1,000 s.
pub const steady = "1000,4000"

// On the steady log, the runners are in it from 25 s to 35 s.
pub const road = `quiet "Road" from 100m to 140m `

pub fn time(value: Thousandths) -> Amount { Amount { measure: :time, value } }
pub fn distance(value: Thousandths) -> Amount { Amount { measure: :distance, value } }

pub fn script_of(source: Str, log: Str = steady) -> Text {
  script.write(parser.parse(source), log_file.parse(log))
}

// The rows, with single spaces, of a workout that has the road on its first line.
pub fn rows_by_the_road(steps: Str, log: Str = steady) -> List<Text> {
  lines = script_of("{road}\n{steps}", log).lines()
  lines[..lines.size - 2].map(line => line.words().list().join(" "))
}

// The line and the message of the mistake that `parse` finds.
pub fn mistake_in<T: Owned>(text: Str, parse: fn(Str) -> T fails Mistake) -> Text {
  _ = parse(text) catch mistake { return "{mistake.line}: {mistake.message}" }
  "none"
}

// Reads a pace log, which README.md describes.
import ./amounts { Thousandths, Unit }
import ./mistake { Mistake }
import ./pace_log { PaceLog, Sample }

// Reads lines of `time,distance`. The start, at `0,0`, may be left out.
pub fn parse(text: Str) -> PaceLog {
  var log = PaceLog()
  lines = text.lines()
  for index, line in lines {
    row = line.cut('#').0.trim()
    if row.is_empty() { continue }
    if log.has_only_start() and row.replace(" ", "").lower_ascii() == "time,distance" { continue }

    sample = parse_sample(row, index + 1)
    if log.has_only_start() and sample == pace_log.first_sample { continue }
    log.add(sample) catch problem { fail Mistake { line: index + 1, message: problem.message } }
  }

  if log.has_only_start() {
    fail Mistake { line: max(lines.size, 1), message: "the log has no samples after the start" }
  }

  log
}

fn parse_sample(row: Str, line: Int) -> Sample {
  [time, distance] = row.split(',').list()
    else fail Mistake { line, message: "expected a time and a distance, such as 1:30,400" }

  Sample {
    time: parse_cell(time.trim(), :s, line),
    distance: parse_cell(distance.trim(), :m, line),
  }
}

fn parse_cell(cell: Str, unit: Unit, line: Int) -> Thousandths {
  amount = amounts.parse(cell, unit) catch problem {
    fail Mistake { line, message: "`{cell}` {problem.message}" }
  }

  if amount.measure != unit.measure {
    fail Mistake { line, message: "`{cell}` isn't a {unit.measure.name}" }
  }

  amount.value
}

// README.md's samples, and the fuller example's files, whole and damaged.
import ./helpers { script_of, steady }

const readme: [u8] = embed "../../README.md"
const first_workout: [u8] = embed "../../examples/intervals.cues"
const first_log: [u8] = embed "../../examples/intervals.csv"

test "README.md shows its first example's files as they are" {
  expect readme.contains(first_workout) and readme.contains(first_log)
}

test "each script in README.md is what the workout above it prints" {
  var workout = "", log = "", scripts = 0
  for piece in readme.utf8_lossy().split_text("```") {
    match piece.cut('\n') {
      ("cues", some(sample)) => (workout, log) = (sample, steady)
      ("csv", some(sample)) => log = sample
      ("text", some(sample)) => {
        expect script_of(workout, log) == sample
        scripts += 1
      }
      else => {}
    }
  }

  expect scripts == 4
}

const example_workout: [u8] = embed "../../examples/riverside.cues"
const example_log: [u8] = embed "../../examples/riverside.csv"
const example_script: [u8] = embed "../../examples/riverside.txt"

test "the fuller example" {
  expect script_of(example_workout.utf8_lossy(), example_log.utf8_lossy()).bytes == example_script
}

// Changes one byte, or cuts the file off there.
fn damaged(file: [u8], position: u16, new_byte: u8?) -> Text {
  var bytes = copy file
  index = Int(position) % bytes.size
  if new_byte is some(byte) { bytes[index] = byte } else { bytes.truncate(index) }
  bytes.utf8_lossy()
}

test "a damaged file gives a script, or a mistake on one of its lines" (
  position: u16,
  new_byte: u8?,
  is_log: Bool,
) {
  source = if is_log {
    example_workout.utf8_lossy()
  } else {
    damaged(example_workout, position, new_byte)
  }

  log = if is_log { damaged(example_log, position, new_byte) } else { example_log.utf8_lossy() }
  script = script_of(source, log) catch mistake {
    expect 1 <= mistake.line <= 1 + if is_log { log.count("\n") } else { source.count("\n") }
    return
  }

  expect script.ends_with(" cancelled.\n")
}

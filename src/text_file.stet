// What's common to reading a workout and a log.
import ./mistake { Mistake }

// Spreadsheets and word processors end lines with these. CR LF has to come before CR.
const other_line_ends: List<Text> = ["\r\n", "\r", "\u{85}", "\u{2028}", "\u{2029}"]

pub fn decode(bytes: [u8]) -> Text {
  if bytes.find_invalid_utf8() is some(at) {
    before = with_lf_line_ends(bytes[..at].utf8_lossy())
    fail Mistake { line: 1 + before.count("\n"), message: "this line isn't UTF-8 text" }
  }

  with_lf_line_ends(bytes.utf8_lossy())
}

// The parsers end a comment, and count a line, at LF.
fn with_lf_line_ends(take text: Text) -> Text {
  for end in other_line_ends { text = text.replace(end, "\n") }
  text
}

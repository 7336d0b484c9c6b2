// What's common to reading a workout and a log.

// Spreadsheets and word processors end lines with these. CR LF has to come before CR.
const other_line_ends: List<Text> = ["\r\n", "\r", "\u{85}", "\u{2028}", "\u{2029}"]

// The parsers end a comment, and count a line, at LF.
pub fn with_lf_line_ends(take text: Text) -> Text {
  for end in other_line_ends { text = text.replace(end, "\n") }
  text
}

// Keeps what someone typed from passing for the app's own words in a mail.
import unicode

// For a sentence that has a name or a purpose in it.
pub fn one_line(typed: Str) -> Text {
  lines_of(typed).filter(line => not line.is_empty()).join(" ")
}

// For a note. Each line is marked, and ends in a line break.
pub fn quoted(note: Str) -> Text {
  lines_of(note).map(line => if line.is_empty() { ">\n" } else { "> {line}\n" }).join("")
}

// Splits at anything that a mail reader may show as a line break.
fn lines_of(typed: Str) -> List<Text> {
  unicode
    .split_where(typed.replace("\r\n", "\n"), c => {
      c is '\n'..='\r' | '\u{1c}'..='\u{1e}' | '\u{85}' | '\u{2028}' | '\u{2029}'
    })
    .map(line => Text(line))
}

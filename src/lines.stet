// What the passage and the file of answers have in common.
import unicode

// A mistake in one of those files. Lines count from 1.
pub data Problem { line: Int, message: Text }

// Text that's pasted from a web page often has invisible characters, such as soft hyphens. They'd
// stop a word from matching its other appearances, so they're dropped, as is a byte-order mark.
fn visible_text(line: Str) -> Text {
  var text = ""
  for c in line.chars {
    if not unicode.is_default_ignorable(c) {
      text.push_char(if c.is_space() { ' ' } else { c })
    }
  }

  text.trim()
}

// Returns the lines of a file, trimmed, and with every kind of space made a plain one.
pub fn split(text: Str) -> List<Text> {
  text.replace("\r\n", "\n").split_in(ascii_set("\r\n")).map(line => visible_text(line))
}

expect split("\u{feff}evapo\u{ad}ration\r\n\u{a0}\ra\tb ") == ["evaporation", "", "a b"]

// What the passage and the file of answers have in common.
import unicode

// A mistake in one of those files. Lines count from 1.
pub data Problem { line: Int, message: Text }

pub data Line { text: Text, ends_in_soft_hyphen: Bool = false }

const soft_hyphen = '\u{ad}'

// Text that's pasted from a web page often has invisible characters, such as soft hyphens. They'd
// stop a word from matching its other appearances, so they're dropped, as is a byte-order mark.
fn visible_line(written: Str) -> Line {
  var text = ""
  var last_soft_hyphen: Size? = none
  for c in written.chars {
    if c == soft_hyphen { last_soft_hyphen = text.size }
    if not unicode.is_default_ignorable(c) {
      text.push_char(if c.is_space() { ' ' } else { c })
    }
  }

  Line { text: text.trim(), ends_in_soft_hyphen: last_soft_hyphen == text.trim_end().size }
}

// Returns the lines of a file, trimmed, and with every kind of space made a plain one.
pub fn split(text: Str) -> List<Line> {
  text.replace("\r\n", "\n").split_in(ascii_set("\r\n")).map(line => visible_line(line))
}

expect split("\u{feff}evapo\u{ad}ration\r\n\u{a0}\ra\tb ")
  == [Line { text: "evaporation" }, Line { text: "" }, Line { text: "a b" }]

expect split(" evapo\u{ad}\u{200b} ") == [Line { text: "evapo", ends_in_soft_hyphen: true }]

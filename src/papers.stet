// Reads a file of typed answers. Each student's paper is a Name line, a Code line and then numbered
// answers. The order is strict, so that a code can't be taken for the next student's.
import printf
import ./lines { Problem }

pub data Answer { line: Int, number: Int, text: Text }
pub data Paper { name: Text, code: Text, code_line: Int, answers: List<Answer> }

// A mistake spoils only the paper that it's in.
pub type Entry = paper(Paper) | unreadable(Problem)

// A line that isn't blank, and its number in the file.
data NumberedLine { number: Int, text: Text }

fn NumberedLine.field(self, label: Str) -> Text? {
  (written, value) = @text.cut(':')
  if written.trim().equals_no_case_ascii(label) { (try value).trim() } else { none }
}

const digits = ascii_set("0123456789")
const closers = ascii_set(".):")

fn begins_with_number(text: Str) -> Bool { text.trim_prefix(".").skip(0, digits) > 0 }

// Drops the punctuation that follows an answer's number. Returns none if it isn't clear where the
// answer begins, as in "3 - 40".
fn without_label(rest: Str) -> Str? {
  (label, after) = rest.trim().cut(' ')
  if label.chars.all(c => c is '.' | ')' | ':' | '-' | '–' | '—') {
    answer = (after else "").trim()
    has_dash = label.skip(0, closers) < label.size
    return if has_dash and begins_with_number(answer) { none } else { answer }
  }

  if rest.starts_with(" ") { return rest.trim() }
  end = rest.skip(0, closers)
  if end == 0 { return none }

  // The point in "3).5" belongs to the answer.
  if end > 1 and begins_with_number(rest[end - 1..]) { rest[end - 1..] } else { rest[end..] }
}

// Reads "3. fog", "3.) fog", "(3) fog", "3: fog", "3 - fog" or "3 fog".
fn NumberedLine.answer(self) -> Answer? {
  text = @text.trim_prefix("(")
  end = text.skip(0, digits)
  Answer { line: @number, number: try text[..end].to_int(), text: try without_label(text[end..]) }
}

fn read_paper(written: [NumberedLine]) -> Paper {
  first = written[0]
  name = first.field("name")
    else fail Problem { line: first.number, message: "expected a line like \"Name: Ada\"" }
  if name.is_empty() {
    fail Problem { line: first.number, message: "the name is missing" }
  }

  code = written.get(1)?.field("code") else fail Problem {
    line: first.number,
    message: "expected \"Code:\" and the sheet's code on the line after the name",
  }

  answers = written[2..].map(line => {
    line.answer()
      else fail Problem { line: line.number, message: "expected an answer like \"3. fog\"" }
  })

  Paper { name, code, code_line: written[1].number, answers }
}

fn NumberedLine.is_name(self) -> Bool { @field("name") is not none }
fn NumberedLine.is_code(self) -> Bool { @field("code") is not none }

// Returns where each paper begins. A code that comes after some answers begins one, as a name does,
// so that a mistake in a student's first lines stays out of the paper before.
fn paper_starts(written: [NumberedLine]) -> List<Size> {
  var starts = List<Size>(), has_answers = false

  // The last code that came after answers, and so had no name above it.
  var stray_code: Size? = none
  for at, line in written {
    if has_answers and line.is_code() {
      // A line before it that isn't an answer was probably meant to be the name.
      starts.push(if written[at - 1].answer() is none { at - 1 } else { at })
      stray_code = at
      has_answers = false
    } else if at == 0 or line.is_name() {
      // A student may put the code first, as the printed sheet does. Their name then stays with it,
      // so that one paper isn't reported as two. But a name with its own code next begins a sound
      // paper, which a stray code above it mustn't spoil.
      has_own_code = written.get(at + 1) is some(next) and next.is_code()
      goes_with_stray_code = stray_code == at - 1 and not has_own_code
      if not goes_with_stray_code { starts.push(at) }
      has_answers = false
    }

    has_answers = has_answers or line.answer() is not none
  }

  starts
}

pub fn read(text: Str) -> List<Entry> {
  var written = List<NumberedLine>()
  for index, typed in lines.split(text) {
    if typed.text.is_empty() { continue }

    // What students type is printed in the report, so it mustn't be able to control a terminal.
    written.push(NumberedLine { number: index + 1, text: printf.replace_control_chars(typed.text) })
  }

  starts = paper_starts(written)
  List.filled_by(starts.size, at => {
    own = written[starts[at]..(starts.get(at + 1) else written.size)]
    Entry.paper(read_paper(own)) catch problem { :unreadable(problem) }
  })
}

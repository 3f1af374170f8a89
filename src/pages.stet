// Lays out a sheet and its key as plain text.
import unicode
import unicode/wrapping
import ./choices { Phrase }
import ./clues { Clue }
import ./passage { Blank, Passage }
import ./sheet { Piece, Sheet }
import ./words

const page_width = 76

// Every gap is as wide as the others, so that its width isn't a clue.
const gap_line = "______________"

fn wrap(text: Str, indent: Size = 0) -> List<Text> {
  wrapping.at_spaces(text, F64(page_width - indent), word => F64(unicode.display_width(word)))
}

fn underlined(heading: Str) -> Text {
  width = min(unicode.display_width(heading), page_width)
  (wrap(heading) + ["-".repeat(width)]).join("\n")
}

// A word is printed as it was written, and a gap as its blank's place in the key, counting from 1.
// Each appearance of a term gets one gap, however many words it has.
spec fn printed(pieces: [Piece]) -> [u8] {
  last = pieces.last() else return []
  printed(pieces[..pieces.size - 1]) + match last {
    :word(word) => word.before.bytes + word.text.bytes
    :gap(gap) if not gap.begins_term => []
    :gap(gap) =>
      gap.before.bytes + "(".bytes + signed_decimal(gap.blank + 1) + ")".bytes + gap_line.bytes
  }
}

fn paragraph_text(pieces: [Piece]) -> Text {
  claim result.bytes == printed(pieces)

  var text = ""
  for piece in pieces {
    match piece {
      :word(word) => text.add("{word.before}{word.text}")
      :gap(gap) => if gap.begins_term { text.add("{gap.before}({gap.blank + 1}){gap_line}") }
    }
  }

  text
}

fn bank_columns(bank: [Phrase]) -> Text {
  cells = bank.map(entry => "* {entry.text}  ")
  widest = cells.map(cell => unicode.display_width(cell)).max() else return ""
  rows = cells.chunks(max(page_width / widest, 1))
    .map(row => row.map(cell => unicode.pad_end(cell, widest)).join(""))
  rows.map(row => row.trim_end()).join("\n")
}

fn bank_section(bank: [Phrase]) -> Text { "{underlined("Word bank")}\n{bank_columns(bank)}" }

fn lay_out(text: Str, is_heading: Bool) -> Text {
  if is_heading { underlined(text) } else { wrap(text).join("\n") }
}

fn body(source: Passage, cut: Sheet) -> List<Text> {
  claim result.size == cut.pieces.size
  claim every index, pieces in cut.pieces {
    result[index] == lay_out(paragraph_text(pieces), source.paragraphs[index].is_heading)
  }

  List.filled_by(cut.pieces.size, index => {
    lay_out(paragraph_text(cut.pieces[index]), source.paragraphs[index].is_heading)
  })
}

fn top_of_sheet(cut: Sheet, bank: [Phrase]) -> Text {
  var instructions = "Fill in each blank from the word bank."
  if cut.key.any(blank => blank.starts.size > 1) {
    instructions.add(" Blanks with the same number are the same term.")
  }

  if bank.size > cut.key.size { instructions.add(" You won't need every word.") }

  "Name: {gap_line}{gap_line}    Date: {gap_line}\n\n{wrap(instructions).join("\n")}"
}

// `label` names the sheet, on both it and its key.
pub fn student_page(source: Passage, cut: Sheet, bank: [Phrase], label: Str) -> Text {
  claim result.starts_with("Sheet {label}\n")
  claim result.ends_with("\n\n{body(source, cut).join("\n\n")}\n\n{bank_section(bank)}\n")

  paragraphs = body(source, cut).join("\n\n")
  "Sheet {label}\n\n{top_of_sheet(cut, bank)}\n\n{paragraphs}\n\n{bank_section(bank)}\n"
}

// Says whether another of the sheet's blanks hides the clue.
fn is_hidden(clue: Clue, cut: Sheet) -> Bool {
  cut.pieces[clue.paragraph][clue.start..clue.end].any(piece => piece is :gap(_))
}

fn describe_clue(source: Passage, clue: Clue) -> Text {
  paragraph = source.paragraphs[clue.paragraph]
  seen = words.join(paragraph.words[clue.start..clue.end])
  if paragraph.is_heading { return "\"{seen}\" in a heading" }
  number = source.paragraphs[..clue.paragraph].count(earlier => not earlier.is_heading) + 1
  "\"{seen}\" in paragraph {number}"
}

// Clues that read the same are listed once.
pub fn clue_list(source: Passage, found: [Clue]) -> Text {
  Set.of(found.map(clue => describe_clue(source, clue))).keys().join("; ")
}

fn key_note(note: Str) -> Text { wrap(note, indent: 5).map(line => "     {line}\n").join("") }

fn key_notes(source: Passage, cut: Sheet, blank: Blank) -> Text {
  var notes = ""
  others = blank.choices.others.map(other => other.text)
  if not others.is_empty() { notes.add(key_note("Also accept: {others.join("; ")}")) }

  visible = clues.find(source, blank).filter(clue => not is_hidden(clue, cut))
  if not visible.is_empty() {
    notes.add(key_note("Still visible nearby: {clue_list(source, visible)}"))
  }

  notes
}

// Each blank's answer follows its place in the key, counting from 1, and then come its notes.
spec fn printed_key(key: [Blank], notes: [Text]) -> [u8] {
  require key.size <= notes.size

  last = key.last() else return []
  printed_key(key[..key.size - 1], notes)
    + signed_decimal(key.size).pad_start(3, ' ')
    + ". ".bytes
    + last.choices.answer.text.bytes
    + "\n".bytes
    + notes[key.size - 1].bytes
}

pub fn key_page(source: Passage, cut: Sheet, label: Str) -> Text {
  claim result.bytes
    == "Key to sheet {label}\n\n".bytes
      + printed_key(cut.key, cut.key.map(blank => key_notes(source, cut, blank)))

  notes = cut.key.map(blank => key_notes(source, cut, blank))
  var page = "Key to sheet {label}\n\n"
  for index, blank in cut.key {
    invariant page.bytes == "Key to sheet {label}\n\n".bytes + printed_key(cut.key[..index], notes)

    page.add("{"{index + 1}".pad_start(3)}. {blank.choices.answer.text}\n{notes[index]}")
  }

  page
}

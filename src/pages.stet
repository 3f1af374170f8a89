// Lays out a sheet and its key as plain text.
import unicode
import unicode/wrapping
import ./choices { Phrase }
import ./clues { Clue }
import ./passage { Passage }
import ./sheet { Piece, Sheet }
import ./words

const page_width = 76

// Every gap is as wide as the others, so that its width isn't a clue.
const gap_line = "______________"

fn wrap(text: Str, indent: Size = 0) -> List<Text> {
  wrapping.at_spaces(text, F64(page_width - indent), word => F64(unicode.display_width(word)))
}

fn underlined(heading: Str) -> Text {
  width = min(unicode.display_width(heading), page_width)
  (wrap(heading) + ["-".repeat(width)]).join("\n")
}

// A term of several words gets just one gap.
fn paragraph_text(pieces: [Piece]) -> Text {
  var text = ""
  for at, piece in pieces {
    match piece {
      :word(word) => text.add("{word.before}{word.text}")
      :gap(gap) => {
        continues = pieces.get(at - 1) is some(:gap(previous)) and previous.blank == gap.blank
        if not continues { text.add("{gap.before}({gap.blank + 1}){gap_line}") }
      }
    }
  }

  text
}

fn bank_columns(bank: [Phrase]) -> Text {
  cells = bank.map(entry => "* {entry.text}  ")
  widest = cells.map(cell => unicode.display_width(cell)).max() else return ""
  rows = cells.chunks(max(page_width / widest, 1))
    .map(row => row.map(cell => unicode.pad_end(cell, widest)).join(""))
  rows.map(row => row.trim_end()).join("\n")
}

// `label` names the sheet, on both it and its key.
pub fn student_page(source: Passage, cut: Sheet, bank: [Phrase], label: Str) -> Text {
  var instructions = "Fill in each blank from the word bank."
  if cut.key.any(blank => blank.starts.size > 1) {
    instructions.add(" Blanks with the same number are the same term.")
  }

  if bank.size > cut.key.size { instructions.add(" You won't need every word.") }

  var sections: List<Text> = [
    "Sheet {label}",
    "Name: {gap_line}{gap_line}    Date: {gap_line}",
    wrap(instructions).join("\n"),
  ]

  for index, pieces in cut.pieces {
    text = paragraph_text(pieces)
    is_heading = source.paragraphs[index].is_heading
    sections.push(if is_heading { underlined(text) } else { wrap(text).join("\n") })
  }

  sections.push("{underlined("Word bank")}\n{bank_columns(bank)}")
  "{sections.join("\n\n")}\n"
}

// Returns none if another of the sheet's blanks hides the clue.
fn describe_clue(source: Passage, cut: Sheet, clue: Clue) -> Text? {
  if cut.pieces[clue.paragraph][clue.start..clue.end].any(piece => piece is :gap(_)) { return none }
  paragraph = source.paragraphs[clue.paragraph]
  seen = words.join(paragraph.words[clue.start..clue.end])
  if paragraph.is_heading { return "\"{seen}\" in a heading" }
  number = source.paragraphs[..clue.paragraph].count(earlier => not earlier.is_heading) + 1
  "\"{seen}\" in paragraph {number}"
}

fn key_note(note: Str) -> Text { wrap(note, indent: 5).map(line => "     {line}\n").join("") }

pub fn key_page(source: Passage, cut: Sheet, label: Str) -> Text {
  var page = "Key to sheet {label}\n\n"
  for index, blank in cut.key {
    page.add("{"{index + 1}".pad_start(3)}. {blank.choices.answer.text}\n")
    others = blank.choices.others.map(other => other.text)
    if not others.is_empty() { page.add(key_note("Also accept: {others.join("; ")}")) }

    visible = Set.of(clues.find(source, blank).filter_map(clue => describe_clue(source, cut, clue)))
    if visible.size > 0 {
      page.add(key_note("Still visible nearby: {visible.keys().join("; ")}"))
    }
  }

  page
}

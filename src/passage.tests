import ./helpers { answers }
import ./lines { Problem }

test "a mark covers whole words" {
  text = each("[photo]synthesis", "sun[light] is light", "3.[5]")
  expect Passage.read(text) fails Problem { line: 1, .. }
  expect answers("Two [cloud]s") == ["cloud"]
}

table Token | text: Str {
  open      | "["
  close     | "]"
  bar       | "|"
  bang      | "!"
  equals    | "="
  star      | "*"
  backslash | "\\"
  hash      | "# "
  newline   | "\n"
  space     | " "
  hyphen    | "-"
  point     | "."
  quote     | "'"
  digit     | "3"
  word      | "Éclair"
  accent    | "\u{301}"
  mark      | "[ice]"
}

test "any markup is either read or refused with one of its lines" (tokens: List<Token>) {
  text = tokens.map(token => token.text).join("")
  _ = Passage.read(text) catch e { expect 1 <= e.line <= text.count("\n") + 1 }
}

// Marks are read differently at the start of a sentence, of a line and of a paragraph.
table Lead  | text: Str {
  space     | " "
  point     | ". "
  quote     | " “"
  hyphen    | "-"
  line      | "\n"
  paragraph | "\n\n"
}

table Inside | text: Str {
  word       | "Ice]"
  plural     | "cloud | !rain]s"
  symbol     | "Na+ | sodium]"
  named      | "leaf | =leaves]"
  form       | "Leaves]"
  phrase     | "\nice cloud\n| !fog]"
  quoted     | "\"ice\"]"
  asterisk   | "a*b | *c]"
}

// Codes and scores come from the blanks alone, so this is why stars can't change a score.
test "stars change no word and no blank" (marks: List<(Lead, Bool, Inside)>) {
  var plain = "", starred = ""
  star = each("*", " * ")
  for (lead, has_star, inside) in marks {
    plain.add("{lead.text}[{inside.text}")
    starred.add("{lead.text}[{if has_star { star } else { "" }}{inside.text}")
  }

  (without, source) = (Passage.read(plain), Passage.read(starred))
  expect source.paragraphs == without.paragraphs and source.blanks == without.blanks
}

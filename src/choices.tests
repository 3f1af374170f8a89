import ./helpers { phrase, texts }

fn vapor(wrong: Str) -> Choices {
  Choices(phrase("water vapor"), [phrase("vapor"), phrase("Vapor")], [phrase(wrong)])
}

test "case, spacing, hyphens, quotes and final punctuation don't matter" {
  typed = each("water vapor", "  Water   VAPOR ", "water-vapor", "“water vapor.”", "vapor!")
  expect vapor("smoke").accepts(phrase(typed))
}

test "an answer with other words or another spelling isn't accepted" {
  typed = each("smoke", "water", "watervapor", "water vapour", "not vapor", "vapor, smoke")
  expect not vapor("smoke").accepts(phrase(typed))
}

test "signs and decimal points matter" {
  (a, b) = each(("-40", "40"), ("3.5", "35"), (".5", "5"), ("Na+", "Na"), ("1-2", "1 2"))
  expect phrase(a).keys != phrase(b).keys
}

// What a word processor or a typesetter writes, and what's typed for it on a keyboard.
table Shape  | fancy: Str | plain: Str {
  word       | "Cl"       | "Cl"
  digit      | "3"        | "3"
  space      | " "        | " "
  ending     | "s"        | "s"
  hyphen     | "\u{2010}" | "-"
  fixed      | "\u{2011}" | "-"
  en_dash    | "–"        | "-"
  minus      | "−"        | "-"
  high_minus | "⁻"        | "-"
  low_minus  | "₋"        | "-"
  high_plus  | "⁺"        | "+"
  high_digit | "³"        | "3"
  low_digit  | "₂"        | "2"
  apostrophe | "’"        | "'"
  quote      | "“"        | "\""
}

test "an answer can always be typed on a keyboard" (shapes: List<Shape>) {
  fancy = Phrase.read(shapes.map(shape => shape.fancy).join("") + each("", "…"))
  plain = Phrase.read(shapes.map(shape => shape.plain).join(""))
  expect fancy?.keys == plain?.keys
}

test "a wrong choice that would be accepted is refused, however it's written" {
  wrong = each("water vapor", "Water-Vapor", "VAPOR")
  expect vapor(wrong) fails WrongButAccepted { .. }
}

expect texts(vapor("smoke").accepted()) == ["water vapor", "vapor"]
expect Phrase.read(each("", " ", "?", "\"...\"")) is none

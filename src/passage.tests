import ./helpers { answers, texts }
import ./lines { Problem }

test "a term makes one blank in each paragraph where it's marked, in reading order" {
  blanks = Passage.read("No rain or [snow], no [rain], no [rain].\n\nrain\n\nMore [rain].").blanks
  expect blanks.map(blank => (blank.choices.answer.text, blank.paragraph, blank.starts))
    == [("rain", 0, [1, 6, 9]), ("snow", 0, [3]), ("rain", 2, [1])]
}

test "all of a term's marks share their choices" {
  blanks = Passage.read("A [gas | vapor | !solid].\n\nThe [Gas | !liquid].").blanks
  expect blanks.size == 2
  for blank in blanks {
    expect texts(blank.choices.accepted()) == ["gas", "vapor"]
    expect texts(blank.choices.wrong) == ["solid", "liquid"]
  }
}

test "a choice counts whichever of the term's marks lists it" {
  var marks: List<Text> = ["[gas]", "[Gas]", "[GAS]"]
  marks[each(0..3)] = "[gas | vapor | !solid]"
  text = "A {marks[0]}, a {marks[1]} and [ice | frost | !snow].\n\nA {marks[2]}."
  expect Passage.read(text).blanks
      .map(blank => { (texts(blank.choices.others), texts(blank.choices.wrong)) })
    == [(["vapor"], ["solid"]), (["frost"], ["snow"]), (["vapor"], ["solid"])]
}

test "a plural that the blank hides is accepted" {
  blank = Passage.read("A [cloud] joins other clouds.").blanks[0]
  expect texts(blank.choices.accepted()) == ["cloud", "clouds"]
}

test "a named form is accepted, once and as it was named, whether or not it appears" {
  text = "A [fish | =fishes | trout | =fry].{each("", " Fry, FISHES.")}\n\nA [fish | fry | =Fry]."
  for blank in Passage.read(text).blanks {
    expect texts(blank.choices.accepted()) == ["fish", "fishes", "fry", "trout"]
  }
}

test "a named form can't be a wrong choice" {
  expect Passage.read("A [leaf | =leaves].\n\nA [leaf | !Leaves].") fails Problem { line: 3, .. }
}

test "a wrong choice can't be accepted by any mark, or be hidden by the blank" {
  expect Passage.read("A [gas | vapor].\n\nA [gas | !Vapor].") fails Problem {
    line: 3,
    message: `"Vapor" is both a wrong choice and an accepted answer for "gas"`,
  }

  expect Passage.read("A [cloud | !clouds] joins other clouds.") fails Problem { line: 1, .. }
}

test "a starred term is listed once, at its first star" {
  text = "[ice], [fog] and [dew].\n[*Fog]\n\n[*ice] or\n[*fog]"
  expect Passage.read(text).stars
    == [Star { term: ["fog"], line: 2 }, Star { term: ["ice"], line: 4 }]
}

test "a mark covers whole words" {
  text = each("[photo]synthesis", "sun[light] is light", "3.[5]")
  expect Passage.read(text) fails Problem { line: 1, .. }
  expect answers("Two [cloud]s") == ["cloud"]
}

table Token | text: Str {
  open      | "["
  close     | "]"
  bar       | "|"
  bang      | "!"
  equals    | "="
  star      | "*"
  backslash | "\\"
  hash      | "# "
  newline   | "\n"
  space     | " "
  hyphen    | "-"
  point     | "."
  quote     | "'"
  digit     | "3"
  word      | "Éclair"
  accent    | "\u{301}"
  mark      | "[ice]"
}

test "any markup is either read or refused with one of its lines" (tokens: List<Token>) {
  text = tokens.map(token => token.text).join("")
  _ = Passage.read(text) catch e { expect 1 <= e.line <= text.count("\n") + 1 }
}

// Marks are read differently at the start of a sentence, of a line and of a paragraph.
table Lead  | text: Str {
  space     | " "
  point     | ". "
  quote     | " “"
  hyphen    | "-"
  line      | "\n"
  paragraph | "\n\n"
}

table Inside | text: Str {
  word       | "Ice]"
  plural     | "cloud | !rain]s"
  symbol     | "Na+ | sodium]"
  named      | "leaf | =leaves]"
  form       | "Leaves]"
  phrase     | "\nice cloud\n| !fog]"
  quoted     | "\"ice\"]"
  asterisk   | "a*b | *c]"
}

// Codes and scores come from the blanks alone, so this is why stars can't change a score.
test "stars change no word and no blank" (marks: List<(Lead, Bool, Inside)>) {
  var plain = "", starred = ""
  star = each("*", " * ")
  for (lead, has_star, inside) in marks {
    plain.add("{lead.text}[{inside.text}")
    starred.add("{lead.text}[{if has_star { star } else { "" }}{inside.text}")
  }

  (without, source) = (Passage.read(plain), Passage.read(starred))
  expect source.paragraphs == without.paragraphs and source.blanks == without.blanks
}

// Returns the line that's blamed for a hyphen, or none if the passage is accepted.
fn refused_hyphen(text: Str) -> Int? {
  _ = Passage.read(text) catch e {
    expect e.message.contains("hyphen")
    return e.line
  }

  none
}

// Splits a phrase over two lines, anywhere after a letter. A hyphen takes the place of a space.
fn split_anywhere(phrase: Str) -> Text {
  at = each(1..phrase.size)
  ending =
    each("-\n", "\u{2010}\n", "\u{2011}\n", "– \r\n  ", "\u{ad}\n", "\u{ad} \r\n", "-\u{ad}\n")
  "{phrase[..at].trim()}{ending}{phrase[at..].trim()}"
}

test "a hyphen can't split any part of a mark" {
  (before, after) = each(("", ""), ("gas | ", ""), ("gas | !", " | fog"), ("wet air | =", ""))
  expect refused_hyphen("# Air\nSee\n[\n{before}{split_anywhere("water vapor")}{after}].") == 4
}

test "nor any form of a term that's marked in its paragraph" {
  written = split_anywhere(each("Evaporation", "bodies of water", "clouds", "leaves"))
  marks = "[evaporation], [body of water], [cloud], [leaf]"
  expect refused_hyphen("A [leaf | =leaves].\n\n{marks} or\nsome {written}.") == 4
  expect refused_hyphen("A [leaf | =leaves].\n\n{written}, {marks}") == 3
}

test "brackets and accents beside the hyphen don't hide a split" {
  written = each("[water]-\nvapor", "water-\n[vapor]", "water-\n[ vapor ]", "ne\u{301}-\nvé")
  hyphen = each("-", "\u{ad}")
  expect refused_hyphen("[water vapor], [névé] or {written.replace("-", hyphen)}") == 1
}

test "a hyphen that splits no term is accepted" {
  text = each(
    "[Cl-\n| chloride] or [Na+ | Na-\n]",
    "[Cl-] or Cl-\nand Cl-\n, too",
    "[Na-]\nCl or [NaCl]",
    "[Cl⁻\nions], [CO₂-\nrich] and [10-\n20]",
    "[rain] or rain-\nfall, [water] or ground-\nwater",
    "[short- and long-term] or short-\nand long-term",
    "[leaf | =leaves | foliage] or lea-\nve or foli-\nage",
    "[evaporation]\n\nevapo-\nration",
    "[evaporation] or evapo-\n\nration",
    "[evaporation] or evapo-\n# ration",
    "[evaporation] or evapo -\nration",
    "[S] or Earth's-\neye, or [cloud]-",
  )

  expect refused_hyphen(text) is none
  expect refused_hyphen(text.replace("-\n", "\u{ad}\n")) is none
}

test "a soft hyphen that splits no term is dropped" {
  text = each(
    "[evapo\u{ad}ration] or rain\u{ad}\nfall",
    "[water \u{ad}\nvapor] or [dew\u{ad}\n| fog]\u{ad}\nrises",
    "[Na-]\u{ad}\nCl or [NaCl]\n\u{ad}\n# Salt\u{ad}",
    "[evaporation] or eva\u{ad}\npora\u{ad}\ntion",
    "[body of water] or body\u{ad}\nof\u{ad}\nwater",
  )

  expect Passage.read(text) == Passage.read(text.replace("\u{ad}", ""))
}

table Scrap  | text: Str {
  evapo      | "evapo-\n"
  ration     | "ration "
  water      | "water "
  water_dash | "water-\n"
  wa         | "wa-\n"
  ter        | "ter "
  vapor      | "vapor "
  vapor_dash | "vapor-\n"
  s          | "s "
  lea        | "lea-\n"
  ves        | "ves "
  prefix     | "re"
  comma      | ",\n"
}

test "a passage is refused at the first hyphen that splits a term, and only then" (
  scraps: List<Scrap>,
) {
  forms = ["evaporation", "water vapor", "waters vapor", "water vapors", "waters vapors", "leaves"]
  text = " {scraps.map(scrap => scrap.text).join("")}x "
  var expected: Int? = none
  for at in reverse 0..text.size {
    if not text[at..].starts_with("-\n") { continue }
    left = text[..at].replace("-\n", " - ").replace(",\n", " , ")
    right = text[at + 2..].replace("-\n", " - ").replace(",\n", " , ")
    for form in forms {
      for cut in 1..form.size {
        if left.ends_with(" {form[..cut]}") and right.starts_with("{form[cut..].trim()} ") {
          expected = text[..at].count("\n") + 1
        }
      }
    }
  }

  marked = "{text}[evaporation] [water vapor] [leaf | =leaves]"
  expect refused_hyphen(marked) == expected
  expect refused_hyphen(marked.replace("-\n", "\u{ad}\n")) == expected
}

test "quotes in any part of a mark are refused, unless they're around all of it" {
  plain = helpers.each_term()
  (quoted, is_whole) = helpers.each_quoting(plain)
  term = plain.join(" ")
  (before, after) =
    each(("", ""), ("*", " | fog"), ("fog | ", ""), ("fog | !", ""), ("{term} | =", ""))
  text = "It's \"so\".\nSee [\n{before}{quoted.join(" ")}{after}] or {term}."
  if is_whole {
    expect outcome(text) == outcome(text.replace(quoted.join(" "), term))
  } else {
    expect Passage.read(text) fails Problem { line: 2, .. }
  }
}

// Returns how many gaps the first blank has, and its choices.
fn outcome(text: Str) -> (Size, Choices) {
  blank = Passage.read(text).blanks[0]
  (blank.starts.size, blank.choices)
}

test "so are quotes that begin or end outside the brackets" {
  (open, close) = each(("\"", "\""), ("'", "'"), ("“", "”"), ("‘", "’"))
  written = each(
    "<[greenhouse> effect]",
    "<the [greenhouse> effect]",
    "[greenhouse <effect]>",
    "[greenhouse <effect] grows.>",
  )

  text = "See\n{written.replace("<", open).replace(">", close)}"
  expect Passage.read(text) fails Problem { line: 2, .. }
  expect answers("See {open}the [greenhouse effect]{close}") == ["greenhouse effect"]
}

test "apostrophes, feet and inches aren't quotes, whatever is around them" {
  term = each(
    "plants' roots",
    "plants’ and animals’ cells",
    "Earth's moon's orbit",
    "3' to 5' strand",
    "the '90s boom",
    "the ’90s kids’ toys",
    "rock 'n' roll",
    "12\" ruler",
    "5\"x7\" card",
    "5' 10\" tall",
  )

  (before, after) = each(
    ("", ""),
    ("'", "'"),
    ("\"", "\""),
    ("“the ", " here”"),
    ("'gas' in ", " of plants' cells"),
    ("the '80s ", " or 'ice'"),
  )

  expect answers("See {before}[{term}]{after}.") == [term]
}

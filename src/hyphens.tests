import ./passage { Passage }

// Returns the line that's blamed for a hyphen, or none if the passage is accepted.
fn refused_hyphen(text: Str) -> Int? {
  _ = Passage.read(text) catch e {
    expect e.message.contains("hyphen")
    return e.line
  }

  none
}

// Splits a phrase over two lines, anywhere after a letter. A hyphen takes the place of a space.
fn split_anywhere(phrase: Str) -> Text {
  at = each(1..phrase.size)
  ending =
    each("-\n", "\u{2010}\n", "\u{2011}\n", "– \r\n  ", "\u{ad}\n", "\u{ad} \r\n", "-\u{ad}\n")
  "{phrase[..at].trim()}{ending}{phrase[at..].trim()}"
}

test "a hyphen can't split any part of a mark" {
  (before, after) = each(("", ""), ("gas | ", ""), ("gas | !", " | fog"), ("wet air | =", ""))
  expect refused_hyphen("# Air\nSee\n[\n{before}{split_anywhere("water vapor")}{after}].") == 4
}

test "a hyphen can't split any form of a term that's marked in its paragraph" {
  written = split_anywhere(each("Evaporation", "bodies of water", "clouds", "leaves"))
  marks = "[evaporation], [body of water], [cloud], [leaf]"
  expect refused_hyphen("A [leaf | =leaves].\n\n{marks} or\nsome {written}.") == 4
  expect refused_hyphen("A [leaf | =leaves].\n\n{written}, {marks}") == 3
}

test "brackets and accents beside the hyphen don't hide a split" {
  written = each("[water]-\nvapor", "water-\n[vapor]", "water-\n[ vapor ]", "ne\u{301}-\nvé")
  hyphen = each("-", "\u{ad}")
  expect refused_hyphen("[water vapor], [névé] or {written.replace("-", hyphen)}") == 1
}

test "a hyphen that splits no term is accepted" {
  text = each(
    "[Cl-\n| chloride] or [Na+ | Na-\n]",
    "[Cl-] or Cl-\nand Cl-\n, too",
    "[Na-]\nCl or [NaCl]",
    "[Cl⁻\nions], [CO₂-\nrich] and [10-\n20]",
    "[rain] or rain-\nfall, [water] or ground-\nwater",
    "[short- and long-term] or short-\nand long-term",
    "[leaf | =leaves | foliage] or lea-\nve or foli-\nage",
    "[evaporation]\n\nevapo-\nration",
    "[evaporation] or evapo-\n\nration",
    "[evaporation] or evapo-\n# ration",
    "[evaporation] or evapo -\nration",
    "[S] or Earth's-\neye, or [cloud]-",
  )

  expect refused_hyphen(text) is none
  expect refused_hyphen(text.replace("-\n", "\u{ad}\n")) is none
}

test "a soft hyphen that splits no term is dropped" {
  text = each(
    "[evapo\u{ad}ration] or rain\u{ad}\nfall",
    "[water \u{ad}\nvapor] or [dew\u{ad}\n| fog]\u{ad}\nrises",
    "[Na-]\u{ad}\nCl or [NaCl]\n\u{ad}\n# Salt\u{ad}",
    "[evaporation] or eva\u{ad}\npora\u{ad}\ntion",
    "[body of water] or body\u{ad}\nof\u{ad}\nwater",
  )

  expect Passage.read(text) == Passage.read(text.replace("\u{ad}", ""))
}

table Scrap  | text: Str {
  evapo      | "evapo-\n"
  ration     | "ration "
  water      | "water "
  water_dash | "water-\n"
  wa         | "wa-\n"
  ter        | "ter "
  vapor      | "vapor "
  vapor_dash | "vapor-\n"
  s          | "s "
  lea        | "lea-\n"
  ves        | "ves "
  prefix     | "re"
  comma      | ",\n"
}

test "a passage is refused at the first hyphen that splits a term, and only then" (
  scraps: List<Scrap>,
) {
  forms = ["evaporation", "water vapor", "waters vapor", "water vapors", "waters vapors", "leaves"]
  text = " {scraps.map(scrap => scrap.text).join("")}x "
  var expected: Int? = none
  for at in reverse 0..text.size {
    if not text[at..].starts_with("-\n") { continue }
    left = text[..at].replace("-\n", " - ").replace(",\n", " , ")
    right = text[at + 2..].replace("-\n", " - ").replace(",\n", " , ")
    for form in forms {
      for cut in 1..form.size {
        if left.ends_with(" {form[..cut]}") and right.starts_with("{form[cut..].trim()} ") {
          expected = text[..at].count("\n") + 1
        }
      }
    }
  }

  marked = "{text}[evaporation] [water vapor] [leaf | =leaves]"
  expect refused_hyphen(marked) == expected
  expect refused_hyphen(marked.replace("-\n", "\u{ad}\n")) == expected
}

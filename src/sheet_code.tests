const text = "[ice] [fog] [dew] [snow] [hail] [mist] [rain]"

// Printed sheets outlive the program's version, so this code must never change.
test "a code is read in any case, and with letters for look-alike digits" {
  source = Passage.read(text)
  expect write(source, [0, 6]) == "12-MFD9"
  expect read(source, each("12-MFD9", "l2 mfd9", "I2mfd9")) == [0, 6]
}

test "the code of a term with dashes, quotes or subscripts never changes" {
  (term, code) = each(
    ("Water-Vapor", "1-K1HB"),
    ("acid–base", "1-P99S"),
    ("x−y", "1-YYV3"),
    ("10–20", "1-43N8"),
    ("Cl⁻", "1-8N8W"),
    ("m s⁻¹", "1-TZES"),
    ("10⁻³", "1-PKG7"),
    ("H₂O", "1-Q08K"),
    ("Newton’s law", "1-BFBW"),
  )

  expect write(Passage.read("See [{term}] here."), [0]) == code
}

test "a code leads back to its own blanks" (is_chosen: List<Bool>) {
  source = Passage.read(List.filled_by(is_chosen.size, n => "[term{n}]").join(" "))
  chosen = List.filled_by(is_chosen.size, n => Size(n)).filter(n => is_chosen[n])
  if not chosen.is_empty() { expect read(source, write(source, chosen)) == chosen }
}

test "a code with one wrong character is refused" {
  source = Passage.read(text)
  code = write(source, [0, 2, 6])
  for at in 0..code.size {
    for c in alphabet.chars {
      mistyped = "{code[..at]}{c}{code[at + 1..]}"
      if mistyped != code and code[at] != '-' { expect read(source, mistyped) is none }
    }
  }

  expect read(source, each("", "-", "ABCD", "é", "0-0000")) is none
}

test "a code survives new answers and headings, but not a change in its terms" {
  code = write(Passage.read(text), [1, 2])
  expect read(Passage.read("# New\nSee [ice], [Fog | mist] and [dew | !rain]"), code) == [1, 2]
  changed = each("[sleet] {text}", "[ice] [dew] [fog]", "[ice] [fog] [dew point]", "[ice]")
  expect read(Passage.read(changed), code) is none
}

type Term = ice | fog | dew
type Mentions = List<Term> where it.size <= 3

// The mentions aren't marked, and they decide the order in which the blanks are numbered.
fn worded(mentions: Mentions) -> Passage {
  Passage.read(
    "{mentions.map(term => copy term.name).join(" ")} [ice] [fog] [dew] [ice]\n\n[fog] [rain]"
  )
}

fn key_of(source: Passage, chosen: [Size]) -> List<(Size, Text)> {
  chosen.map(index => (source.blanks[index].paragraph, source.blanks[index].choices.answer.text))
}

fn some_blanks() -> List<Size> {
  bits = each(1..32)
  List.filled_by(5, index => Size(index)).filter(index => ((bits >> index) & 1) == 1)
}

test "a code whose blanks were in the order of their marks survives any wording" (new: Mentions) {
  (printed, reworded, chosen) = (worded([]), worded(new), some_blanks())
  found = read(reworded, write(printed, chosen))
  expect found.map(indexes => key_of(reworded, indexes)) == key_of(printed, chosen)
}

test "new wording never leads a code to another key" (first: Mentions, second: Mentions) {
  (printed, reworded, chosen) = (worded(first), worded(second), some_blanks())
  if read(reworded, write(printed, chosen)) is some(found) {
    expect key_of(reworded, found) == key_of(printed, chosen)
  } else {
    expect key_of(reworded, chosen) != key_of(printed, chosen)
  }
}

test "a code is refused once the unmarked term that decided its order is gone" {
  expect read(worded([]), write(worded([:dew]), [0, 1])) is none
}

// The checksum has only the terms, and printed codes stop it from changing.
test "a mistyped code isn't caught if it names the same terms in other paragraphs" {
  source = Passage.read("[rain]\n\n[rain]")
  expect write(source, [1]) == "2{write(source, [0])[1..]}"
}

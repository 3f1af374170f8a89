const text = "[ice] [fog] [dew] [snow] [hail] [mist] [rain]"

// Printed sheets outlive the program's version, so this code must never change.
test "a code is read in any case, and with letters for look-alike digits" {
  source = Passage.read(text)
  expect write(source, [0, 6]) == "12-MFD9"
  expect read(source, each("12-MFD9", "l2 mfd9", "I2mfd9")) == [0, 6]
}

test "a code leads back to its own blanks" (is_chosen: List<Bool>) {
  source = Passage.read(List.filled_by(is_chosen.size, n => "[term{n}]").join(" "))
  chosen = List.filled_by(is_chosen.size, n => Size(n)).filter(n => is_chosen[n])
  if not chosen.is_empty() { expect read(source, write(source, chosen)) == chosen }
}

test "a code with one wrong character is refused" {
  source = Passage.read(text)
  code = write(source, [0, 2, 6])
  for at in 0..code.size {
    for c in alphabet.chars {
      mistyped = "{code[..at]}{c}{code[at + 1..]}"
      if mistyped != code and code[at] != '-' { expect read(source, mistyped) is none }
    }
  }

  expect read(source, each("", "-", "ABCD", "é", "0-0000")) is none
}

test "a code survives new wording and answers, but not a change in its terms" {
  code = write(Passage.read(text), [1, 2])
  expect read(Passage.read("# New\nSee [ice], [Fog | mist] and [dew | !rain]"), code) == [1, 2]
  changed = each("[sleet] {text}", "[ice] [dew] [fog]", "[ice] [fog] [dew point]", "[ice]")
  expect read(Passage.read(changed), code) is none
}

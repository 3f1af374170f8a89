import ./helpers { phrase }

fn is_slip_for(typed: Str, meant: Str) -> Bool { is_slip(phrase(typed), phrase(meant)) }

test "a slip is one letter added, left out or changed, or two beside each other swapped" {
  expect is_slip_for(each("scloud", "clooud", "clouds"), "cloud")
  expect is_slip_for(each("loud", "clod", "clou"), "cloud")
  expect is_slip_for(each("kloud", "clowd", "clout"), "cloud")
  expect is_slip_for(each("lcoud", "cluod", "clodu"), "cloud")
}

test "the right spelling isn't a slip, and nor are two slips" {
  expect not is_slip_for(each("cloud", "CLOUD.", "klowd", "cld", "cloudes", "cuold"), "cloud")
  expect not is_slip_for(each("watter vaper", "waterv apor", "vapor water"), "water vapor")
}

test "the accepted word needs five letters, however many were typed" {
  expect not is_slip_for(each("rane", "rian", "ran", "raain"), "rain")
  expect is_slip_for("dew piont", "dew point") and not is_slip_for("dow point", "dew point")
  expect not is_slip_for("run-of", "run-off") and not is_slip_for("Mon's", "Moon's")
}

test "a word with a digit has no slips, but the one beside it may" {
  (typed, meant) = each(
    ("CaKO3", "CaCO3"),
    ("NaHKO₃", "NaHCO₃"),
    ("NaHCO", "NaHCO3"),
    ("10001", "10000"),
    ("carbon-13", "carbon-14"),
  )

  expect not is_slip_for(typed, meant)
  expect is_slip_for("carbin-14", "carbon-14")
}

test "a space, a digit or a symbol isn't a letter" {
  expect not is_slip_for(each("run off", "run-off", "run0ff", "runoff2", "runoff+"), "runoff")
  expect not is_slip_for(each("watervapor", "waterxvapor", "water vapor s", "water"), "water vapor")
  expect not is_slip_for("Earths", "Earth's") and is_slip_for("Erth’s", "Earth's")
}

test "case, spaces, hyphens and final punctuation don't count as the slip" {
  expect is_slip_for(each("Water-Vapour.", " WATER   VAPER!", "\"watter vapor\""), "water vapor")
}

test "a letter is one letter, whatever accents it has and however they're typed" {
  expect is_slip_for(each("naive", "naïv", "naïev", "navïe"), each("naïve", "nai\u{308}ve"))
  expect not is_slip_for("névés", each("névé", "ne\u{301}ve\u{301}"))
  expect is_slip_for("zmir", "İzmir") and not is_slip_for("İsa", "İsta")
}

// Every text of up to `size` characters from `alphabet`.
fn all_texts(alphabet: Str, size: Int) -> List<Text> {
  if size == 0 { return [""] }
  shorter = all_texts(alphabet, size - 1)
  shorter.flat_map(rest => alphabet.char_list().map(c => "{c}{rest}")) + [""]
}

// A slow model, which makes each of the four kinds of slip, with the letters a and b.
fn all_slips(word: Str) -> Set<Text> {
  var made = Set<Text>()
  if word.size < 5 or word.has('1') { return made }
  for at in 0..=word.size {
    (before, after) = (word[..at], word[at..])
    for letter in ["a", "b"] {
      made.add("{before}{letter}{after}")
      if after.size >= 1 { made.add("{before}{letter}{after[1..]}") }
    }

    if after.size >= 1 { made.add("{before}{after[1..]}") }
    if after.size >= 2 { made.add("{before}{after[1..2]}{after[..1]}{after[2..]}") }
  }

  made.difference(Set.of<Text>([word]))
}

test "every short word has just the slips that a model makes" {
  typed = all_texts("ab1 ", 6).filter_map(text => Phrase.read(text))
  for meant in all_texts("ab", 6) + ["aaba1", "a1abab"] {
    accepted = Phrase.read(meant) else continue
    found = typed.filter(one => is_slip(one, accepted)).map(one => one.text)
    expect Set.of(found) == Set.of(all_slips(meant).keys().filter(slip => slip.size <= 6))
  }
}

// These check each verdict by what the report says about it.
import ./helpers { numbered }
import ./score { scored }

// Scores answers to a sheet that has the passage's first blanks, one for each answer.
fn on_first_blanks(text: Str, typed: [Str], forgive_slips: Bool) -> Text {
  scored(text, List.filled_by(typed.size, at => Size(at)), numbered(typed), forgive_slips)
}

fn forgiving(text: Str, typed: [Str]) -> Text { on_first_blanks(text, typed, forgive_slips: true) }

test "a forgiven answer earns its point, and has a line among the misses" {
  text = "[frost | !sleet] [water vapor] [cloud] [glacier] [runoff]"
  expect forgiving(text, ["sleet", "Water-Vapour.", "Cloud", "glasser", ""]) == """
    Ada: 2/5
      1. "sleet" is a tempting wrong choice (key: frost)
      2. "Water-Vapour." is forgiven (spelling: water vapor)
      4. "glasser" isn't accepted (key: glacier)
      5. no answer (key: runoff)

    """
}

test "a slip's line has the first spelling on the key that's one slip away, as the key has it" {
  text = "One [nucleus | nuclear | Kernel | =nuclei]. A nucleus."
  (typed, spelling) = each(("nucleu", "nucleus"), ("nuclea", "nuclei"), ("kernal", "Kernel"))
  expect forgiving(text, [typed])
    == "Ada: 1/1\n  1. \"{typed}\" is forgiven (spelling: {spelling})\n"
}

test "an accepted answer gets no line, though it's one slip from another" {
  expect forgiving("[vapor | vapour]", [each("vapor", "vapour")]) == "Ada: 1/1\n"
}

test "a blank's own wrong choice isn't forgiven, even if it's kept out of the bank" {
  text = each("[nitrate | !nitrite] [salt]", "[nitrate | !nitrite] [salt | nitrite]")
  expect forgiving(text, ["Nitrite.", "salt"])
    == "Ada: 1/2\n  1. \"Nitrite.\" is a tempting wrong choice (key: nitrate)\n"
  expect forgiving(text, ["nitrte", "salt"]).starts_with("Ada: 2/2\n")
}

test "a word that the bank could have isn't forgiven" {
  expect forgiving("[nitrate] [nitrite]", ["nitrite", "nitrate"]) == """
    Ada: 0/2
      1. "nitrite" isn't accepted (key: nitrate)
      2. "nitrate" isn't accepted (key: nitrite)

    """

  expect forgiving("[nitrate] [salt | !sand | !nitrite]", ["nitrite", "salt"])
    == "Ada: 1/2\n  1. \"nitrite\" isn't accepted (key: nitrate)\n"
}

test "a word is forgiven if it can't be in this sheet's bank" {
  text = each(
    "[nitrate] [salt] [sand] [nitrite]",
    "[nitrate] [salt] [sand] [clay | !nitrite]",
    "[nitrate] [salt | nitrite] [sand]",
    "[nitrate] [salt | nitrite] [sand | !nitrite]",
  )

  expect forgiving(text, ["nitrite", "salt", "sand"])
    == "Ada: 3/3\n  1. \"nitrite\" is forgiven (spelling: nitrate)\n"
}

// A word processor makes an en dash of a hyphen that has spaces around it.
fn each_spaced_hyphen() -> Text { each("-", " - ", "- ", " -", "  -  ", " – ", "\u{2010} ") }

test "spaces beside the hyphens between words change nothing but what's quoted" {
  text = "[body of water | run-off-2 | 10-20 years | !body of ice]"
  (a, b, c) = each(
    ("body", "of", "water"),
    ("Body", "of", "watter."),
    ("body", "of", "ice"),
    ("body", "of", "fog"),
    ("run", "off", "2"),
    ("10", "20", "years"),
  )

  (first, second) = (each_spaced_hyphen(), each_spaced_hyphen())
  (typed, plain) = ("{a}{first}{b}{second}{c}", "{a}-{b}-{c}")
  forgive_slips = each(false, true)
  expect on_first_blanks(text, [typed], forgive_slips)
    == if second == " -" and c == "2" {
      "Ada: 0/1\n  1. \"{typed}\" isn't accepted (key: body of water)\n"
    } else {
      on_first_blanks(text, [plain], forgive_slips).replace(plain, typed)
    }
}

test "a minus sign, a charge or a dash that isn't between words still counts" {
  (term, typed) = each(
    ("about 5", "about -5"),
    ("about 5", "about −5"),
    ("about .5", "about -.5"),
    ("40", "- 40"),
    ("10 20", "10 - 20"),
    ("Cl", "Cl -"),
    ("Cl ion", "Cl⁻ ion"),
    ("run-off", "run - - off"),
    ("runoff", "run - off"),
  )

  expect on_first_blanks("[{term}]", [typed], each(false, true)).starts_with("Ada: 0/1\n")
}

test "an answer that matches a choice as it's typed is judged as it's typed" {
  forgive_slips = each(false, true)
  expect on_first_blanks("[x - y | !x-y]", ["x - y"], forgive_slips) == "Ada: 1/1\n"
  expect on_first_blanks("[x-y | !x - y] [z | x - y]", ["x - y", "z"], forgive_slips)
    == "Ada: 1/2\n  1. \"x - y\" is a tempting wrong choice (key: x-y)\n"
}

test "a slip for an answer that has a spaced hyphen is forgiven as it's typed" {
  text = each("[acid - water]", "[acid - water | !acid-watter]")
  expect forgiving(text, ["acid - watter"])
    == "Ada: 1/1\n  1. \"acid - watter\" is forgiven (spelling: acid - water)\n"
}

test "spaces don't make a word from the bank right for a second blank" {
  (other, typed) = each(
    ("[dew - point]", "dew - point"),
    ("[ice | !dew - point]", "dew - point"),
    ("[ice | !dew - piont]", "dew - piont"),
    ("[ice | !dew piont]", "dew - piont"),
  )

  expect on_first_blanks("[frost | dew point] {other}", [typed, ""], each(false, true))
    .starts_with("Ada: 0/2\n")
}

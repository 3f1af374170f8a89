import random
import ./papers { Answer }

fn scored(typed: [(Int, Str)], code: Str? = none) -> Text {
  source = Passage.read("[ice] [fog | mist] [dew | !frost] [hail] [snow] [water vapor]")
  answers = typed.map(((number, text)) => Answer { line: 10 + number, number, text })
  own_code = sheet_code.write(source, [1, 2, 3, 4, 5])
  report(source, Paper { name: "Ada", code: code else own_code, code_line: 2, answers })
}

test "each miss is explained" {
  expect scored([(5, "Water-Vapor."), (1, "MIST"), (2, "Frost"), (3, "snow")]) == """
    Ada: 2/5
      2. "Frost" is a tempting wrong choice (key: dew)
      3. "snow" isn't accepted (key: hail)
      4. no answer (key: snow)

    """
}

test "an answer with no words is no answer" {
  expect scored([(1, each("", "?"))]).starts_with("Ada: 0/5\n  1. no answer (key: fog)\n")
}

test "a paper that doesn't fit its sheet isn't scored" {
  expect scored([(6, "ice")]) fails Problem { line: 16, message: "this sheet has no blank 6" }
  expect scored([(0, "ice")]) fails Problem { line: 10, message: "this sheet has no blank 0" }
  expect scored([(1, ""), (1, "fog")]) fails Problem { message: "blank 1 is answered twice", .. }
  expect scored([(1, "fog")], "Y1-0000") fails Problem { line: 2, .. }
}

// What a student might type, and the number of the blank that accepts it, if any.
table Typed | text: Str     | is_right_for: Int {
  fog       | "fog"         | 1
  mist      | "Mist."       | 1
  dew       | "dew"         | 2
  frost     | "frost"       | 0
  ice       | "ice"         | 0
  snow      | "snow"        | 4
  vapor     | "water-vapor" | 5
  nothing   | ""            | 0
}

test "the score counts the right answers, in any order" (typed: [Typed?; 5], seed: Int) {
  var answers = List<(Int, Str)>(), points = 0, rng = random.new(seed)
  for at, one in typed {
    given = one else continue
    answers.push((at + 1, given.text))
    if given.is_right_for == at + 1 { points += 1 }
  }

  rng.shuffle(edit answers)
  report = scored(answers).lines().map(line => copy line)
  expect report[0] == "Ada: {points}/5"
  expect report.size - 1 == 5 - points
}

test "a student can type what a word processor has made fancy, and the other way round" {
  (term, text) = each(("acid–base", "acid-base"), ("Cl⁻", "Cl-"), ("fog", "fog…"))
  source = Passage.read("See [{term}] here.")
  answers: List<Answer> = [Answer { line: 3, number: 1, text }]
  paper = Paper { name: "Ada", code: sheet_code.write(source, [0]), code_line: 2, answers }
  expect report(source, paper) == "Ada: 1/1\n"
}

test "a code that's mistyped as the same term's in another paragraph gives the same score" {
  source = Passage.read("A [cloud] forms. Clouds grow.\n\nIt is cold.\n\nOne [cloud] is dark.\n")
  answers: List<Answer> = [Answer { line: 3, number: 1, text: "clouds" }]
  paper = Paper { name: "Ada", code: each("1-P8GG", "2-P8GG"), code_line: 2, answers }
  expect report(source, paper) == "Ada: 1/1\n"
}

// Scores answers to a sheet that has the passage's first blanks, one for each answer.
fn graded(text: Str, typed: [Str], forgive_slips: Bool) -> Text {
  source = Passage.read(text)
  answers = List.filled_by(typed.size, at => Answer { line: 3, number: at + 1, text: typed[at] })
  code = sheet_code.write(source, List.filled_by(typed.size, at => Size(at)))
  report(source, Paper { name: "Ada", code, code_line: 2, answers }, forgive_slips)
}

fn forgiving(text: Str, typed: [Str]) -> Text { graded(text, typed, forgive_slips: true) }

test "a forgiven answer earns its point, and has a line among the misses" {
  text = "[frost | !sleet] [water vapor] [cloud] [glacier] [runoff]"
  expect forgiving(text, ["sleet", "Water-Vapour.", "Cloud", "glasser", ""]) == """
    Ada: 2/5
      1. "sleet" is a tempting wrong choice (key: frost)
      2. "Water-Vapour." is forgiven (spelling: water vapor)
      4. "glasser" isn't accepted (key: glacier)
      5. no answer (key: runoff)

    """
}

test "the spelling is the first on the key that's one slip away, as the key has it" {
  text = "One [nucleus | nuclear | Kernel | =nuclei]. A nucleus."
  (typed, spelling) = each(("nucleu", "nucleus"), ("nuclea", "nuclei"), ("kernal", "Kernel"))
  expect forgiving(text, [typed])
    == "Ada: 1/1\n  1. \"{typed}\" is forgiven (spelling: {spelling})\n"
}

test "an accepted answer gets no line, though it's one slip from another" {
  expect forgiving("[vapor | vapour]", [each("vapor", "vapour")]) == "Ada: 1/1\n"
}

test "a blank's own wrong choice isn't forgiven, even if it's kept out of the bank" {
  text = each("[nitrate | !nitrite] [salt]", "[nitrate | !nitrite] [salt | nitrite]")
  expect forgiving(text, ["Nitrite.", "salt"])
    == "Ada: 1/2\n  1. \"Nitrite.\" is a tempting wrong choice (key: nitrate)\n"
  expect forgiving(text, ["nitrte", "salt"]).starts_with("Ada: 2/2\n")
}

test "nor is another word that the bank could have" {
  expect forgiving("[nitrate] [nitrite]", ["nitrite", "nitrate"]) == """
    Ada: 0/2
      1. "nitrite" isn't accepted (key: nitrate)
      2. "nitrate" isn't accepted (key: nitrite)

    """

  expect forgiving("[nitrate] [salt | !sand | !nitrite]", ["nitrite", "salt"])
    == "Ada: 1/2\n  1. \"nitrite\" isn't accepted (key: nitrate)\n"
}

test "but a word is forgiven if it can't be in this sheet's bank" {
  text = each(
    "[nitrate] [salt] [sand] [nitrite]",
    "[nitrate] [salt] [sand] [clay | !nitrite]",
    "[nitrate] [salt | nitrite] [sand]",
    "[nitrate] [salt | nitrite] [sand | !nitrite]",
  )

  expect forgiving(text, ["nitrite", "salt", "sand"])
    == "Ada: 3/3\n  1. \"nitrite\" is forgiven (spelling: nitrate)\n"
}

// A word processor makes an en dash of a hyphen that has spaces around it.
fn each_spaced_hyphen() -> Text { each("-", " - ", "- ", " -", "  -  ", " – ", "\u{2010} ") }

test "spaces beside the hyphens between words change nothing but what's quoted" {
  text = "[body of water | run-off-2 | 10-20 years | !body of ice]"
  (a, b, c) = each(
    ("body", "of", "water"),
    ("Body", "of", "watter."),
    ("body", "of", "ice"),
    ("body", "of", "fog"),
    ("run", "off", "2"),
    ("10", "20", "years"),
  )

  (first, second) = (each_spaced_hyphen(), each_spaced_hyphen())
  (typed, plain) = ("{a}{first}{b}{second}{c}", "{a}-{b}-{c}")
  forgive_slips = each(false, true)
  expect graded(text, [typed], forgive_slips)
    == if second == " -" and c == "2" {
      "Ada: 0/1\n  1. \"{typed}\" isn't accepted (key: body of water)\n"
    } else {
      graded(text, [plain], forgive_slips).replace(plain, typed)
    }
}

test "a minus sign, a charge or a dash that isn't between words still counts" {
  (term, typed) = each(
    ("about 5", "about -5"),
    ("about 5", "about −5"),
    ("about .5", "about -.5"),
    ("40", "- 40"),
    ("10 20", "10 - 20"),
    ("Cl", "Cl -"),
    ("Cl ion", "Cl⁻ ion"),
    ("run-off", "run - - off"),
    ("runoff", "run - off"),
  )

  expect graded("[{term}]", [typed], each(false, true)).starts_with("Ada: 0/1\n")
}

test "an answer that matches a choice as it's typed is judged as it's typed" {
  forgive_slips = each(false, true)
  expect graded("[x - y | !x-y]", ["x - y"], forgive_slips) == "Ada: 1/1\n"
  expect graded("[x-y | !x - y] [z | x - y]", ["x - y", "z"], forgive_slips)
    == "Ada: 1/2\n  1. \"x - y\" is a tempting wrong choice (key: x-y)\n"
}

test "a slip for an answer that has a spaced hyphen is forgiven as it's typed" {
  text = each("[acid - water]", "[acid - water | !acid-watter]")
  expect forgiving(text, ["acid - watter"])
    == "Ada: 1/1\n  1. \"acid - watter\" is forgiven (spelling: acid - water)\n"
}

test "spaces don't make a word from the bank right for a second blank" {
  (other, typed) = each(
    ("[dew - point]", "dew - point"),
    ("[ice | !dew - point]", "dew - point"),
    ("[ice | !dew - piont]", "dew - piont"),
    ("[ice | !dew piont]", "dew - piont"),
  )

  expect graded("[frost | dew point] {other}", [typed, ""], each(false, true))
    .starts_with("Ada: 0/2\n")
}

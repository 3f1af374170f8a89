import random
import ./helpers { paper }

// Scores answers to the sheet that has the `chosen` blanks of a passage.
pub fn scored(text: Str, chosen: [Size], typed: [(Int, Str)], forgive_slips: Bool = false) -> Text {
  source = Passage.read(text)
  report(source, paper(sheet_code.write(source, chosen), typed), forgive_slips)
}

const six_terms = "[ice] [fog | mist] [dew | !frost] [hail] [snow] [water vapor]"

fn on_last_five(typed: [(Int, Str)]) -> Text { scored(six_terms, [1, 2, 3, 4, 5], typed) }

test "each miss is explained" {
  expect on_last_five([(5, "Water-Vapor."), (1, "MIST"), (2, "Frost"), (3, "snow")]) == """
    Ada: 2/5
      2. "Frost" is a tempting wrong choice (key: dew)
      3. "snow" isn't accepted (key: hail)
      4. no answer (key: snow)

    """
}

test "an answer with no words is no answer" {
  expect on_last_five([(1, each("", "?"))]).starts_with("Ada: 0/5\n  1. no answer (key: fog)\n")
}

test "a paper that doesn't fit its sheet isn't scored" {
  expect on_last_five([(6, "ice")]) fails Problem { line: 16, message: "this sheet has no blank 6" }
  expect on_last_five([(0, "ice")]) fails Problem { line: 10, message: "this sheet has no blank 0" }
  expect on_last_five([(1, ""), (1, "fog")]) fails Problem {
    message: "blank 1 is answered twice",
    ..,
  }

  expect report(Passage.read(six_terms), paper("Y1-0000", [(1, "fog")])) fails Problem {
    line: 2,
    ..,
  }
}

// What a student might type, and the number of the blank that accepts it, if any.
table Typed | text: Str     | is_right_for: Int {
  fog       | "fog"         | 1
  mist      | "Mist."       | 1
  dew       | "dew"         | 2
  frost     | "frost"       | 0
  ice       | "ice"         | 0
  snow      | "snow"        | 4
  vapor     | "water-vapor" | 5
  nothing   | ""            | 0
}

test "the score counts the right answers, in any order" (typed: [Typed?; 5], seed: Int) {
  var answers = List<(Int, Str)>(), points = 0, rng = random.new(seed)
  for at, one in typed {
    given = one else continue
    answers.push((at + 1, given.text))
    if given.is_right_for == at + 1 { points += 1 }
  }

  rng.shuffle(edit answers)
  report = on_last_five(answers).lines().map(line => copy line)
  expect report[0] == "Ada: {points}/5"
  expect report.size - 1 == 5 - points
}

test "a student can type what a word processor has made fancy, and the other way round" {
  (term, text) = each(("acid–base", "acid-base"), ("Cl⁻", "Cl-"), ("fog", "fog…"))
  expect scored("See [{term}] here.", [0], [(1, text)]) == "Ada: 1/1\n"
}

test "a code that's mistyped as the same term's in another paragraph gives the same score" {
  source = Passage.read("A [cloud] forms. Clouds grow.\n\nIt is cold.\n\nOne [cloud] is dark.\n")
  expect report(source, paper(each("1-P8GG", "2-P8GG"), [(1, "clouds")])) == "Ada: 1/1\n"
}

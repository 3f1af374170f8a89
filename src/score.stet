// Scores one student's paper against the key of the sheet that it names.
import ./bank
import ./choices { Phrase }
import ./lines { Problem }
import ./papers { Answer, Paper }
import ./passage { Blank, Passage }
import ./sheet_code
import ./verdict { Verdict, is_forgiven, is_forgiven_text, is_right }

// Returns what the report says about an answer, which is nothing if it's right.
fn line_for(judged: Verdict, number: Int, typed: Str, answer: Phrase) -> Text {
  claim if judged is :forgiven(_) {
    result.starts_with("  {number}. \"{typed}\" is forgiven (spelling: ")
  }

  match judged {
    :right => ""
    :forgiven(meant) => "  {number}. \"{typed}\" is forgiven (spelling: {meant.text})\n"
    :tempting => "  {number}. \"{typed}\" is a tempting wrong choice (key: {answer.text})\n"
    :wrong => "  {number}. \"{typed}\" isn't accepted (key: {answer.text})\n"
    :unanswered => "  {number}. no answer (key: {answer.text})\n"
  }
}

// Each answer is for one of the sheet's blanks, and no blank has two.
spec fn fits_sheet(answers: [Answer], blank_count: Int) -> Bool {
  every answer in answers { 1 <= answer.number <= blank_count }
    and answers.all_distinct(answer => answer.number)
}

// Returns what was typed for each of the sheet's blanks.
fn answers_by_blank(paper: Paper, blank_count: Size) -> List<Text?> {
  claim succeeds == fits_sheet(paper.answers, blank_count)
  claim if succeeds { result.size == blank_count }
  claim if succeeds {
    every answer in paper.answers { result.get(answer.number - 1) == some(some(answer.text)) }
  }

  claim if succeeds {
    every at, text in result {
      text is none or any answer in paper.answers { answer.number == at + 1 }
    }
  }

  var typed = List.filled<Text?>(blank_count, none)
  for done, answer in paper.answers {
    invariant every at, text in typed {
      (text is not none) == any earlier in paper.answers[..done] { earlier.number == at + 1 }
    }

    line = answer.line
    if not (1 <= answer.number <= blank_count) {
      fail Problem { line, message: "this sheet has no blank {answer.number}" }
    }

    if typed[answer.number - 1] is not none {
      fail Problem { line, message: "blank {answer.number} is answered twice" }
    }

    typed[answer.number - 1] = answer.text
  }

  typed
}

// The paper has an answer with this blank's number, and the blank accepts it as it's typed or when
// it's read again.
spec fn earns_point(paper: Paper, at: Int, key: [Blank]) -> Bool {
  0 <= at < key.size and any answer in paper.answers {
    answer.number == at + 1 and is_right(answer.text, key[at].choices, key)
  }
}

// The score for the key's first `count` blanks, if no slips are forgiven.
spec fn points_for(paper: Paper, key: [Blank], count: Int) -> Int {
  range_list(0, count).count(at => earns_point(paper, at, key))
}

// The paper has an answer with this blank's number, and it's forgiven.
spec fn has_forgiven_slip(paper: Paper, at: Int, key: [Blank]) -> Bool {
  0 <= at < key.size and any answer in paper.answers {
    answer.number == at + 1 and is_forgiven_text(answer.text, key[at].choices, key)
  }
}

// The key of the sheet that has these indexes in the passage's blanks.
spec fn blanks_on(chosen: [Size], source: Passage) -> [Blank] {
  require every index in chosen { index < source.blanks.size }

  chosen.map(index => source.blanks[index])
}

// What forgiving slips adds to the score, for the key's first `count` blanks.
spec fn points_for_slips(paper: Paper, key: [Blank], count: Int) -> Int {
  claim result >= 0

  range_list(0, count).count(at => has_forgiven_slip(paper, at, key))
}

// Sheets with the same terms in the same order give any paper the same score.
pub proof fn same_terms_same_points(source: Passage, paper: Paper, a: [Size], b: [Size]) {
  require a.size == b.size and every at in 0..a.size {
    a[at] < source.blanks.size
      and b[at] < source.blanks.size
      and source.blanks[a[at]].term.keys == source.blanks[b[at]].term.keys
  }

  claim points_for(paper, blanks_on(a, source), a.size)
    == points_for(paper, blanks_on(b, source), b.size)
  claim points_for_slips(paper, blanks_on(a, source), a.size)
    == points_for_slips(paper, blanks_on(b, source), b.size)

  spec one = blanks_on(a, source)
  spec other = blanks_on(b, source)
  prove every at in 0..a.size { one[at].choices == other[at].choices }

  prove every word: Phrase {
    bank.is_bank_word(one, word) == bank.is_bank_word(other, word)
  }

  prove every word: Phrase {
    every at in 0..a.size {
      is_forgiven(word, one[at].choices, one) == is_forgiven(word, other[at].choices, other)
    }
  }

  prove every answer in paper.answers {
    every at in 0..a.size {
      is_right(answer.text, one[at].choices, one) == is_right(answer.text, other[at].choices, other)
    }
  }

  prove every answer in paper.answers {
    every at in 0..a.size {
      is_forgiven_text(answer.text, one[at].choices, one)
        == is_forgiven_text(answer.text, other[at].choices, other)
    }
  }
}

// Passages that differ only in their stars find the same key for a paper, and give it the same
// points.
pub proof fn stars_change_no_points(a: Passage, b: Passage, paper: Paper, chosen: [Size]) {
  require a.blanks == b.blanks

  claim sheet_code.read(a, paper.code) == sheet_code.read(b, paper.code)
  claim if every index in chosen { index < a.blanks.size } {
    points_for(paper, blanks_on(chosen, a), chosen.size)
        == points_for(paper, blanks_on(chosen, b), chosen.size)
      and points_for_slips(paper, blanks_on(chosen, a), chosen.size)
        == points_for_slips(paper, blanks_on(chosen, b), chosen.size)
  }
}

// Returns the student's score, and a line for each blank that they missed or were forgiven.
pub fn report(source: Passage, paper: Paper, forgive_slips: Bool = false) -> Text {
  claim succeeds
    == (sheet_code.read(source, paper.code) is some(chosen)
      and fits_sheet(paper.answers, chosen.size))

  // The score is a point for each accepted answer, out of the blanks that the paper's code names.
  claim if succeeds and not forgive_slips and sheet_code.read(source, paper.code) is some(chosen) {
    earned = points_for(paper, blanks_on(chosen, source), chosen.size)
    result.starts_with("{paper.name}: {earned}/{chosen.size}\n")
  }

  // Forgiving slips only adds to that, by a point for each answer that's forgiven.
  claim if succeeds and forgive_slips and sheet_code.read(source, paper.code) is some(chosen) {
    earned = points_for(paper, blanks_on(chosen, source), chosen.size)
    added = points_for_slips(paper, blanks_on(chosen, source), chosen.size)
    result.starts_with("{paper.name}: {earned + added}/{chosen.size}\n")
  }

  // Each of those answers has its line.
  claim if succeeds and forgive_slips and sheet_code.read(source, paper.code) is some(chosen) {
    every answer in paper.answers {
      if has_forgiven_slip(paper, answer.number - 1, blanks_on(chosen, source)) {
        result.contains("  {answer.number}. \"{answer.text}\" is forgiven (spelling: ")
      }
    }
  }

  chosen = sheet_code.read(source, paper.code) else fail Problem {
    line: paper.code_line,
    message: "no sheet has the code \"{paper.code}\". It's mistyped, or the passage has changed",
  }

  // The blanks are borrowed, since copying them for each paper is slow.
  key: List<read Blank> = chosen.map(index => source.blanks[index])
  prove identical(key[..], blanks_on(chosen, source))
  var points = 0, notes = ""
  for at, answer in answers_by_blank(paper, key.size) {
    invariant points
      == points_for(paper, key, at)
        + if forgive_slips { points_for_slips(paper, key, at) } else { 0 }
    invariant every earlier in paper.answers {
      if forgive_slips
          and earlier.number <= at
          and has_forgiven_slip(paper, earlier.number - 1, key) {
        notes.contains("  {earlier.number}. \"{earlier.text}\" is forgiven (spelling: ")
      }
    }

    options = key[at].choices
    judged = match answer {
      some(typed) => verdict.judge(typed, options, key, forgive_slips)
      none => Verdict.unanswered
    }

    prove earns_point(paper, at, key) == (answer is some(typed) and is_right(typed, options, key))
    prove if forgive_slips {
      has_forgiven_slip(paper, at, key)
        == (answer is some(typed) and is_forgiven_text(typed, options, key))
    }

    if judged.has_point() { points += 1 }
    notes.add(line_for(judged, at + 1, answer else "", options.answer))
  }

  "{paper.name}: {points}/{key.size}\n{notes}"
}

// Scores one student's paper against the key of the sheet that it names.
import ./bank
import ./choices { Choices, Phrase }
import ./lines { Problem }
import ./papers { Answer, Paper }
import ./passage { Blank, Passage }
import ./sheet_code
import ./slips

type Verdict = right | tempting | wrong | unanswered

fn verdict(options: Choices, typed: Phrase?) -> Verdict {
  // An accepted answer earns the point, and nothing else does.
  claim (result == :right) == (typed is some(given) and options.accepts(given))

  // Copying the key is always right, and copying one of the blank's wrong choices never is.
  claim if typed == options.answer { result == :right }
  claim every choice in options.wrong {
    if typed == choice { result == :tempting }
  }

  given = typed else return :unanswered
  if options.accepts(given) { return :right }
  if given.is_among(options.wrong) { :tempting } else { :wrong }
}

spec fn is_forgiven(given: Phrase, options: Choices, key: [Blank]) -> Bool {
  opaque
  not options.accepts(given)
    and not given.is_among(options.wrong)
    and not bank.is_bank_word(key, given)
    and (slips.is_slip(given, options.answer)
      or any other in options.others { slips.is_slip(given, other) })
}

// Returns the first accepted answer that `given` is a slip for, if it's forgiven. A tempting wrong
// choice isn't, and nor is a word from the bank, which would give this blank two right words.
fn forgiven_as(given: Phrase, options: Choices, source: Passage, chosen: [Size]) -> Phrase? {
  proved require every index in chosen { index < source.blanks.size }
  claim (result is not none) == is_forgiven(given, options, blanks_on(chosen, source))
  claim if result is some(meant) {
    any at, one in [options.answer] + options.others {
      one == meant
        and slips.is_slip(given, meant)
        and every earlier in ([options.answer] + options.others)[..at] {
          not slips.is_slip(given, earlier)
        }
    }
  }

  // Copying one of the blank's wrong choices, or any blank's answer, is never forgiven.
  claim if given.is_among(options.wrong) { result is none }
  claim every blank in blanks_on(chosen, source) {
    if given.keys == blank.choices.answer.keys { result is none }
  }

  if verdict(options, given) != :wrong { return none }
  meant = try options.accepted().first_where(one => slips.is_slip(given, one))
  if bank.could_offer(source, chosen, given) { none } else { meant }
}

// An answer is read again, without the spaces beside its hyphens, if it's none of the blank's
// choices. A word from the bank isn't, since that could give this blank two right words.
spec fn is_read_again(given: Phrase, options: Choices, key: [Blank]) -> Bool {
  not options.accepts(given)
    and not given.is_among(options.wrong)
    and not bank.is_bank_word(key, given)
}

spec fn is_right(typed: Str, options: Choices, key: [Blank]) -> Bool {
  opaque
  Phrase.read(typed) is some(given)
    and (options.accepts(given)
      or (is_read_again(given, options, key)
        and Phrase.read_closed_up(typed) is some(again)
        and options.accepts(again)))
}

spec fn is_forgiven_text(typed: Str, options: Choices, key: [Blank]) -> Bool {
  opaque
  not is_right(typed, options, key)
    and Phrase.read(typed) is some(given)
    and (is_forgiven(given, options, key)
      or (is_read_again(given, options, key)
        and Phrase.read_closed_up(typed) is some(again)
        and is_forgiven(again, options, key)))
}

// Returns the reading of an answer that's to be judged.
fn reading(
  typed: Str,
  options: Choices,
  forgive_slips: Bool,
  source: Passage,
  chosen: [Size],
) -> Phrase? {
  proved require every index in chosen { index < source.blanks.size }
  spec key = blanks_on(chosen, source)
  claim is_right(typed, options, key) == (result is some(judged) and options.accepts(judged))
  claim if forgive_slips {
    is_forgiven_text(typed, options, key)
      == (result is some(judged) and is_forgiven(judged, options, key))
  }

  given = try Phrase.read(typed)
  if verdict(options, given) != :wrong { return given }
  again = Phrase.read_closed_up(typed) else return given
  if bank.could_offer(source, chosen, given) { return given }
  if options.accepts(again) { return again }

  // A slip for an answer that has its own spaces, like "acid - base", is only one as it's typed.
  is_slip = forgive_slips and forgiven_as(given, options, source, chosen) is not none
  if is_slip { given } else { again }
}

// `line` is what the report says about an answer, and is empty if it's right.
data Grade { has_point: Bool, line: Text = "" }

fn grade(at: Size, answer: Text?, forgive_slips: Bool, source: Passage, chosen: [Size]) -> Grade {
  proved require at < chosen.size and every index in chosen { index < source.blanks.size }
  spec key = blanks_on(chosen, source)
  spec own = key[at].choices
  claim result.has_point
    == (answer is some(typed)
      and (is_right(typed, own, key) or (forgive_slips and is_forgiven_text(typed, own, key))))
  claim if answer is some(typed) and is_forgiven_text(typed, own, key) {
    not is_right(typed, own, key)
      and if forgive_slips {
        result.line.starts_with("  {at + 1}. \"{typed}\" is forgiven (spelling: ")
      }
  }

  // Reading an answer again never costs a point. Nor does it earn one for a wrong choice, or for a
  // word from the bank that the blank doesn't accept.
  claim if answer is some(typed) and Phrase.read(typed) is some(first) {
    if own.accepts(first) or (forgive_slips and is_forgiven(first, own, key)) {
      result.has_point
    } else if first.is_among(own.wrong) or bank.is_bank_word(key, first) {
      not result.has_point
    } else {
      true
    }
  }

  options = source.blanks[chosen[at]].choices
  typed = answer else ""
  given = if answer is none { none } else { reading(typed, options, forgive_slips, source, chosen) }
  if forgive_slips
      and given is some(phrase)
      and forgiven_as(phrase, options, source, chosen) is some(meant) {
    line = "  {at + 1}. \"{typed}\" is forgiven (spelling: {meant.text})\n"
    return Grade { has_point: true, line }
  }

  miss = match verdict(options, given) {
    :right => return Grade { has_point: true }
    :tempting => "\"{typed}\" is a tempting wrong choice"
    :wrong => "\"{typed}\" isn't accepted"
    :unanswered => "no answer"
  }

  Grade { has_point: false, line: "  {at + 1}. {miss} (key: {options.answer.text})\n" }
}

// Each answer is for one of the sheet's blanks, and no blank has two.
spec fn fits_sheet(answers: [Answer], blank_count: Int) -> Bool {
  every answer in answers { 1 <= answer.number <= blank_count }
    and answers.all_distinct(answer => answer.number)
}

// Returns what was typed for each of the sheet's blanks.
fn answers_by_blank(paper: Paper, blank_count: Size) -> List<Text?> {
  claim succeeds == fits_sheet(paper.answers, blank_count)
  claim if succeeds { result.size == blank_count }
  claim if succeeds {
    every answer in paper.answers { result.get(answer.number - 1) == some(some(answer.text)) }
  }

  claim if succeeds {
    every at, text in result {
      text is none or any answer in paper.answers { answer.number == at + 1 }
    }
  }

  var typed = List.filled<Text?>(blank_count, none)
  for done, answer in paper.answers {
    invariant every at, text in typed {
      (text is not none) == any earlier in paper.answers[..done] { earlier.number == at + 1 }
    }

    line = answer.line
    if not (1 <= answer.number <= blank_count) {
      fail Problem { line, message: "this sheet has no blank {answer.number}" }
    }

    if typed[answer.number - 1] is not none {
      fail Problem { line, message: "blank {answer.number} is answered twice" }
    }

    typed[answer.number - 1] = answer.text
  }

  typed
}

// The paper has an answer with this blank's number, and the blank accepts it.
spec fn earns_point(paper: Paper, at: Int, key: [Blank]) -> Bool {
  0 <= at < key.size and any answer in paper.answers {
    answer.number == at + 1 and is_right(answer.text, key[at].choices, key)
  }
}

// The score for the key's first `count` blanks, if no slips are forgiven.
spec fn points_for(paper: Paper, key: [Blank], count: Int) -> Int {
  range_list(0, count).count(at => earns_point(paper, at, key))
}

// The paper has an answer with this blank's number, and it's forgiven.
spec fn has_forgiven_slip(paper: Paper, at: Int, key: [Blank]) -> Bool {
  0 <= at < key.size and any answer in paper.answers {
    answer.number == at + 1 and is_forgiven_text(answer.text, key[at].choices, key)
  }
}

spec fn blanks_on(chosen: [Size], source: Passage) -> [Blank] {
  require every index in chosen { index < source.blanks.size }

  chosen.map(index => source.blanks[index])
}

// What forgiving slips adds to the score, for the key's first `count` blanks.
spec fn points_for_slips(paper: Paper, key: [Blank], count: Int) -> Int {
  claim result >= 0

  range_list(0, count).count(at => has_forgiven_slip(paper, at, key))
}

// Sheets with the same terms in the same order give any paper the same score.
pub proof fn same_terms_same_points(source: Passage, paper: Paper, a: [Size], b: [Size]) {
  require a.size == b.size and every at in 0..a.size {
    a[at] < source.blanks.size
      and b[at] < source.blanks.size
      and source.blanks[a[at]].term.keys == source.blanks[b[at]].term.keys
  }

  claim points_for(paper, blanks_on(a, source), a.size)
    == points_for(paper, blanks_on(b, source), b.size)
  claim points_for_slips(paper, blanks_on(a, source), a.size)
    == points_for_slips(paper, blanks_on(b, source), b.size)

  spec one = blanks_on(a, source)
  spec other = blanks_on(b, source)
  prove every at in 0..a.size { one[at].choices == other[at].choices }

  prove every word: Phrase {
    bank.is_bank_word(one, word) == bank.is_bank_word(other, word)
  }

  prove every word: Phrase {
    every at in 0..a.size {
      is_forgiven(word, one[at].choices, one) == is_forgiven(word, other[at].choices, other)
    }
  }

  prove every answer in paper.answers {
    every at in 0..a.size {
      is_right(answer.text, one[at].choices, one) == is_right(answer.text, other[at].choices, other)
    }
  }

  prove every answer in paper.answers {
    every at in 0..a.size {
      is_forgiven_text(answer.text, one[at].choices, one)
        == is_forgiven_text(answer.text, other[at].choices, other)
    }
  }
}

// Passages that differ only in their stars find the same key for a paper, and give it the same
// points.
pub proof fn stars_change_no_points(a: Passage, b: Passage, paper: Paper, key: [Size]) {
  require a.blanks == b.blanks

  claim sheet_code.read(a, paper.code) == sheet_code.read(b, paper.code)
  claim if every index in key { index < a.blanks.size } {
    points_for(paper, blanks_on(key, a), key.size) == points_for(paper, blanks_on(key, b), key.size)
      and points_for_slips(paper, blanks_on(key, a), key.size)
        == points_for_slips(paper, blanks_on(key, b), key.size)
  }
}

// Returns the student's score, and a line for each blank that they missed or were forgiven.
pub fn report(source: Passage, paper: Paper, forgive_slips: Bool = false) -> Text {
  claim succeeds
    == (sheet_code.read(source, paper.code) is some(key) and fits_sheet(paper.answers, key.size))

  // The score is a point for each accepted answer, out of the blanks that the paper's code names.
  claim if succeeds and not forgive_slips and sheet_code.read(source, paper.code) is some(key) {
    earned = points_for(paper, blanks_on(key, source), key.size)
    result.starts_with("{paper.name}: {earned}/{key.size}\n")
  }

  // Forgiving slips only adds to that, by a point for each answer that's forgiven.
  claim if succeeds and forgive_slips and sheet_code.read(source, paper.code) is some(key) {
    earned = points_for(paper, blanks_on(key, source), key.size)
    added = points_for_slips(paper, blanks_on(key, source), key.size)
    result.starts_with("{paper.name}: {earned + added}/{key.size}\n")
  }

  // Each of those answers has its line.
  claim if succeeds and forgive_slips and sheet_code.read(source, paper.code) is some(key) {
    every answer in paper.answers {
      if has_forgiven_slip(paper, answer.number - 1, blanks_on(key, source)) {
        result.contains("  {answer.number}. \"{answer.text}\" is forgiven (spelling: ")
      }
    }
  }

  chosen = sheet_code.read(source, paper.code) else fail Problem {
    line: paper.code_line,
    message: "no sheet has the code \"{paper.code}\". It's mistyped, or the passage has changed",
  }

  spec key = blanks_on(chosen, source)
  var points = 0, notes = ""
  for at, answer in answers_by_blank(paper, chosen.size) {
    invariant points
      == points_for(paper, key, at)
        + if forgive_slips { points_for_slips(paper, key, at) } else { 0 }
    invariant every earlier in paper.answers {
      if forgive_slips
          and earlier.number <= at
          and has_forgiven_slip(paper, earlier.number - 1, key) {
        notes.contains("  {earlier.number}. \"{earlier.text}\" is forgiven (spelling: ")
      }
    }

    spec options = key[at].choices
    graded = grade(at, answer, forgive_slips, source, chosen)
    prove earns_point(paper, at, key) == (answer is some(typed) and is_right(typed, options, key))
    prove if forgive_slips {
      has_forgiven_slip(paper, at, key)
        == (answer is some(typed) and is_forgiven_text(typed, options, key))
    }

    if graded.has_point { points += 1 }
    notes.add(graded.line)
  }

  "{paper.name}: {points}/{chosen.size}\n{notes}"
}

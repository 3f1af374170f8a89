// Scores one student's paper against the key of the sheet that it names.
import ./bank
import ./choices { Choices, Phrase }
import ./lines { Problem }
import ./papers { Answer, Paper }
import ./passage { Blank, Passage }
import ./sheet_code
import ./slips

type Verdict = right | tempting | wrong | unanswered

fn verdict(options: Choices, typed: Phrase?) -> Verdict {
  // An accepted answer earns the point, and nothing else does.
  claim (result == :right) == (typed is some(given) and options.accepts(given))

  // Copying the key is always right, and copying one of the blank's wrong choices never is.
  claim if typed == options.answer { result == :right }
  claim every choice in options.wrong {
    if typed == choice { result == :tempting }
  }

  given = typed else return :unanswered
  if options.accepts(given) { return :right }
  if given.is_among(options.wrong) { :tempting } else { :wrong }
}

// Returns the first accepted answer that `given` is a slip for, if it's forgiven. A tempting wrong
// choice isn't, and nor is a word from the bank, which would give this blank two right words.
fn forgiven_as(given: Phrase, options: Choices, key: [Blank]) -> Phrase? {
  if verdict(options, given) != :wrong { return none }
  meant = try options.accepted().first_where(one => slips.is_slip(given, one))
  if bank.could_offer(key, given) { none } else { meant }
}

// Each answer is for one of the sheet's blanks, and no blank has two.
spec fn fits_sheet(answers: [Answer], blank_count: Int) -> Bool {
  every answer in answers { 1 <= answer.number <= blank_count }
    and answers.all_distinct(answer => answer.number)
}

// Returns what was typed for each of the sheet's blanks.
fn answers_by_blank(paper: Paper, blank_count: Size) -> List<Text?> {
  claim succeeds == fits_sheet(paper.answers, blank_count)
  claim if succeeds { result.size == blank_count }
  claim if succeeds {
    every answer in paper.answers { result.get(answer.number - 1) == some(some(answer.text)) }
  }

  claim if succeeds {
    every at, text in result {
      text is none or any answer in paper.answers { answer.number == at + 1 }
    }
  }

  var typed = List.filled<Text?>(blank_count, none)
  for done, answer in paper.answers {
    invariant every at, text in typed {
      (text is not none) == any earlier in paper.answers[..done] { earlier.number == at + 1 }
    }

    line = answer.line
    if not (1 <= answer.number <= blank_count) {
      fail Problem { line, message: "this sheet has no blank {answer.number}" }
    }

    if typed[answer.number - 1] is not none {
      fail Problem { line, message: "blank {answer.number} is answered twice" }
    }

    typed[answer.number - 1] = answer.text
  }

  typed
}

// The paper has an answer with this blank's number, and the blank accepts it.
spec fn earns_point(paper: Paper, number: Int, options: Choices) -> Bool {
  any answer in paper.answers {
    answer.number == number and Phrase.read(answer.text) is some(given) and options.accepts(given)
  }
}

spec fn points_for(paper: Paper, chosen: [Size], source: Passage) -> Int {
  range_list(0, chosen.size).count(at => {
    source.blanks.get(chosen[at]) is some(blank) and earns_point(paper, at + 1, blank.choices)
  })
}

// Sheets with the same terms in the same order give any paper the same score.
pub proof fn same_terms_same_points(source: Passage, paper: Paper, a: [Size], b: [Size]) {
  require a.size == b.size and every at in 0..a.size {
    a[at] < source.blanks.size
      and b[at] < source.blanks.size
      and source.blanks[a[at]].term.keys == source.blanks[b[at]].term.keys
  }

  claim points_for(paper, a, source) == points_for(paper, b, source)
}

// Passages that differ only in their stars find the same key for a paper, and give it the same
// points.
pub proof fn stars_change_no_points(a: Passage, b: Passage, paper: Paper, key: [Size]) {
  require a.blanks == b.blanks

  claim sheet_code.read(a, paper.code) == sheet_code.read(b, paper.code)
  claim points_for(paper, key, a) == points_for(paper, key, b)
}

// Returns the student's score, and a line for each blank that they missed or were forgiven.
pub fn report(source: Passage, paper: Paper, forgive_slips: Bool = false) -> Text {
  claim succeeds
    == (sheet_code.read(source, paper.code) is some(key) and fits_sheet(paper.answers, key.size))

  // The score is a point for each accepted answer, out of the blanks that the paper's code names.
  claim if succeeds and sheet_code.read(source, paper.code) is some(key) {
    result.starts_with("{paper.name}: {points_for(paper, key, source)}/{key.size}\n")
  }

  chosen = sheet_code.read(source, paper.code) else fail Problem {
    line: paper.code_line,
    message: "no sheet has the code \"{paper.code}\". It's mistyped, or the passage has changed",
  }

  key = chosen.map(index => source.blanks[index])
  var points = 0, notes = ""
  for at, answer in answers_by_blank(paper, chosen.size) {
    invariant points == points_for(paper, chosen[..at], source)

    options = key[at].choices
    typed = answer else ""
    given = if answer is none { none } else { Phrase.read(typed) }
    prove earns_point(paper, at + 1, options) == (given is some(phrase) and options.accepts(phrase))
    if forgive_slips
        and given is some(phrase)
        and forgiven_as(phrase, options, key) is some(meant) {
      points += 1
      notes.add("  {at + 1}. \"{typed}\" is forgiven (spelling: {meant.text})\n")
      continue
    }

    miss = match verdict(options, given) {
      :right => {
        points += 1
        continue
      }
      :tempting => "\"{typed}\" is a tempting wrong choice"
      :wrong => "\"{typed}\" isn't accepted"
      :unanswered => "no answer"
    }

    notes.add("  {at + 1}. {miss} (key: {options.answer.text})\n")
  }

  "{paper.name}: {points}/{chosen.size}\n{notes}"
}

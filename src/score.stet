// Scores one student's paper against the key of the sheet that it names.
import ./choices { Choices, Phrase }
import ./lines { Problem }
import ./papers { Paper }
import ./passage { Passage }
import ./sheet_code

type Verdict = right | tempting | wrong | unanswered

fn verdict(options: Choices, typed: Phrase?) -> Verdict {
  // An accepted answer earns the point, and nothing else does.
  claim (result == :right) == (typed is some(given) and options.accepts(given))

  // Copying the key is always right, and copying one of the blank's wrong choices never is.
  claim if typed == options.answer { result == :right }
  claim every choice in options.wrong {
    if typed == choice { result == :tempting }
  }

  given = typed else return :unanswered
  if options.accepts(given) { return :right }
  if given.is_among(options.wrong) { :tempting } else { :wrong }
}

// Returns what was typed for each of the sheet's blanks.
fn answers_by_blank(paper: Paper, blank_count: Size) -> List<Text?> {
  claim if succeeds { result.size == blank_count }
  claim if succeeds {
    every answer in paper.answers { result.get(answer.number - 1) == some(some(answer.text)) }
  }

  var typed = List.filled<Text?>(blank_count, none)
  for answer in paper.answers {
    line = answer.line
    if not (1 <= answer.number <= blank_count) {
      fail Problem { line, message: "this sheet has no blank {answer.number}" }
    }

    if typed[answer.number - 1] is not none {
      fail Problem { line, message: "blank {answer.number} is answered twice" }
    }

    typed[answer.number - 1] = answer.text
  }

  typed
}

// Returns the student's score, and a line for each blank that they missed.
pub fn report(source: Passage, paper: Paper) -> Text {
  chosen = sheet_code.read(source, paper.code) else fail Problem {
    line: paper.code_line,
    message: "no sheet has the code \"{paper.code}\". It's mistyped, or the passage has changed",
  }

  var points = 0, misses = ""
  for at, answer in answers_by_blank(paper, chosen.size) {
    options = source.blanks[chosen[at]].choices
    typed = answer else ""
    miss = match verdict(options, Phrase.read(typed)) {
      :right => {
        points += 1
        continue
      }
      :tempting => "\"{typed}\" is a tempting wrong choice"
      :wrong => "\"{typed}\" isn't accepted"
      :unanswered => "no answer"
    }

    misses.add("  {at + 1}. {miss} (key: {options.answer.text})\n")
  }

  "{paper.name}: {points}/{chosen.size}\n{misses}"
}

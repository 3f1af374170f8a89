// Decides which blanks can't share a sheet.
import ./choices { Phrase }
import ./passage { Blank }
import ./stems

fn overlap(a: Blank, b: Blank) -> Bool {
  claim result == passage.share_a_word(a, b)

  a.paragraph == b.paragraph and a.starts.any(start => b.hides_any(start, start + a.term.size()))
}

// This is narrower than what counts as a clue, so that "biotic" and "abiotic" can share a sheet.
fn has_form_of(seen: [Text], answer: Phrase) -> Bool {
  claim if seen == answer.keys { result }

  for start in 0..=seen.size - answer.keys.size {
    has_form = every i, key in answer.keys { stems.is_form_or_compound(seen[start + i], key) }
    if has_form { return true }
  }

  false
}

// Whoever has `answer` could fill in `blank`, or could guess what goes there.
fn suggests(answer: Phrase, blank: Blank) -> Bool {
  claim if blank.choices.accepts(answer) { result }

  has_form_of(answer.keys, blank.choices.answer)
    or blank.choices.others.any(other => has_form_of(answer.keys, other))
}

// Says whether two blanks have to be kept off the same sheet.
pub fn clash(a: Blank, b: Blank) -> Bool {
  claim result or passage.fit_together(a, b)

  overlap(a, b)
    or suggests(a.choices.answer, b)
    or suggests(b.choices.answer, a)
    or a.choices.others.any(other => b.choices.accepts(other))
}

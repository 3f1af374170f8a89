// Makes a passage's blanks and stars from its marks.
import ./capitals
import ./choices { Choices, Phrase }
import ./lines { Problem }
import ./markup { Block }
import ./marks_spec {
  are_marks_of, are_placed, follows_marks, has_blank, is_hidden, is_hidden_somewhere,
  is_listed_right, is_listed_wrong, is_named,
}
import ./passage { Blank, Paragraph, Star, is_in_its_paragraph }
import ./placing { PlacedMark }
import ./words { Term, Word }

// Each paragraph where a term is marked has one blank for it, at the first of its marks there.
fn first_in_each_paragraph(marks: [PlacedMark]) -> List<PlacedMark> {
  claim every first in result { marks.has(first) }
  claim every placed in marks {
    any first in result { first.paragraph == placed.paragraph }
  }

  var firsts = List<PlacedMark>()
  for placed in marks {
    if not firsts.any(first => first.paragraph == placed.paragraph) { firsts.push(placed) }
  }

  firsts
}

fn hidden_forms(term: Term, written: [Word]) -> List<Phrase> {
  claim every typed: Phrase { typed.is_among(result) == is_hidden(typed, term, written) }

  words.appearances(written, term).filter_map(at => Phrase.of_words(written[at..at + term.size()]))
}

// A student can't tell which of a blank's gaps was marked, and a mistyped code can lead to another
// of the term's blanks. So what fits any gap of any of them is right.
fn hidden_anywhere(term: Term, marks: [PlacedMark], paragraphs: [Paragraph]) -> List<Phrase> {
  proved require every placed in marks { placed.paragraph < paragraphs.size }
  claim every typed: Phrase {
    typed.is_among(result)
      == any placed in marks { is_hidden(typed, term, paragraphs[placed.paragraph].words) }
  }

  first_in_each_paragraph(marks)
    .flat_map(first => hidden_forms(term, paragraphs[first.paragraph].words))
}

// `marks` are all of the term's marks in the passage, so its choices need only be listed once.
fn choices_for(answer: Phrase, forms: [Phrase], marks: [PlacedMark]) -> Choices {
  claim if succeeds { result.answer == answer }
  claim if succeeds {
    every typed: Phrase {
      result.accepts(typed)
        == (typed.keys == answer.keys
          or typed.is_among(forms)
          or any placed in marks { typed.is_among(placed.mark.others) })
    }
  }

  claim if succeeds {
    every typed: Phrase {
      typed.is_among(result.wrong) == any placed in marks { typed.is_among(placed.mark.wrong) }
    }
  }

  others = forms + marks.flat_map(placed => placed.mark.others)
  Choices(answer, others, marks.flat_map(placed => placed.mark.wrong)) catch e {
    culprit = marks.first_where(placed => placed.mark.wrong.any(wrong => wrong.text == e.choice))
      else panic("every wrong choice comes from a mark")
    fail Problem {
      line: culprit.mark.line,
      message: "\"{e.choice}\" is both a wrong choice and an accepted answer for \"{answer.text}\"",
    }
  }
}

// Makes one blank in each paragraph where the term is marked.
fn blanks_for(
  keys: [Text],
  marks: [PlacedMark],
  paragraphs: [Paragraph],
  nouns: Set<Text>,
  blocks: ProofOnly<List<Block>>,
) -> List<Blank> {
  proved require are_marks_of(marks, keys, blocks) and paragraphs.size == blocks.size
  claim if succeeds {
    every blank in result {
      follows_marks(blank, paragraphs, blocks) and is_in_its_paragraph(blank, paragraphs)
    }
  }

  claim if succeeds {
    every placed in marks { has_blank(result, keys, placed.paragraph) }
  }

  claim if succeeds {
    every blank in result {
      blank.term.keys == keys and blank.choices == result[0].choices
    }
  }

  answer = capitals.bank_spelling(marks, paragraphs, nouns)
  named = choices.without_repeats(marks.flat_map(placed => placed.mark.named_forms))
  term = Term { keys, named_forms: named.map(form => form.keys) }
  prove every form: List<Text> { term.named_forms.has(form) == is_named(form, keys, blocks) }
  prove every typed: Phrase { typed.is_among(named) == is_named(typed.keys, keys, blocks) }
  hidden = hidden_anywhere(term, marks, paragraphs)
  prove every typed: Phrase {
    is_hidden_somewhere(typed, term, paragraphs, blocks) == typed.is_among(hidden)
  }

  prove every typed: Phrase {
    is_listed_right(typed, keys, blocks)
      == any placed in marks { typed.is_among(placed.mark.others) }
  }

  prove every typed: Phrase {
    is_listed_wrong(typed, keys, blocks)
      == any placed in marks { typed.is_among(placed.mark.wrong) }
  }

  options = choices_for(answer, named + hidden, marks)
  first_in_each_paragraph(marks).map(first => Blank {
    term,
    paragraph: first.paragraph,
    starts: words.appearances(paragraphs[first.paragraph].words, term),
    marked_at: first.start,
    choices: options,
  })
}

// Returns the blanks of every term, in reading order.
pub fn all_blanks(
  all_marks: [PlacedMark],
  paragraphs: [Paragraph],
  blocks: ProofOnly<List<Block>>,
) -> List<Blank> {
  proved require are_placed(all_marks, blocks) and paragraphs.size == blocks.size
  claim if succeeds {
    every blank in result {
      follows_marks(blank, paragraphs, blocks) and is_in_its_paragraph(blank, paragraphs)
    }
  }

  claim if succeeds {
    every placed in all_marks { has_blank(result, placed.mark.term.keys, placed.paragraph) }
  }

  claim if succeeds {
    every a in result {
      every b in result { a.term.keys != b.term.keys or a.choices == b.choices }
    }
  }

  nouns = capitals.proper_nouns(paragraphs)
  var blanks = List<Blank>()
  marks_by_term = all_marks.group_by(placed => placed.mark.term.keys)
  for term, marks in marks_by_term {
    invariant every blank in blanks { follows_marks(blank, paragraphs, blocks) }
    invariant every blank in blanks { not _rest.has(blank.term.keys) }
    invariant every placed in all_marks {
      _rest.has(placed.mark.term.keys) or has_blank(blanks, placed.mark.term.keys, placed.paragraph)
    }

    prove every placed in marks { all_marks.has(placed) and placed.mark.term.keys == term }
    prove every placed in all_marks {
      if placed.mark.term.keys == term { marks.has(placed) }
    }

    blanks += blanks_for(term, marks, paragraphs, nouns, blocks)
  }

  prove every placed in all_marks { has_blank(blanks, placed.mark.term.keys, placed.paragraph) }
  blanks.sort_by(blank => (blank.paragraph, blank.starts[0]))
  blanks
}

// One star covers all of its term's marks, so any later ones add nothing.
pub fn first_stars(marks: [PlacedMark]) -> List<Star> {
  claim result.all_distinct(star => star.term)
  claim every star in result {
    any placed in marks {
      placed.mark.term.keys == star.term and placed.mark.star_line == star.line
    }
  }

  claim every placed in marks {
    placed.mark.star_line is none or any star in result { star.term == placed.mark.term.keys }
  }

  var stars = List<Star>()
  for placed in marks {
    line = placed.mark.star_line else continue
    term = placed.mark.term.keys
    if not stars.any(star => star.term == term) { stars.push(Star { term, line }) }
  }

  stars
}

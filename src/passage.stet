// A passage, and all of the blanks that its marks allow.
import ./blanking
import ./choices { Choices }
import ./hyphens
import ./markup { Block }
import ./marks_spec { follows_marks, has_blank, is_starred }
import ./placing
import ./words { Term, Word }

pub data Paragraph { is_heading: Bool, words: List<Word> }

// One term in one paragraph. It's one question, even if the term appears there several times.
pub data Blank {
  term: Term,
  paragraph: Size,
  starts: List<Size>,  // The word at which each appearance starts.
  marked_at: Size,     // The word at which its first mark in the paragraph starts.
  choices: Choices,
} where starts.size > 0 and term.keys == choices.answer.keys

// Says whether the blank hides any of the words `start..end` of its own paragraph.
pub fn Blank.hides_any(self, start: Int, end: Int) -> Bool {
  @starts.any(own => own < end and start < own + @term.size())
}

pub spec fn share_a_word(a: Blank, b: Blank) -> Bool {
  a.paragraph == b.paragraph and any own in a.starts {
    any other in b.starts { own < other + b.term.size() and other < own + a.term.size() }
  }
}

// What a sheet and its word bank need of any two of its blanks.
pub spec fn fit_together(a: Blank, b: Blank) -> Bool {
  not share_a_word(a, b)
    and not a.choices.accepts(b.choices.answer)
    and not b.choices.accepts(a.choices.answer)
}

// `chosen` has indexes in `blanks`, in order, and all of those blanks fit together.
pub spec fn is_sheet(chosen: [Size], blanks: [Blank]) -> Bool {
  every index in chosen { index < blanks.size } and every i in 0..chosen.size {
    every j in 0..i {
      chosen[j] < chosen[i] and fit_together(blanks[chosen[i]], blanks[chosen[j]])
    }
  }
}

// The keys of a term that every sheet has to ask for, and the line of its first star.
pub data Star { term: List<Text>, line: Int }

// Stars are kept apart from the blanks, which are all that codes and scores depend on.
pub type Passage {
  pub readonly paragraphs: List<Paragraph>,
  pub readonly blanks: List<Blank>,  // In reading order. Sheet codes depend on that order.
  pub readonly stars: List<Star>,    // In the order that they were typed.
}
  // Each blank's term really is in its paragraph, and none of its appearances there is missed.
  claim every blank in @blanks { is_in_its_paragraph(blank, @paragraphs) }

  // A code's checksum has only the terms, so it can't tell one of a term's blanks from another.
  claim every a in @blanks {
    every b in @blanks {
      if a.term.keys == b.term.keys { a.choices == b.choices }
    }
  }

  // Each starred term is listed once, and has a blank.
  claim @stars.all_distinct(star => star.term)
  claim every star in @stars {
    any blank in @blanks { blank.term.keys == star.term }
  }

pub spec fn is_in_its_paragraph(blank: Blank, paragraphs: [Paragraph]) -> Bool {
  blank.paragraph < paragraphs.size
    and words.appears_at(paragraphs[blank.paragraph].words, blank.term, blank.starts[0])
    and every start in 0..paragraphs[blank.paragraph].words.size {
      words.appears_at(paragraphs[blank.paragraph].words, blank.term, start)
        == blank.starts.has(start)
    }
}

// `chosen` has indexes in `blanks`, and one of them is for `term`.
pub spec fn asks_for(chosen: [Size], term: [Text], blanks: [Blank]) -> Bool {
  any index in chosen { index < blanks.size and blanks[index].term.keys == term }
}

// Returns the indexes of the term's blanks, in reading order.
pub fn Passage.blanks_of(self, term: [Text]) -> List<Size> {
  claim every index: Size {
    result.has(index) == (index < @blanks.size and @blanks[index].term.keys == term)
  }

  List
    .filled_by(@blanks.size, index => Size(index))
    .filter(index => @blanks[index].term.keys == term)
}

// Returns the indexes of the blanks, in an order that wording doesn't affect.
pub fn Passage.in_order_of_marks(self) -> List<Size> {
  List
    .filled_by(@blanks.size, index => Size(index))
    .sorted_by(index => (@blanks[index].paragraph, @blanks[index].marked_at))
}

// Returns a blank's term as the bank spells it.
pub fn Passage.spelling(self, blank: Size) -> Str { @blanks[blank].choices.answer.text }

pub fn Passage.read(text: Str) -> Passage {
  blocks = markup.read(text)
  source = Passage.of_blocks(blocks)
  for index, block in blocks {
    if block.breaks.is_empty() { continue }
    terms = source.blanks.filter(blank => blank.paragraph == index).map(blank => blank.term)
    hyphens.check_paragraph(block.text, block.breaks, terms)
  }

  source
}

fn Passage.of_blocks(blocks: [Block]) -> Passage {
  claim if succeeds {
    every blank in result.blanks { follows_marks(blank, result.paragraphs, blocks) }
  }

  // No mark is ignored.
  claim if succeeds {
    every index, block in blocks {
      every mark in block.marks { has_blank(result.blanks, mark.term.keys, index) }
    }
  }

  // The starred terms are just those that have a star in some mark.
  claim if succeeds {
    every term: List<Text> {
      is_starred(term, blocks) == any star in result.stars { star.term == term }
    }
  }

  paragraphs = blocks.map(block => {
    Paragraph { is_heading: block.is_heading, words: words.split(block.text) }
  })

  marks = placing.place_marks(blocks, paragraphs)
  blanks = blanking.all_blanks(marks, paragraphs, proof_only(blocks))
  Passage { paragraphs, blanks, stars: blanking.first_stars(marks) }
}

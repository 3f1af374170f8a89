// What the teacher's marks mean. Only claims use this, and it's kept apart from blanking.stet, the
// code that it checks.
import ./choices { Phrase }
import ./markup { Block }
import ./passage { Blank, Paragraph }
import ./placing { PlacedMark }
import ./words { Term, Word }

// An appearance of the term is written as `typed`.
pub spec fn is_hidden(typed: Phrase, term: Term, written: [Word]) -> Bool {
  any start in 0..written.size {
    words.appears_at(written, term, start)
      and Phrase.of_words(written[start..start + term.size()]) is some(hidden)
      and hidden.keys == typed.keys
  }
}

// Some mark of the term, anywhere in the passage, lists `typed` as another accepted answer.
pub spec fn is_listed_right(typed: Phrase, term: [Text], blocks: [Block]) -> Bool {
  any block in blocks {
    any mark in block.marks { mark.term.keys == term and typed.is_among(mark.others) }
  }
}

// Some mark of the term, anywhere in the passage, names `form` as another form of it.
pub spec fn is_named(form: [Text], term: [Text], blocks: [Block]) -> Bool {
  any block in blocks {
    any mark in block.marks {
      mark.term.keys == term and any named in mark.named_forms { named.keys == form }
    }
  }
}

pub spec fn is_listed_wrong(typed: Phrase, term: [Text], blocks: [Block]) -> Bool {
  any block in blocks {
    any mark in block.marks { mark.term.keys == term and typed.is_among(mark.wrong) }
  }
}

spec fn is_marked_in(block: Block, term: [Text]) -> Bool {
  any mark in block.marks { mark.term.keys == term }
}

// One of the term's blanks, in any paragraph where it's marked, would hide `typed`.
pub spec fn is_hidden_somewhere(
  typed: Phrase,
  term: Term,
  paragraphs: [Paragraph],
  blocks: [Block],
) -> Bool {
  any index in 0..min(paragraphs.size, blocks.size) {
    is_marked_in(blocks[index], term.keys) and is_hidden(typed, term, paragraphs[index].words)
  }
}

// The blank's term is marked in its paragraph, and has just the forms that the teacher named. It
// accepts that term, what any of the term's blanks hides and what the teacher named or listed, and
// nothing else. Its wrong choices are just the ones that the teacher listed.
pub spec fn follows_marks(blank: Blank, paragraphs: [Paragraph], blocks: [Block]) -> Bool {
  opaque
  blank.paragraph < paragraphs.size == blocks.size
    and is_marked_in(blocks[blank.paragraph], blank.term.keys)
    and every form: List<Text> {
      blank.term.named_forms.has(form) == is_named(form, blank.term.keys, blocks)
    }
    and every typed: Phrase {
      blank.choices.accepts(typed)
        == (typed.keys == blank.term.keys
          or is_hidden_somewhere(typed, blank.term, paragraphs, blocks)
          or is_named(typed.keys, blank.term.keys, blocks)
          or is_listed_right(typed, blank.term.keys, blocks))
    }
    and every typed: Phrase {
      typed.is_among(blank.choices.wrong) == is_listed_wrong(typed, blank.term.keys, blocks)
    }
}

pub spec fn has_blank(blanks: [Blank], term: [Text], paragraph: Int) -> Bool {
  any blank in blanks { blank.paragraph == paragraph and blank.term.keys == term }
}

// Each of `marks` is one of the passage's, and none of the passage's is left out.
pub spec fn are_placed(marks: [PlacedMark], blocks: [Block]) -> Bool {
  every placed in marks {
    placed.paragraph < blocks.size and blocks[placed.paragraph].marks.has(placed.mark)
  }
    and every index, block in blocks {
      every mark in block.marks {
        any placed in marks { placed.mark == mark and placed.paragraph == index }
      }
    }
}

// Each of `marks` is one of the term's, and none of the term's is left out.
pub spec fn are_marks_of(marks: [PlacedMark], term: [Text], blocks: [Block]) -> Bool {
  every placed in marks {
    placed.mark.term.keys == term
      and placed.paragraph < blocks.size
      and blocks[placed.paragraph].marks.has(placed.mark)
  }
    and every index, block in blocks {
      every mark in block.marks {
        if mark.term.keys == term {
          any placed in marks { placed.mark == mark and placed.paragraph == index }
        }
      }
    }
}

// Some mark of the term, anywhere in the passage, has a star.
pub spec fn is_starred(term: [Text], blocks: [Block]) -> Bool {
  any block in blocks {
    any mark in block.marks { mark.term.keys == term and mark.star_line is not none }
  }
}

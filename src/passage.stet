// A passage, and all of the blanks that its marks allow.
import unicode
import ./choices { Choices, Phrase }
import ./hyphens
import ./lines { Problem }
import ./markup { Block, Mark }
import ./words { Term, Word }

pub data Paragraph { is_heading: Bool, words: List<Word> }

// One term in one paragraph. It's one question, even if the term appears there several times.
pub data Blank {
  term: Term,
  paragraph: Size,
  starts: List<Size>,  // The word at which each appearance starts.
  marked_at: Size,     // The word at which its first mark in the paragraph starts.
  choices: Choices,
} where starts.size > 0 and term.keys == choices.answer.keys

// Says whether the blank hides any of the words `start..end` of its own paragraph.
pub fn Blank.hides_any(self, start: Int, end: Int) -> Bool {
  @starts.any(own => own < end and start < own + @term.size())
}

pub spec fn share_a_word(a: Blank, b: Blank) -> Bool {
  a.paragraph == b.paragraph and any own in a.starts {
    any other in b.starts { own < other + b.term.size() and other < own + a.term.size() }
  }
}

// What a sheet and its word bank need of any two of its blanks.
pub spec fn fit_together(a: Blank, b: Blank) -> Bool {
  not share_a_word(a, b)
    and not a.choices.accepts(b.choices.answer)
    and not b.choices.accepts(a.choices.answer)
}

// `chosen` has indexes in `blanks`, in order, and all of those blanks fit together.
pub spec fn is_sheet(chosen: [Size], blanks: [Blank]) -> Bool {
  every index in chosen { index < blanks.size } and every i in 0..chosen.size {
    every j in 0..i {
      chosen[j] < chosen[i] and fit_together(blanks[chosen[i]], blanks[chosen[j]])
    }
  }
}

// The keys of a term that every sheet has to ask for, and the line of its first star.
pub data Star { term: List<Text>, line: Int }

// Stars are kept apart from the blanks, which are all that codes and scores depend on.
pub type Passage {
  pub readonly paragraphs: List<Paragraph>,
  pub readonly blanks: List<Blank>,  // In reading order. Sheet codes depend on that order.
  pub readonly stars: List<Star>,    // In the order that they were typed.
}
  // Each blank's term really is in its paragraph, and none of its appearances there is missed.
  claim every blank in @blanks { is_in_its_paragraph(blank, @paragraphs) }

  // A code's checksum has only the terms, so it can't tell one of a term's blanks from another.
  claim every a in @blanks {
    every b in @blanks {
      if a.term.keys == b.term.keys { a.choices == b.choices }
    }
  }

  // Each starred term is listed once, and has a blank.
  claim @stars.all_distinct(star => star.term)
  claim every star in @stars {
    any blank in @blanks { blank.term.keys == star.term }
  }

pub spec fn is_in_its_paragraph(blank: Blank, paragraphs: [Paragraph]) -> Bool {
  blank.paragraph < paragraphs.size
    and words.appears_at(paragraphs[blank.paragraph].words, blank.term, blank.starts[0])
    and every start in 0..paragraphs[blank.paragraph].words.size {
      words.appears_at(paragraphs[blank.paragraph].words, blank.term, start)
        == blank.starts.has(start)
    }
}

// `chosen` has indexes in `blanks`, and one of them is for `term`.
pub spec fn asks_for(chosen: [Size], term: [Text], blanks: [Blank]) -> Bool {
  any index in chosen { index < blanks.size and blanks[index].term.keys == term }
}

// Returns the indexes of the term's blanks, in reading order.
pub fn Passage.blanks_of(self, term: [Text]) -> List<Size> {
  claim every index: Size {
    result.has(index) == (index < @blanks.size and @blanks[index].term.keys == term)
  }

  List
    .filled_by(@blanks.size, index => Size(index))
    .filter(index => @blanks[index].term.keys == term)
}

// Returns the indexes of the blanks, in an order that wording doesn't affect.
pub fn Passage.in_order_of_marks(self) -> List<Size> {
  List
    .filled_by(@blanks.size, index => Size(index))
    .sorted_by(index => (@blanks[index].paragraph, @blanks[index].marked_at))
}

// Returns a blank's term as the bank spells it.
pub fn Passage.spelling(self, blank: Size) -> Str { @blanks[blank].choices.answer.text }

// A mark, and the word at which its term starts.
data PlacedMark { mark: Mark, paragraph: Size, start: Size }

fn place(mark: Mark, paragraph: Size, written: [Word]) -> PlacedMark {
  claim if succeeds { result.mark == mark and result.paragraph == paragraph }

  start = words.appearances(written, Term { keys: mark.term.keys })
      .first_where(at => mark.start <= written[at].offset < mark.end)
    else fail Problem { line: mark.line, message: "\"{mark.term.text}\" is only part of a word" }
  PlacedMark { mark, paragraph, start }
}

// Returns the words that are seen in mid-sentence with a capital letter, such as "Earth".
fn proper_nouns(paragraphs: [Paragraph]) -> Set<Text> {
  var nouns = Set<Text>()
  for paragraph in paragraphs {
    if paragraph.is_heading { continue }
    for at, word in paragraph.words {
      if word.text.chars.any(c => unicode.is_upper(c))
          and not words.begins_sentence(paragraph.words, at) {
        nouns.add(word.text)
      }
    }
  }

  nouns
}

// A capital letter in the word bank would show which blank begins a sentence, so it's dropped
// unless it seems to belong to the term, as in "Earth", "DNA" or "Na+".
fn bank_spelling(marks: [PlacedMark], paragraphs: [Paragraph], nouns: Set<Text>) -> Phrase {
  claim any placed in marks { result.keys == placed.mark.term.keys }

  term = marks[0].mark.term
  for placed in marks {
    // The teacher insists on a spelling by giving it twice.
    if placed.mark.others.has(placed.mark.term) { return placed.mark.term }
  }

  for placed in marks {
    if not words.begins_sentence(paragraphs[placed.paragraph].words, placed.start) {
      return placed.mark.term
    }
  }

  first_word = paragraphs[marks[0].paragraph].words[marks[0].start].text
  is_symbol =
    first_word.char_list().count(c => unicode.is_letter(c)) <= 2 and first_word is not "A" | "An"
  keeps_capital = nouns.has(first_word)
    or is_symbol
    or term.text.char_count() <= 2
    or term.text.char_list()[1..].any(c => unicode.is_upper(c))
  if keeps_capital { term } else { term.lowercase() }
}

// An appearance of the term is written as `typed`.
spec fn is_hidden(typed: Phrase, term: Term, written: [Word]) -> Bool {
  any start in 0..written.size {
    words.appears_at(written, term, start)
      and Phrase.of_words(written[start..start + term.size()]) is some(hidden)
      and hidden.keys == typed.keys
  }
}

// Each paragraph where a term is marked has one blank for it, at the first of its marks there.
fn first_in_each_paragraph(marks: [PlacedMark]) -> List<PlacedMark> {
  claim every first in result { marks.has(first) }
  claim every placed in marks {
    any first in result { first.paragraph == placed.paragraph }
  }

  var firsts = List<PlacedMark>()
  for placed in marks {
    if not firsts.any(first => first.paragraph == placed.paragraph) { firsts.push(placed) }
  }

  firsts
}

fn hidden_forms(term: Term, written: [Word]) -> List<Phrase> {
  claim every typed: Phrase { typed.is_among(result) == is_hidden(typed, term, written) }

  words.appearances(written, term).filter_map(at => Phrase.of_words(written[at..at + term.size()]))
}

// A student can't tell which of a blank's gaps was marked, and a mistyped code can lead to another
// of the term's blanks. So what fits any gap of any of them is right.
fn hidden_anywhere(term: Term, marks: [PlacedMark], paragraphs: [Paragraph]) -> List<Phrase> {
  proved require every placed in marks { placed.paragraph < paragraphs.size }
  claim every typed: Phrase {
    typed.is_among(result)
      == any placed in marks { is_hidden(typed, term, paragraphs[placed.paragraph].words) }
  }

  first_in_each_paragraph(marks)
    .flat_map(first => hidden_forms(term, paragraphs[first.paragraph].words))
}

// `marks` are all of the term's marks in the passage, so its choices need only be listed once.
fn choices_for(answer: Phrase, forms: [Phrase], marks: [PlacedMark]) -> Choices {
  claim if succeeds { result.answer == answer }
  claim if succeeds {
    every typed: Phrase {
      result.accepts(typed)
        == (typed.keys == answer.keys
          or typed.is_among(forms)
          or any placed in marks { typed.is_among(placed.mark.others) })
    }
  }

  claim if succeeds {
    every typed: Phrase {
      typed.is_among(result.wrong) == any placed in marks { typed.is_among(placed.mark.wrong) }
    }
  }

  others = forms + marks.flat_map(placed => placed.mark.others)
  Choices(answer, others, marks.flat_map(placed => placed.mark.wrong)) catch e {
    culprit = marks.first_where(placed => placed.mark.wrong.any(wrong => wrong.text == e.choice))
      else panic("every wrong choice comes from a mark")
    fail Problem {
      line: culprit.mark.line,
      message: "\"{e.choice}\" is both a wrong choice and an accepted answer for \"{answer.text}\"",
    }
  }
}

fn place_marks(blocks: [Block], paragraphs: [Paragraph]) -> List<PlacedMark> {
  claim if succeeds {
    every placed in result {
      placed.paragraph < blocks.size and blocks[placed.paragraph].marks.has(placed.mark)
    }
  }

  claim if succeeds {
    every index, block in blocks {
      every mark in block.marks {
        any placed in result { placed.mark == mark and placed.paragraph == index }
      }
    }
  }

  var marks = List<PlacedMark>()
  for index, block in blocks {
    marks += block.marks.map(mark => place(mark, index, paragraphs[index].words))
  }

  marks
}

// Some mark of the term, anywhere in the passage, lists `typed` as another accepted answer.
spec fn is_listed_right(typed: Phrase, term: [Text], blocks: [Block]) -> Bool {
  any block in blocks {
    any mark in block.marks { mark.term.keys == term and typed.is_among(mark.others) }
  }
}

// Some mark of the term, anywhere in the passage, names `form` as another form of it.
spec fn is_named(form: [Text], term: [Text], blocks: [Block]) -> Bool {
  any block in blocks {
    any mark in block.marks {
      mark.term.keys == term and any named in mark.named_forms { named.keys == form }
    }
  }
}

spec fn is_listed_wrong(typed: Phrase, term: [Text], blocks: [Block]) -> Bool {
  any block in blocks {
    any mark in block.marks { mark.term.keys == term and typed.is_among(mark.wrong) }
  }
}

spec fn is_marked_in(block: Block, term: [Text]) -> Bool {
  any mark in block.marks { mark.term.keys == term }
}

// One of the term's blanks, in any paragraph where it's marked, would hide `typed`.
spec fn is_hidden_somewhere(
  typed: Phrase,
  term: Term,
  paragraphs: [Paragraph],
  blocks: [Block],
) -> Bool {
  any index in 0..min(paragraphs.size, blocks.size) {
    is_marked_in(blocks[index], term.keys) and is_hidden(typed, term, paragraphs[index].words)
  }
}

// The blank's term is marked in its paragraph, and has just the forms that the teacher named. It
// accepts that term, what any of the term's blanks hides and what the teacher named or listed, and
// nothing else. Its wrong choices are just the ones that the teacher listed.
spec fn follows_marks(blank: Blank, paragraphs: [Paragraph], blocks: [Block]) -> Bool {
  opaque
  blank.paragraph < paragraphs.size == blocks.size
    and is_marked_in(blocks[blank.paragraph], blank.term.keys)
    and every form: List<Text> {
      blank.term.named_forms.has(form) == is_named(form, blank.term.keys, blocks)
    }
    and every typed: Phrase {
      blank.choices.accepts(typed)
        == (typed.keys == blank.term.keys
          or is_hidden_somewhere(typed, blank.term, paragraphs, blocks)
          or is_named(typed.keys, blank.term.keys, blocks)
          or is_listed_right(typed, blank.term.keys, blocks))
    }
    and every typed: Phrase {
      typed.is_among(blank.choices.wrong) == is_listed_wrong(typed, blank.term.keys, blocks)
    }
}

spec fn has_blank(blanks: [Blank], term: [Text], paragraph: Int) -> Bool {
  any blank in blanks { blank.paragraph == paragraph and blank.term.keys == term }
}

// Each of `marks` is one of the term's, and none of the term's is left out.
spec fn are_marks_of(marks: [PlacedMark], term: [Text], blocks: [Block]) -> Bool {
  every placed in marks {
    placed.mark.term.keys == term
      and placed.paragraph < blocks.size
      and blocks[placed.paragraph].marks.has(placed.mark)
  }
    and every index, block in blocks {
      every mark in block.marks {
        if mark.term.keys == term {
          any placed in marks { placed.mark == mark and placed.paragraph == index }
        }
      }
    }
}

// Makes one blank in each paragraph where the term is marked.
fn blanks_for(
  keys: [Text],
  marks: [PlacedMark],
  paragraphs: [Paragraph],
  nouns: Set<Text>,
  blocks: ProofOnly<List<Block>>,
) -> List<Blank> {
  proved require are_marks_of(marks, keys, blocks) and paragraphs.size == blocks.size
  claim if succeeds {
    every blank in result {
      follows_marks(blank, paragraphs, blocks) and is_in_its_paragraph(blank, paragraphs)
    }
  }

  claim if succeeds {
    every placed in marks { has_blank(result, keys, placed.paragraph) }
  }

  claim if succeeds {
    every blank in result {
      blank.term.keys == keys and blank.choices == result[0].choices
    }
  }

  answer = bank_spelling(marks, paragraphs, nouns)
  named = choices.without_repeats(marks.flat_map(placed => placed.mark.named_forms))
  term = Term { keys, named_forms: named.map(form => form.keys) }
  prove every form: List<Text> { term.named_forms.has(form) == is_named(form, keys, blocks) }
  prove every typed: Phrase { typed.is_among(named) == is_named(typed.keys, keys, blocks) }
  hidden = hidden_anywhere(term, marks, paragraphs)
  prove every typed: Phrase {
    is_hidden_somewhere(typed, term, paragraphs, blocks) == typed.is_among(hidden)
  }

  prove every typed: Phrase {
    is_listed_right(typed, keys, blocks)
      == any placed in marks { typed.is_among(placed.mark.others) }
  }

  prove every typed: Phrase {
    is_listed_wrong(typed, keys, blocks)
      == any placed in marks { typed.is_among(placed.mark.wrong) }
  }

  options = choices_for(answer, named + hidden, marks)
  first_in_each_paragraph(marks).map(first => Blank {
    term,
    paragraph: first.paragraph,
    starts: words.appearances(paragraphs[first.paragraph].words, term),
    marked_at: first.start,
    choices: options,
  })
}

// One star covers all of its term's marks, so any later ones add nothing.
fn first_stars(marks: [PlacedMark]) -> List<Star> {
  claim result.all_distinct(star => star.term)
  claim every star in result {
    any placed in marks {
      placed.mark.term.keys == star.term and placed.mark.star_line == star.line
    }
  }

  claim every placed in marks {
    placed.mark.star_line is none or any star in result { star.term == placed.mark.term.keys }
  }

  var stars = List<Star>()
  for placed in marks {
    line = placed.mark.star_line else continue
    term = placed.mark.term.keys
    if not stars.any(star => star.term == term) { stars.push(Star { term, line }) }
  }

  stars
}

// Some mark of the term, anywhere in the passage, has a star.
spec fn is_starred(term: [Text], blocks: [Block]) -> Bool {
  any block in blocks {
    any mark in block.marks { mark.term.keys == term and mark.star_line is not none }
  }
}

pub fn Passage.read(text: Str) -> Passage {
  blocks = markup.read(text)
  source = Passage.of_blocks(blocks)
  for index, block in blocks {
    if block.breaks.is_empty() { continue }
    terms = source.blanks.filter(blank => blank.paragraph == index).map(blank => blank.term)
    hyphens.check_paragraph(block.text, block.breaks, terms)
  }

  source
}

fn Passage.of_blocks(blocks: [Block]) -> Passage {
  claim if succeeds {
    every blank in result.blanks { follows_marks(blank, result.paragraphs, blocks) }
  }

  // No mark is ignored.
  claim if succeeds {
    every index, block in blocks {
      every mark in block.marks { has_blank(result.blanks, mark.term.keys, index) }
    }
  }

  // The starred terms are just those that have a star in some mark.
  claim if succeeds {
    every term: List<Text> {
      is_starred(term, blocks) == any star in result.stars { star.term == term }
    }
  }

  paragraphs = blocks.map(block => {
    Paragraph { is_heading: block.is_heading, words: words.split(block.text) }
  })

  nouns = proper_nouns(paragraphs)
  all_marks = place_marks(blocks, paragraphs)
  var blanks = List<Blank>()
  marks_by_term = all_marks.group_by(placed => placed.mark.term.keys)
  for term, marks in marks_by_term {
    invariant every blank in blanks { follows_marks(blank, paragraphs, blocks) }
    invariant every blank in blanks { not _rest.has(blank.term.keys) }
    invariant every placed in all_marks {
      _rest.has(placed.mark.term.keys) or has_blank(blanks, placed.mark.term.keys, placed.paragraph)
    }

    prove every placed in marks { all_marks.has(placed) and placed.mark.term.keys == term }
    prove every placed in all_marks {
      if placed.mark.term.keys == term { marks.has(placed) }
    }

    blanks += blanks_for(term, marks, paragraphs, nouns, proof_only(blocks))
  }

  prove every placed in all_marks { has_blank(blanks, placed.mark.term.keys, placed.paragraph) }
  blanks.sort_by(blank => (blank.paragraph, blank.starts[0]))
  prove every placed in all_marks { has_blank(blanks, placed.mark.term.keys, placed.paragraph) }
  Passage { paragraphs, blanks, stars: first_stars(all_marks) }
}

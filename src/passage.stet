// A passage, and all of the blanks that its marks allow.
import unicode
import ./choices { Choices, Phrase }
import ./lines { Problem }
import ./markup { Mark }
import ./words { Word }

pub data Paragraph { is_heading: Bool, words: List<Word> }

// One term in one paragraph. It's one question, even if the term appears there several times.
pub data Blank {
  paragraph: Size,
  starts: List<Size>,  // The word at which each appearance starts.
  choices: Choices,
} where starts.size > 0

pub fn Blank.term(self) -> [Text] { @choices.answer.keys }

// The blanks are in reading order. Sheet codes depend on that order.
pub type Passage { pub readonly paragraphs: List<Paragraph>, pub readonly blanks: List<Blank> }
  // Each blank's term really is in its paragraph.
  claim every blank in @blanks { is_in_its_paragraph(blank, @paragraphs) }

spec fn is_in_its_paragraph(blank: Blank, paragraphs: [Paragraph]) -> Bool {
  blank.paragraph < paragraphs.size
    and words.appears_at(paragraphs[blank.paragraph].words, blank.term(), blank.starts[0])
}

// A mark, and the word at which its term starts.
data PlacedMark { mark: Mark, paragraph: Size, start: Size }

fn place(mark: Mark, paragraph: Size, written: [Word]) -> PlacedMark {
  start = words.appearances(written, mark.term.keys)
      .first_where(at => mark.start <= written[at].offset < mark.end)
    else fail Problem { line: mark.line, message: "\"{mark.term.text}\" is only part of a word" }
  PlacedMark { mark, paragraph, start }
}

// Returns the words that are seen in mid-sentence with a capital letter, such as "Earth".
fn proper_nouns(paragraphs: [Paragraph]) -> Set<Text> {
  var nouns = Set<Text>()
  for paragraph in paragraphs {
    if paragraph.is_heading { continue }
    for at, word in paragraph.words {
      if word.text.chars.any(c => unicode.is_upper(c))
          and not words.begins_sentence(paragraph.words, at) {
        nouns.add(word.text)
      }
    }
  }

  nouns
}

// A capital letter in the word bank would show which blank begins a sentence, so it's dropped
// unless it seems to belong to the term, as in "Earth", "DNA" or "Fe".
fn bank_spelling(marks: [PlacedMark], paragraphs: [Paragraph], nouns: Set<Text>) -> Phrase {
  term = marks[0].mark.term
  for placed in marks {
    if placed.mark.others.first_where(other => other.keys == term.keys) is some(given) {
      return given
    }
  }

  for placed in marks {
    if not words.begins_sentence(paragraphs[placed.paragraph].words, placed.start) {
      return placed.mark.term
    }
  }

  first_word = paragraphs[marks[0].paragraph].words[marks[0].start].text
  keeps_capital = nouns.has(first_word)
    or term.text.char_count() <= 2
    or term.text.char_list()[1..].any(c => unicode.is_upper(c))
  if keeps_capital { term } else { term.lowercase() }
}

// `marks` are all of the term's marks in the passage, so its choices need only be listed once.
fn blank_for(answer: Phrase, marks: [PlacedMark], paragraph: Size, written: [Word]) -> Blank {
  starts = words.appearances(written, answer.keys)

  // A student can't tell which of a blank's gaps was marked, so what fits any of them is right.
  hidden = starts.filter_map(at => Phrase.of_words(written[at..at + answer.keys.size]))
  others = hidden + marks.flat_map(placed => placed.mark.others)
  options = Choices(answer, others, marks.flat_map(placed => placed.mark.wrong)) catch e {
    culprit = marks.first_where(placed => placed.mark.wrong.any(wrong => wrong.text == e.choice))
      else panic("every wrong choice comes from a mark")
    fail Problem {
      line: culprit.mark.line,
      message: "\"{e.choice}\" is both a wrong choice and an accepted answer for \"{answer.text}\"",
    }
  }

  Blank { paragraph, starts, choices: options }
}

pub fn Passage.read(text: Str) -> Passage {
  var paragraphs = List<Paragraph>(), marks_by_term = Map<List<Text>, List<PlacedMark>>()
  for index, block in markup.read(text) {
    written = words.split(block.text)
    for mark in block.marks {
      marks_by_term.get_or_insert(mark.term.keys, []).push(place(mark, index, written))
    }

    paragraphs.push(Paragraph { is_heading: block.is_heading, words: written })
  }

  nouns = proper_nouns(paragraphs)
  var blanks = List<Blank>()
  for _, marks in marks_by_term {
    answer = bank_spelling(marks, paragraphs, nouns)
    for index in Set.of(marks.map(placed => placed.paragraph)) {
      blanks.push(blank_for(answer, marks, index, paragraphs[index].words))
    }
  }

  blanks.sort_by(blank => (blank.paragraph, blank.starts[0]))
  Passage { paragraphs, blanks }
}

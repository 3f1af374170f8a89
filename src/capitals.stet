// Decides whether a term keeps its capital letter in the word bank and the key.
import unicode
import ./choices { Phrase }
import ./passage { Paragraph }
import ./placing { PlacedMark }
import ./words

// Returns the words that are seen in mid-sentence with a capital letter, such as "Earth".
pub fn proper_nouns(paragraphs: [Paragraph]) -> Set<Text> {
  var nouns = Set<Text>()
  for paragraph in paragraphs {
    if paragraph.is_heading { continue }
    for at, word in paragraph.words {
      if word.text.chars.any(c => unicode.is_upper(c))
          and not words.begins_sentence(paragraph.words, at) {
        nouns.add(word.text)
      }
    }
  }

  nouns
}

// A capital letter in the word bank would show which blank begins a sentence, so it's dropped
// unless it seems to belong to the term, as in "Earth", "DNA" or "Na+".
pub fn bank_spelling(marks: [PlacedMark], paragraphs: [Paragraph], nouns: Set<Text>) -> Phrase {
  claim any placed in marks { result.keys == placed.mark.term.keys }

  term = marks[0].mark.term
  for placed in marks {
    // The teacher insists on a spelling by giving it twice.
    if placed.mark.others.has(placed.mark.term) { return placed.mark.term }
  }

  for placed in marks {
    if not words.begins_sentence(paragraphs[placed.paragraph].words, placed.start) {
      return placed.mark.term
    }
  }

  first_word = paragraphs[marks[0].paragraph].words[marks[0].start].text

  // A chemical symbol, like "Fe", has one or two letters.
  looks_like_element =
    first_word.char_list().count(c => unicode.is_letter(c)) <= 2 and first_word is not "A" | "An"
  keeps_capital = nouns.has(first_word)
    or looks_like_element
    or term.text.char_count() <= 2
    or term.text.char_list()[1..].any(c => unicode.is_upper(c))
  if keeps_capital { term } else { term.lowercase() }
}

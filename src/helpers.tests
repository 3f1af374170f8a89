// Helpers that the tests of several modules share.
import ./choices { Phrase }
import ./passage { Passage }

pub fn phrase(text: Str) -> Phrase { Phrase.read(text) else panic("a test's phrase has words") }
pub fn texts(phrases: [Phrase]) -> List<Text> { phrases.map(one => one.text) }

// Returns each blank's term, as the bank spells it.
pub fn answers(text: Str) -> List<Text> {
  Passage.read(text).blanks.map(blank => blank.choices.answer.text)
}

// Some have apostrophes, and some end in an "s" or a digit, where a quote looks like one.
pub fn each_term() -> List<Text> {
  term = each("Ring of Fire", "gas giant", "Earth’s crust", "the plants' roots", "Apollo 11 crew")
  term.words().map(word => copy word)
}

// Tries each kind of quotes around each run of the words. Also says whether that's all of them.
pub fn each_quoting(plain: [Text]) -> (List<Text>, Bool) {
  (open, close) = each(("\"", "\""), ("'", "'"), ("“", "”"), ("‘", "’"))
  first = each(0..plain.size)
  last = each(first..plain.size)
  var quoted = copy plain
  quoted[first].insert(0, open)
  quoted[last].add(close)
  (quoted, first == 0 and last == plain.size - 1)
}

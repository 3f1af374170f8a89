// Helpers that the tests of several modules share.
import ./choices { Phrase }
import ./papers { Answer, Paper }
import ./passage { Passage }

pub fn phrase(text: Str) -> Phrase { Phrase.read(text) else panic("a test's phrase has words") }
pub fn texts(phrases: [Phrase]) -> List<Text> { phrases.map(one => one.text) }

// Returns each blank's term, as the bank spells it.
pub fn answers(text: Str) -> List<Text> {
  Passage.read(text).blanks.map(blank => blank.choices.answer.text)
}

// Ada's paper, with its code on line 2. Each answer is on the line that's 10 more than its number.
pub fn paper(code: Str, typed: [(Int, Str)]) -> Paper {
  written = typed.map(((number, text)) => Answer { line: 10 + number, number, text })
  Paper { name: "Ada", code, code_line: 2, answers: written }
}

pub fn numbered(typed: [Str]) -> List<(Int, Str)> {
  List.filled_by(typed.size, at => (at + 1, typed[at]))
}

// Some have apostrophes, and some end in an "s" or a digit, where a quote looks like one.
pub fn each_term() -> List<Text> {
  term = each("Ring of Fire", "gas giant", "Earth’s crust", "the plants' roots", "Apollo 11 crew")
  term.words().map(word => copy word)
}

// Tries each kind of quotes around each run of the words. Also says whether that's all of them.
pub fn each_quoting(plain: [Text]) -> (List<Text>, Bool) {
  (open, close) = each(("\"", "\""), ("'", "'"), ("“", "”"), ("‘", "’"))
  first = each(0..plain.size)
  last = each(first..plain.size)
  var quoted = copy plain
  quoted[first].insert(0, open)
  quoted[last].add(close)
  (quoted, first == 0 and last == plain.size - 1)
}

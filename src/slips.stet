// What counts as a slip in spelling.
import unicode
import ./choices { Phrase }
import ./words

// A shorter word has to be spelled right.
const min_letters = 5

// Returns none if the word has a digit or a symbol. A letter and its accents are one item.
fn letters_of(key: Str) -> List<Text>? {
  if not key.chars.all(c => words.is_letter(c)) { return none }
  unicode.graphemes(key).map(letter => copy letter)
}

// Returns how many items the two have in common at the start.
fn shared_start(a: [Text], b: [Text]) -> Size {
  var at: Size = 0
  while at < a.size and at < b.size and a[at] == b[at] { at += 1 }
  at
}

fn is_one_letter_off(typed: [Text], meant: [Text]) -> Bool {
  at = shared_start(typed, meant)
  if typed.size == meant.size + 1 { return typed[at + 1..] == meant[at..] }
  if typed.size + 1 == meant.size { return typed[at..] == meant[at + 1..] }
  if typed.size != meant.size or at == meant.size { return false }
  if typed[at + 1..] == meant[at + 1..] { return true }
  typed[at] == meant[at + 1] and typed[at + 1] == meant[at] and typed[at + 2..] == meant[at + 2..]
}

fn is_slip_in_word(typed: Str, meant: Str) -> Bool {
  typed_letters = letters_of(typed) else return false
  meant_letters = letters_of(meant) else return false
  meant_letters.size >= min_letters and is_one_letter_off(typed_letters, meant_letters)
}

// Says whether `typed` has a slip in one word, and is otherwise the same answer as `meant`.
pub fn is_slip(typed: Phrase, meant: Phrase) -> Bool {
  at = shared_start(typed.keys, meant.keys)
  at < typed.keys.size == meant.keys.size
    and typed.keys[at + 1..] == meant.keys[at + 1..]
    and is_slip_in_word(typed.keys[at], meant.keys[at])
}

// What counts as a slip in spelling.
import unicode
import ./choices { Phrase }
import ./words

// A shorter word has to be spelled right.
const min_letters = 5

// Returns none if the word has a digit or a symbol. A letter and its accents are one item.
fn letters_of(key: Str) -> List<Text>? {
  if not key.chars.all(c => words.is_letter(c)) { return none }
  unicode.graphemes(key).map(letter => copy letter)
}

// Returns how many items the two have in common at the start.
fn shared_start(a: [Text], b: [Text]) -> Size {
  claim result <= min(a.size, b.size) and a[..result] == b[..result]
  claim result == min(a.size, b.size) or a[result] != b[result]

  var at: Size = 0
  while at < a.size and at < b.size and a[at] == b[at] { at += 1 }
  at
}

// Leaving out the letter at `at` turns `longer` into `shorter`.
spec fn has_extra_at(longer: [Text], shorter: [Text], at: Int) -> Bool {
  longer.size == shorter.size + 1 and 0 <= at < longer.size and every i in 0..shorter.size {
    shorter[i] == if i < at { longer[i] } else { longer[i + 1] }
  }
}

spec fn differ_only_at(a: [Text], b: [Text], at: Int) -> Bool {
  0 <= at < a.size == b.size and every i in 0..a.size { (a[i] != b[i]) == (i == at) }
}

spec fn is_swapped_at(a: [Text], b: [Text], at: Int) -> Bool {
  0 <= at < at + 1 < a.size == b.size
    and a[at] == b[at + 1]
    and a[at + 1] == b[at]
    and every i in 0..a.size { (a[i] != b[i]) == (i == at or i == at + 1) }
}

// One letter is added, left out or changed, or two beside each other are swapped.
spec fn slips_at(typed: [Text], meant: [Text], at: Int) -> Bool {
  has_extra_at(typed, meant, at)
    or has_extra_at(meant, typed, at)
    or differ_only_at(typed, meant, at)
    or is_swapped_at(typed, meant, at)
}

fn is_one_letter_off(typed: [Text], meant: [Text]) -> Bool {
  claim result == any at in 0..=meant.size { slips_at(typed, meant, at) }

  at = shared_start(typed, meant)
  if typed.size == meant.size + 1 { return typed[at + 1..] == meant[at..] }
  if typed.size + 1 == meant.size { return typed[at..] == meant[at + 1..] }
  if typed.size != meant.size or at == meant.size { return false }
  if typed[at + 1..] == meant[at + 1..] { return true }
  typed[at] == meant[at + 1] and typed[at + 1] == meant[at] and typed[at + 2..] == meant[at + 2..]
}

fn is_slip_in_word(typed: Str, meant: Str) -> Bool {
  claim result
    == (letters_of(typed) is some(written)
      and letters_of(meant) is some(right)
      and right.size >= 5
      and any at in 0..=right.size { slips_at(written, right, at) })

  typed_letters = letters_of(typed) else return false
  meant_letters = letters_of(meant) else return false
  meant_letters.size >= min_letters and is_one_letter_off(typed_letters, meant_letters)
}

// Says whether `typed` has a slip in one word, and is otherwise the same answer as `meant`.
pub fn is_slip(typed: Phrase, meant: Phrase) -> Bool {
  claim result == any at in 0..meant.keys.size {
    differ_only_at(typed.keys, meant.keys, at) and is_slip_in_word(typed.keys[at], meant.keys[at])
  }

  at = shared_start(typed.keys, meant.keys)
  at < typed.keys.size == meant.keys.size
    and typed.keys[at + 1..] == meant.keys[at + 1..]
    and is_slip_in_word(typed.keys[at], meant.keys[at])
}

// The short code on each sheet, such as 5K2-9XQ4, which is all that scoring needs to find its key.
//
// The first part has a bit for each of the passage's blanks, in reading order, set if the sheet has
// it. The second is a checksum of those blanks' terms. It catches a mistyped code or a changed
// mark, but lets the teacher accept another answer after the sheets have gone out.
//
// Reading order goes by a term's first appearance, marked or not, so new wording can change it. A
// code survives that if the blanks were in the order of their marks when it was printed. Otherwise
// it may be refused, since the order that it was printed in is lost.
import sha256
import ./choices { Phrase }
import ./passage { Passage }
import ./words

// Crockford's base 32, which has no I, L or O, since they look like digits.
const alphabet = "0123456789ABCDEFGHJKMNPQRSTVWXYZ"
const bits_per_char = 5
const checksum_size = 4

type Digit = Size where it < 32

// Spells a term for the checksum. Printed codes depend on this, so unlike the term's keys, it can't
// change. Apostrophes, long dashes and minus signs always stand apart from the words around them.
fn fixed_spelling(term: Phrase) -> Text {
  var spaced = ""
  for c in term.text.chars {
    spaced.add(if c is '\'' | '‘' | '’' | '–' | '−' | '⁻' | '₋' { " {c} " } else { "{c}" })
  }

  words.split(spaced).map(word => if word.text is "⁻" | "₋" { "−" } else { word.key }).join(" ")
}

fn checksum(source: Passage, chosen: [Size]) -> List<Digit> {
  claim result.size == checksum_size

  terms = chosen.map(index => fixed_spelling(source.blanks[index].choices.answer))
  digest = sha256.sha256(terms.join("\n"))
  digest[..checksum_size].map(byte => Digit(byte % 32))
}

fn has_bit(digits: [Digit], index: Size) -> Bool {
  digits.get(index / bits_per_char) is some(digit) and ((digit >> (index % bits_per_char)) & 1) == 1
}

fn pack(chosen: [Size]) -> List<Digit> {
  claim every index: Size { has_bit(result, index) == chosen.has(index) }

  var digits = List<Digit>()
  for index in chosen {
    digits.grow_to(index / bits_per_char + 1, 0)
    digits[index / bits_per_char] |= 1 << (index % bits_per_char)
  }

  digits
}

spec fn is_ascending(indexes: [Size]) -> Bool {
  every i in 0..indexes.size {
    every j in 0..i { indexes[j] < indexes[i] }
  }
}

fn unpack(digits: [Digit]) -> List<Size> {
  claim every index: Size { has_bit(digits, index) == result.has(index) }
  claim is_ascending(result)

  var chosen = List<Size>()
  for index in 0..digits.size * bits_per_char {
    if has_bit(digits, index) { chosen.push(index) }
  }

  chosen
}

fn spell(digits: [Digit]) -> Text {
  claim result.bytes == digits.map(digit => alphabet[digit])

  var text = ""
  for digit in digits { text.push_char(Char(alphabet[digit])) }
  text
}

// `chosen` has indexes in the passage's blanks, in reading order.
pub fn write(source: Passage, chosen: [Size]) -> Text {
  proved require passage.is_sheet(chosen, source.blanks) and not chosen.is_empty()

  // A code leads back to the blanks that it was written for, in the same order.
  claim if read(source, result) returns found { found == chosen }

  bits = pack(chosen)
  check = checksum(source, chosen)
  code = "{spell(bits)}-{spell(check)}"
  proof reads_back(code, bits, check)
  proof same_members_sorted(unpack(bits), chosen, (a, b) => a < b)
  prove has_bit(bits, chosen[0])
  code
}

proof fn reads_back(code: Str, bits: [Digit], check: [Digit]) {
  require code.bytes
    == bits.map(digit => alphabet[digit]) + ['-'] + check.map(digit => alphabet[digit])
  claim digits_of(code) is some(digits) and digits == bits + check
}

fn digit_of(typed: u8) -> Digit? {
  claim every digit in 0..32 {
    if typed == alphabet[digit] { result == digit }
  }

  match typed.upper_ascii() {
    'O' => 0
    'I' | 'L' => 1
    else => Digit(try alphabet.bytes.find(typed.upper_ascii()))
  }
}

fn is_separator(typed: u8) -> Bool { typed is ' ' | '-' }

fn digits_of(typed: Str) -> List<Digit>? {
  claim (result is not none) == every byte in typed.bytes.filter(byte => not is_separator(byte)) {
    digit_of(byte) is not none
  }

  claim if result is some(digits) {
    digits.map(digit => some(digit))
      == typed.bytes.filter(byte => not is_separator(byte)).map(byte => digit_of(byte))
  }

  var digits = List<Digit>()
  for byte in typed.bytes.filter(byte => not is_separator(byte)) { digits.push(try digit_of(byte)) }
  digits
}

fn blanks_with(source: Passage, bits: [Digit], check: [Digit]) -> List<Size>? {
  claim if result is some(found) {
    every index in found { index < source.blanks.size } and checksum(source, found) == check
  }

  chosen = unpack(bits)
  if chosen.is_empty() or chosen.any(index => index >= source.blanks.size) { return none }
  if check == checksum(source, chosen) { return chosen }

  by_mark = source.in_order_of_marks()
  before_rewording = chosen.map(index => by_mark[index])
  if check == checksum(source, before_rewording) { before_rewording } else { none }
}

// Returns the sheet's blanks, in the order that it numbers them, or none if this isn't the code of
// a sheet of this passage. Case, spaces and hyphens don't matter.
pub fn read(source: Passage, typed: Str) -> List<Size>? {
  claim if result is some(found) {
    every index in found { index < source.blanks.size }
  }

  // A code is never read as blanks whose terms have some other checksum.
  claim if result is some(found) {
    digits_of(typed) is some(digits) and digits.last_items(checksum_size) == checksum(source, found)
  }

  digits = try digits_of(typed)
  if digits.size <= checksum_size { return none }
  blanks_with(source, digits[..digits.size - checksum_size], digits[digits.size - checksum_size..])
}

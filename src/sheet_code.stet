// The short code on each sheet, such as 5K2-9XQ4, which is all that scoring needs to find its key.
//
// The first part has a bit for each of the passage's blanks, in reading order, set if the sheet has
// it. The second is a checksum of those blanks' terms. It catches a mistyped code or a changed
// mark, but lets the teacher accept another answer after the sheets have gone out.
//
// Reading order goes by a term's first appearance, marked or not, so new wording can change it. A
// code survives that if the blanks were in the order of their marks when it was printed. Otherwise
// it may be refused, since the order that it was printed in is lost.
import sha256
import ./passage { Passage }

// Crockford's base 32, which has no I, L or O, since they look like digits.
const alphabet = "0123456789ABCDEFGHJKMNPQRSTVWXYZ"
const bits_per_char = 5
const checksum_size = 4

fn checksum(source: Passage, chosen: [Size]) -> Text {
  terms = chosen.map(index => source.blanks[index].term().join(" "))
  digest = sha256.sha256(terms.join("\n"))
  var text = ""
  for byte in digest[..checksum_size] { text.push_char(Char(alphabet[byte % 32])) }
  text
}

// `chosen` has indexes in the passage's blanks, in reading order.
pub fn write(source: Passage, chosen: [Size]) -> Text {
  var digits = List<Int>()
  for index in chosen {
    digits.grow_to(index / bits_per_char + 1, 0)
    digits[index / bits_per_char] |= 1 << (index % bits_per_char)
  }

  var code = ""
  for digit in digits { code.push_char(Char(alphabet[digit])) }
  "{code}-{checksum(source, chosen)}"
}

fn digit_of(typed: u8) -> Size? {
  match typed {
    'O' => 0
    'I' | 'L' => 1
    else => alphabet.bytes.find(typed)
  }
}

// Returns the indexes of the passage's blanks, in an order that wording doesn't affect.
fn in_order_of_marks(source: Passage) -> List<Size> {
  List
    .filled_by(source.blanks.size, index => Size(index))
    .sorted_by(index => (source.blanks[index].paragraph, source.blanks[index].marked_at))
}

// Returns the sheet's blanks, in the order that it numbers them, or none if this isn't the code of
// a sheet of this passage. Case, spaces and hyphens don't matter.
pub fn read(source: Passage, typed: Str) -> List<Size>? {
  var digits = List<Size>()
  for byte in typed.upper_ascii().bytes {
    if byte is not ' ' | '-' { digits.push(try digit_of(byte)) }
  }

  if digits.size <= checksum_size { return none }
  typed_checksum = digits.split_off(digits.size - checksum_size).map(digit => alphabet[digit])
  var chosen = List<Size>()
  for index in 0..digits.size * bits_per_char {
    if ((digits[index / bits_per_char] >> (index % bits_per_char)) & 1) == 0 { continue }
    if index >= source.blanks.size { return none }
    chosen.push(index)
  }

  if chosen.is_empty() { return none }
  if typed_checksum == checksum(source, chosen).bytes { return chosen }

  by_mark = in_order_of_marks(source)
  before_rewording = chosen.map(index => by_mark[index])
  if typed_checksum == checksum(source, before_rewording).bytes { before_rewording } else { none }
}

// The short code on each sheet, such as 5K2-9XQ4, which is all that scoring needs to find its key.
//
// The first part has a bit for each of the passage's blanks, set if the sheet has it. The second is
// a checksum of those blanks' terms. It catches a mistyped code or a changed mark, but lets the
// teacher fix the wording or accept another answer after the sheets have gone out.
import sha256
import ./passage { Passage }

// Crockford's base 32, which has no I, L or O, since they look like digits.
const alphabet = "0123456789ABCDEFGHJKMNPQRSTVWXYZ"
const bits_per_char = 5
const checksum_size = 4

fn checksum(source: Passage, chosen: [Size]) -> Text {
  terms = chosen.map(index => source.blanks[index].term().join(" "))
  digest = sha256.sha256(terms.join("\n"))
  var text = ""
  for byte in digest[..checksum_size] { text.push_char(Char(alphabet[byte % 32])) }
  text
}

// `chosen` has indexes in the passage's blanks, in reading order.
pub fn write(source: Passage, chosen: [Size]) -> Text {
  var digits = List<Int>()
  for index in chosen {
    digits.grow_to(index / bits_per_char + 1, 0)
    digits[index / bits_per_char] |= 1 << (index % bits_per_char)
  }

  var code = ""
  for digit in digits { code.push_char(Char(alphabet[digit])) }
  "{code}-{checksum(source, chosen)}"
}

fn digit_of(typed: u8) -> Size? {
  match typed {
    'O' => 0
    'I' | 'L' => 1
    else => alphabet.bytes.find(typed)
  }
}

// Returns the sheet's blanks, or none if this isn't the code of a sheet of this passage. Case,
// spaces and hyphens don't matter.
pub fn read(source: Passage, typed: Str) -> List<Size>? {
  var digits = List<Size>()
  for byte in typed.upper_ascii().bytes {
    if byte is not ' ' | '-' { digits.push(try digit_of(byte)) }
  }

  if digits.size <= checksum_size { return none }
  typed_checksum = digits.split_off(digits.size - checksum_size).map(digit => alphabet[digit])
  var chosen = List<Size>()
  for index in 0..digits.size * bits_per_char {
    if ((digits[index / bits_per_char] >> (index % bits_per_char)) & 1) == 0 { continue }
    if index >= source.blanks.size { return none }
    chosen.push(index)
  }

  if chosen.is_empty() or typed_checksum != checksum(source, chosen).bytes { return none }
  chosen
}

// Splits text into words, and finds where a term appears among them.
import unicode

// A run of letters and digits, or else one symbol, such as a comma.
pub data Word {
  before: Text,  // A space, a hyphen or nothing, which joins it to the previous word.
  text: Text,    // As it was written.
  key: Text,     // The same for every way of writing it, as in "H₂O" and "h2o".
  offset: Size,  // Where it begins in the text that was split.
}

fn is_word_char(c: Char) -> Bool {
  unicode.is_letter(c)
    or unicode.category(c) is :decimal_number | :other_number | :nonspacing_mark | :spacing_mark
}

// A point or a comma between digits is part of a number, so "5" doesn't appear in "3.5".
fn is_inside_number(chars: [Char], at: Size) -> Bool {
  chars[at] is '.' | ','
    and 0 < at < chars.size - 1
    and chars[at - 1].is_digit()
    and chars[at + 1].is_digit()
}

// Word processors change quotes and dashes as people type, and a keyboard has no raised or lowered
// signs, so all of their shapes are alike.
fn keyboard_form(c: Char) -> Char {
  match c {
    '‘' | '’' => '\''
    '“' | '”' => '"'
    '\u{2010}' | '\u{2011}' | '–' | '−' | '⁻' | '₋' => '-'
    else => c
  }
}

fn is_numeral(c: Char) -> Bool { unicode.category(c) is :decimal_number | :other_number }

// An accent that's written after a letter counts as part of it.
pub fn is_letter(c: Char) -> Bool { is_word_char(c) and not is_numeral(c) }

// A raised or lowered minus sign is typed as a hyphen, but it never splits a word.
pub fn is_hyphen(c: Char) -> Bool { keyboard_form(c) == '-' and c is not '⁻' | '₋' }

// A hyphen between words counts as a space. Between digits, it's a range or a minus sign.
fn is_joining_hyphen(chars: [Char], at: Size) -> Bool {
  keyboard_form(chars[at]) == '-'
    and 0 < at < chars.size - 1
    and is_word_char(chars[at - 1])
    and is_word_char(chars[at + 1])
    and not (is_numeral(chars[at - 1]) and is_numeral(chars[at + 1]))
}

fn key_of(text: Str) -> Text {
  var plain = ""
  for c in text.chars { plain.push_char(keyboard_form(c)) }
  unicode.name_key(unicode.nfkc(plain))
}

// Says whether `key` would finish a word like "Earth's" or "don't", right after `earlier`.
fn ends_contraction(earlier: [Word], key: Str) -> Bool {
  key is "s" | "t" | "d" | "m" | "re" | "ve" | "ll"
    and earlier.last_items(2) is [stem, quote]
    and quote.key == "'"
    and quote.before.is_empty()
    and not stem.is_symbol()
}

pub fn split(text: Str) -> List<Word> {
  chars = text.char_list()
  var words = List<Word>(), before = "", offset = 0, at = 0
  while at < chars.size {
    first = chars[at]
    is_separator = first.is_space() or is_joining_hyphen(chars, at)
    start = offset
    offset += first.utf8_size()
    at += 1
    if is_separator {
      before = if first.is_space() { " " } else { "{first}" }
      continue
    }

    while is_word_char(first)
        and at < chars.size
        and (is_word_char(chars[at]) or is_inside_number(chars, at)) {
      offset += chars[at].utf8_size()
      at += 1
    }

    written = text[start..offset]
    var key = key_of(written)

    // The "s" in "Earth's" isn't the one in "S waves".
    if before.is_empty() and ends_contraction(words, key) { key = "'{key}" }
    words.push(Word { before, text: written, key, offset: start })
    before = ""
  }

  words
}

// Puts words back together as they were written, with nothing before the first.
pub fn join(words: [Word]) -> Text {
  var text = ""
  for at, word in words {
    if at > 0 { text.add(word.before) }
    text.add(word.text)
  }

  text
}

// Says whether the word at `at` is a hyphen between two words. One that's after a space and right
// before a digit is a minus sign.
fn is_hyphen_between(words: [Word], at: Size) -> Bool {
  if not (0 < at < words.size - 1 and words[at].text.chars.all(c => is_hyphen(c))) { return false }
  next = words[at + 1]
  is_minus = not words[at].before.is_empty()
    and next.before.is_empty()
    and next.text.chars.first() is some(c)
    and is_numeral(c)
  not (is_minus or words[at - 1].is_symbol() or next.is_symbol())
}

// Drops the spaces beside each hyphen that's between two words, as in "run - off".
pub fn close_up_hyphens(text: Str) -> Text {
  var words = split(text)
  for at in 0..words.size {
    if is_hyphen_between(words, at) {
      words[at].before.clear()
      words[at + 1].before.clear()
    }
  }

  join(words)
}

// A curly quote has the same key as a straight one.
pub fn is_quote(key: Str) -> Bool { key is "\"" | "'" }

pub fn Word.is_symbol(self) -> Bool { not @text.chars.any(c => is_word_char(c)) }
pub fn Word.ends_sentence(self) -> Bool { @key is "." | "!" | "?" }

pub fn begins_sentence(words: [Word], at: Size) -> Bool {
  previous = words[..at].last_where(word => word.ends_sentence() or not word.is_symbol())
  previous?.ends_sentence() else true
}

// The regular English plurals, as in clouds, branches and bodies.
spec fn is_regular_plural(plural: [u8], singular: [u8]) -> Bool {
  takes_es = singular.ends_with("s")
    or singular.ends_with("x")
    or singular.ends_with("z")
    or singular.ends_with("ch")
    or singular.ends_with("sh")
    or singular.ends_with("o")
  singular.size >= 3
    and (plural == singular + "s"
      or (takes_es and plural == singular + "es")
      or (singular.ends_with("y") and plural == singular[..singular.size - 1] + "ies"))
}

// Knows only regular English plurals. Short words are left out, so "as" isn't the plural of "a".
fn is_plural_of(plural: Str, singular: Str) -> Bool {
  claim result == is_regular_plural(plural, singular)

  if singular.size < 3 or plural.size <= singular.size { return false }
  if plural.strip_prefix(singular) is some(ending) {
    takes_es = ["s", "x", "z", "ch", "sh", "o"].any(last => singular.ends_with(last))
    return ending == "s" or (ending == "es" and takes_es)
  }

  plural.strip_suffix("ies") is some(root) and singular.strip_suffix("y") == root
}

// Compares two keys, and counts a word's plural as the same word.
pub fn is_same_word(a: Str, b: Str) -> Bool {
  claim result == (a == b or is_regular_plural(a, b) or is_regular_plural(b, a))

  // A word and its plural begin alike, and testing that first makes a search quicker.
  a.get(0) == b.get(0) and (a == b or is_plural_of(a, b) or is_plural_of(b, a))
}

// What a blank hides: the keys of a term, and of each other form that the teacher has named.
pub data Term { keys: List<Text>, named_forms: List<List<Text>> = [] }
  where every form in named_forms { form.size == keys.size }

// How many words each of its appearances has.
pub fn Term.size(self) -> Size { @keys.size }

// Says whether the words from `start` on spell `term`. Nothing is guessed from a named form.
pub fn appears_at(words: [Word], term: Term, start: Int) -> Bool {
  claim result
    == (0 <= start <= words.size - term.size()
      and (every i in 0..term.size() { is_same_word(words[start + i].key, term.keys[i]) }
        or any form in term.named_forms {
          every i, key in form { words[start + i].key == key }
        }))

  if start < 0 or start > words.size - term.size() { return false }
  for form in term.named_forms {
    if every i, key in form { words[start + i].key == key } { return true }
  }

  for i, key in term.keys {
    if not is_same_word(words[start + i].key, key) { return false }
  }

  true
}

// Returns where each appearance of `term` starts, in order.
pub fn appearances(words: [Word], term: Term) -> List<Size> {
  claim every start in result { appears_at(words, term, start) }
  claim every start in 0..words.size {
    if appears_at(words, term, start) { result.has(start) }
  }

  var starts = List<Size>()
  for start in 0..words.size {
    if appears_at(words, term, start) { starts.push(start) }
  }

  starts
}

// Guesses which words are closely related. These make blanks clash, and also count as visible, so a
// change here affects both clashes.stet and clues.stet.
import ./words

// Longer endings come first, since the first one that fits is removed.
const stem_endings: List<Text> = [
  "ations", "ation", "ating", "ated", "ates", "ions", "ate", "ies", "ing", "ion", "al", "ed", "es",
  "ic", "um", "us", "a", "e", "i", "s", "y",
]

// A rough guess at an English word's stem. It's only compared, so it needn't be a real word.
fn stem(key: Str) -> Str {
  for ending in stem_endings {
    if key.strip_suffix(ending) is some(root) and root.size >= 4 { return root }
  }

  key
}

// "rainfall" and "groundwater" are compounds of "rain" and "water", but "drain" isn't one.
fn is_compound_of(key: Str, part: Str) -> Bool {
  key.size >= part.size + 3
    and ((part.size >= 3 and key.starts_with(part)) or (part.size >= 4 and key.ends_with(part)))
}

// Says whether `seen` is `wanted`, its plural, a word with its stem or a compound that has it.
pub fn is_form_or_compound(seen: Str, wanted: Str) -> Bool {
  // Forms of one word begin alike, and testing that first makes the search far quicker.
  is_form = seen.get(0) == wanted.get(0)
    and (words.is_same_word(seen, wanted) or stem(seen) == stem(wanted))
  is_form or is_compound_of(seen, wanted)
}

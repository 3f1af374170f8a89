// Finds clues: words that stay visible near a blank, and give its answer away. The prefixes and
// endings here decide only what counts as visible, and never make blanks clash.
import unicode
import ./passage { Blank, Passage }
import ./quotes { Pair }
import ./stems
import ./words { Word }

// These are too short to make a compound, and leave the word that they're added to easy to read.
const short_prefixes: List<Text> = ["a", "de", "im", "in", "re", "un"]
const short_endings: List<Text> = ["ed", "en", "er", "ing", "ly", "y"]

// As in "cooler", "icy", "foggy", "CDs", or a word with a footnote's number.
fn adds_ending(seen: Str, wanted: Str) -> Bool {
  if wanted.size < 3 { return wanted.size == 2 and seen.strip_prefix(wanted) == "s" }
  if not seen.starts_with(wanted.trim_suffix("e")) { return false }
  last = wanted.last_bytes(1)
  has_footnote = seen.trim_chars(ascii_set("0123456789")) == wanted
  has_footnote or short_endings.any(ending => {
    seen.strip_suffix(ending) is some(root)
      and (root == wanted or wanted.strip_suffix("e") == root or root.strip_prefix(wanted) == last)
  })
}

// Unlike a stem's, each of these is tried, since "frictional" loses one where "friction" doesn't.
const family_endings: List<Text> = [
  "", "e", "es", "s", "ed", "ing", "er", "ers", "or", "ors", "al", "ic", "ity", "ism",
]

// As "decomposes" does with "decomposer", and "ionic" with "ion".
fn shares_root(seen: Str, wanted: Str) -> Bool {
  // A root has three letters or more, and testing those first makes the search far quicker.
  if not seen.starts_with(wanted.first_bytes(3)) { return false }
  family_endings.any(ending => {
    root = wanted.strip_suffix(ending) else return false
    min_letters = if root == wanted { 3 } else { 4 }
    seen.strip_prefix(root) is some(rest)
      and family_endings.has(rest)
      and root.char_list().count(c => unicode.is_letter(c)) >= min_letters
  })
}

// Says whether a reader could guess `wanted` from `seen`.
fn is_related(seen: Str, wanted: Str) -> Bool {
  stems.is_form_or_compound(seen, wanted)
    or shares_root(seen, wanted)
    or adds_ending(seen, wanted)
    or (wanted.size >= 4 and short_prefixes.any(prefix => {
      seen.strip_prefix(prefix) is some(root) and stems.is_form_or_compound(root, wanted)
    }))
}

// Returns how many of the first words spell `letters`, as "ground water" does "groundwater".
fn count_spelling(seen: [Text], letters: Str) -> Size? {
  if seen[0].get(0) != letters.get(0) { return none }
  var spelled = ""
  for at, key in seen {
    if key == "-" and not letters.starts_with(spelled + key) { continue }
    spelled.add(key)
    if words.is_same_word(spelled, letters) { return at + 1 }
    if not letters.starts_with(spelled) { return none }
  }

  none
}

spec fn spells_at(seen: [Text], answer: [Text], start: Int) -> Bool {
  0 <= start <= seen.size - answer.size
    and every i in 0..answer.size { seen[start + i] == answer[i] }
}

// Returns the start and the end of each run of words from which `answer` can be read.
fn sightings(seen: [Text], answer: [Text]) -> List<(Size, Size)> {
  // Words that spell the answer exactly are always noticed.
  claim every start in 0..seen.size {
    if spells_at(seen, answer, start) {
      any run in result { run.0 == start and run.1 == start + answer.size }
    }
  }

  size = answer.size
  letters = answer.join("")
  var runs = List<(Size, Size)>()
  for start in 0..seen.size {
    rest = seen[start..]
    is_match = size <= rest.size and every i in 0..size { is_related(rest[i], answer[i]) }

    // All of "groundwat er" is reported, though its first part has the answer's root.
    is_exact = is_match and rest[..size] == answer
    if not is_exact and count_spelling(rest, letters) is some(count) {
      runs.push((start, start + count))
    } else if is_match {
      runs.push((start, start + size))
    }
  }

  runs
}

// Returns the runs that quotes interrupt, from which `answer` can be read without them.
fn quoted_sightings(written: [Word], pairs: [Pair], answer: [Text]) -> List<(Size, Size)> {
  if pairs.is_empty() { return [] }
  kept =
    List.filled_by(written.size, at => Size(at)).filter(at => not words.is_quote(written[at].key))
  sightings(kept.map(at => written[at].key), answer.filter(key => not words.is_quote(key)))
    .map(((start, end)) => (kept[start], Size(kept[end - 1] + 1)))
    .filter(((start, end)) => pairs.any(pair => pair.interrupts(start, end)))
}

// The words `start..end` of a paragraph, which give a blank's answer away.
pub data Clue { paragraph: Size, start: Size, end: Size }

// Headings are always nearby, because they stand out on the page.
fn nearby_paragraphs(source: Passage, own: Size) -> List<Size> {
  all = source.paragraphs
  previous = all[..own].find_last_where(paragraph => not paragraph.is_heading)
  next = all[own + 1..].find_where(paragraph => not paragraph.is_heading).map(at => own + 1 + at)
  var nearby: List<Size> = [own]
  for index, paragraph in all {
    if paragraph.is_heading or index == previous or index == next { nearby.push(index) }
  }

  nearby
}

// Returns the clues that the blank itself doesn't hide, beginning with those in its own paragraph.
pub fn find(source: Passage, blank: Blank) -> List<Clue> {
  var found = List<Clue>()
  for paragraph in nearby_paragraphs(source, blank.paragraph) {
    written = source.paragraphs[paragraph].words
    seen = written.map(word => word.key)
    pairs = quotes.pairs(written)
    for answer in blank.choices.accepted() {
      var runs = sightings(seen, answer.keys) + quoted_sightings(written, pairs, answer.keys)
      runs.sort()
      runs.dedup()
      for (start, end) in runs {
        if paragraph != blank.paragraph or not blank.hides_any(start, end) {
          found.push(Clue { paragraph, start, end })
        }
      }
    }
  }

  found
}

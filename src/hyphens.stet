// A hyphen at the end of a line may split a word, as in "evapo-" and "ration", or may belong to it,
// as in "short-" and "and long-term". Only the teacher knows which, so it's refused if it matters.
import ./lines { Line, Problem }
import ./words { Term, Word }

// A line that ends in a letter and a hyphen, in a text whose lines each end in a space.
pub data Break {
  line: Int,
  hyphen: Size,           // Where the hyphen is in the text.
  next_line: Size,        // Where the next line begins.
  is_soft: Bool = false,  // A soft hyphen isn't in the text, so `hyphen` is where it was.
}

// `text` is what has been read so far, up to the end of `typed`, whose number is `line`.
pub fn break_at_end(text: Str, typed: Line, line: Int) -> Break? {
  longest_ending = 9  // The bytes of two characters and a space.
  ending = text.last_bytes(longest_ending).char_list()
  if typed.ends_in_soft_hyphen and ending.last_items(2) is [last, ' '] and words.is_letter(last) {
    return Break { line, hyphen: text.size - 1, next_line: text.size, is_soft: true }
  }

  // A hyphen that's followed by a `]` is part of the term, as in "[Cl-]".
  if typed.text.ends_with("]") { return none }
  [letter, hyphen, ' '] = ending.last_items(3) else return none
  if not (words.is_letter(letter) and words.is_hyphen(hyphen)) { return none }
  Break { line, hyphen: text.size - hyphen.utf8_size() - 1, next_line: text.size }
}

fn Break.problem(self, split: [Word]) -> Problem {
  kind = if @is_soft { "invisible soft hyphen" } else { "hyphen" }
  Problem {
    line: @line,
    message: "the {kind} that ends this line splits \"{words.join(split)}\". Put it on one line",
  }
}

// Refuses a break in the middle of a mark's term or one of its choices.
pub fn check_part(text: Str, breaks: [Break]) {
  for one in breaks {
    if not text[one.next_line..].is_blank() { fail one.problem(words.split(text)) }
  }
}

// Returns an appearance of one of `terms` that begins in `left` and ends in `right`.
fn appearance_across(left: Str, right: Str, terms: [Term]) -> List<Word>? {
  joined = words.split(left + right)
  begun = joined.count(word => word.offset < left.size)
  ended = joined.count(word => word.offset + word.text.size <= left.size)
  for term in terms {
    for start in ended - term.size() + 1..begun {
      if words.appears_at(joined, term, start) { return joined[start..start + term.size()] }
    }
  }

  none
}

// Returns the text with a plain hyphen at each break, and where the breaks are in that text. A soft
// hyphen then stands between the words around it, just as any other does.
fn with_plain_hyphens(text: Str, breaks: [Break]) -> (Text, List<Break>) {
  var plain = "", moved = List<Break>(), copied = 0
  for one in breaks {
    plain.add("{text[copied..one.hyphen]}- ")
    moved.push(Break { ..one, hyphen: plain.size - 2, next_line: plain.size })
    copied = one.next_line
  }

  (plain + text[copied..], moved)
}

// Refuses a break if joining its two lines, with the hyphen or without it, would make an appearance
// of one of `terms` across it.
pub fn check_paragraph(paragraph: Str, breaks: [Break], terms: [Term]) {
  longest = terms.map(term => term.size()).max() else return
  (text, plain_breaks) = with_plain_hyphens(paragraph, breaks)
  written = words.split(text)

  // Only the words near a break are split again: the hyphen, a term, and two more that tell whether
  // it begins with the end of a contraction.
  reach = longest + 3
  for one in plain_breaks {
    next = written.partition_point(word => word.offset < one.next_line)
    left = text[written[max(next - reach, 0)].offset..one.hyphen]
    right = text[one.next_line..(written.get(next + reach)?.offset else text.size)]
    found = appearance_across(left, right, terms) else appearance_across("{left}-", right, terms)
    if found is some(split) { fail one.problem(split) }
  }
}

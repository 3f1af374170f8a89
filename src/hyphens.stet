// A hyphen at the end of a line may split a word, as in "evapo-" and "ration", or may belong to it,
// as in "short-" and "and long-term". Only the teacher knows which, so it's refused if it matters.
import ./lines { Problem }
import ./words { Term, Word }

// A line that ends in a letter and a hyphen, in a text whose lines each end in a space.
pub data Break {
  line: Int,
  hyphen: Size,     // Where the hyphen is in the text.
  next_line: Size,  // Where the next line begins.
}

// `text` is what has been read so far, up to the end of `line`.
pub fn break_at_end(text: Str, line: Int) -> Break? {
  longest_ending = 9  // The bytes of two characters and a space.
  [letter, hyphen, ' '] = text.last_bytes(longest_ending).char_list().last_items(3) else return none
  if not (words.is_letter(letter) and words.is_hyphen(hyphen)) { return none }
  Break { line, hyphen: text.size - hyphen.utf8_size() - 1, next_line: text.size }
}

fn Break.problem(self, split: [Word]) -> Problem {
  Problem {
    line: @line,
    message: "the hyphen that ends this line splits \"{words.join(split)}\". Put it on one line",
  }
}

// Refuses a break in the middle of a mark's term or one of its choices.
pub fn check_part(text: Str, breaks: [Break]) {
  for one in breaks {
    if not text[one.next_line..].is_blank() { fail one.problem(words.split(text)) }
  }
}

// Returns an appearance of one of `terms` that begins in `left` and ends in `right`.
fn appearance_across(left: Str, right: Str, terms: [Term]) -> List<Word>? {
  joined = words.split(left + right)
  begun = joined.count(word => word.offset < left.size)
  ended = joined.count(word => word.offset + word.text.size <= left.size)
  for term in terms {
    for start in ended - term.size() + 1..begun {
      if words.appears_at(joined, term, start) { return joined[start..start + term.size()] }
    }
  }

  none
}

// Refuses a break if joining its two lines, with the hyphen or without it, would make an appearance
// of one of `terms` across it. `written` has the words of `text`.
pub fn check_paragraph(text: Str, written: [Word], breaks: [Break], terms: [Term]) {
  longest = terms.map(term => term.size()).max() else return

  // Only the words near a break are split again: the hyphen, a term, and two more that tell whether
  // it begins with the end of a contraction.
  reach = longest + 3
  for one in breaks {
    next = written.partition_point(word => word.offset < one.next_line)
    left = text[written[max(next - reach, 0)].offset..one.hyphen]
    right = text[one.next_line..(written.get(next + reach)?.offset else text.size)]
    found = appearance_across(left, right, terms) else appearance_across("{left}-", right, terms)
    if found is some(split) { fail one.problem(split) }
  }
}

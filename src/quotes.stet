// Quotes around a whole term aren't part of it, but any others would count among its words. This
// tells those from apostrophes, and from the signs for feet and inches.
import ./choices { Phrase }
import ./lines { Problem }
import ./markup { Mark }
import ./words { Word }

// The words at which a quotation opens and closes. After an "s" or a digit, what seems to close one
// may be an apostrophe or a unit, as in 'plants' roots', so the next that could makes a pair too.
pub type Pair { open: Size, close: Size, is_sure: Bool }

pub fn Pair.interrupts(self, start: Int, end: Int) -> Bool {
  start < @open < end or start < @close < end
}

// A quote belongs to the side that it's held to more firmly.
table Touch | hold: Int {
  space     | 0
  symbol    | 1
  word      | 2
}

// Says what touches the word at `at` on one side. `step` is -1 for the left, and 1 for the right.
fn touch(written: [Word], at: Size, step: Int) -> Touch {
  neighbor = written.get(at + step) else return :space
  if not written[max(at, at + step)].before.is_empty() { return :space }
  if neighbor.is_symbol() { :symbol } else { :word }
}

// As in "the '90s".
fn is_decade(key: Str) -> Bool { key.size == 3 and key[0].is_digit() and key.ends_with("0s") }

// A number can have a unit after it, and a plural can have an apostrophe.
fn could_have_sign(key: Str, is_single: Bool) -> Bool {
  key.bytes.last() is some(last) and (last.is_digit() or (is_single and last == 's'))
}

fn pairs_of(kind: Str, written: [Word]) -> List<Pair> {
  is_single = kind == "'"
  var found = List<Pair>()
  var opened: Size? = none
  for at, word in written {
    if word.key != kind { continue }
    (left, right) = (touch(written, at, -1), touch(written, at, 1))
    if is_single and right == :word and (left == :word or is_decade(written[at + 1].key)) {
      continue
    }

    if opened is some(open) and left.hold >= right.hold {
      is_sure = left != :word or not could_have_sign(written[at - 1].key, is_single)
      found.push(Pair { open, close: at, is_sure })
      if is_sure { opened = none }
    } else if left != :word and left.hold <= right.hold and word.text != "’" {
      opened = at
    }
  }

  found
}

// Those that open at the same word come together.
pub fn pairs(written: [Word]) -> List<Pair> { pairs_of("\"", written) + pairs_of("'", written) }

// Says whether either quote is in the middle of the phrase that has the words `start..end`.
fn Pair.splits(self, written: [Word], start: Int, end: Int) -> Bool {
  // As in "rock 'n' roll".
  is_and = start < @open
    and @close < end - 1
    and written[@open..@close] is [quote, letter]
    and (quote.key, letter.text) == ("'", "n")
  not is_and and [@open, @close].any(at => {
    start < at < end
      and Phrase.of_words(written[start..at]) is not none
      and Phrase.of_words(written[at + 1..end]) is not none
  })
}

fn problem(written: [Word], line: Int) -> Problem {
  Problem {
    line,
    message: "there are quotes around only some of the words in: {words.join(written)}",
  }
}

// Refuses a term or a choice that has quotes around only some of its words, however they're paired.
pub fn check_part(text: Str, line: Int) {
  written = words.split(text)
  for readings in pairs(written).chunks_by(pair => pair.open) {
    if readings.all(pair => pair.splits(written, 0, written.size)) { fail problem(written, line) }
  }
}

// Refuses a term that's split by a quotation which begins or ends outside its mark.
pub fn check_paragraph(text: Str, marks: [Mark]) {
  suspects = marks.filter(mark => mark.term.keys.any(key => words.is_quote(key)))
  if suspects.is_empty() { return }
  written = words.split(text)
  sure = pairs(written).filter(pair => pair.is_sure)
  for mark in suspects {
    start = written.partition_point(word => word.offset < mark.start)
    end = written.partition_point(word => word.offset < mark.end)
    if sure.any(pair => pair.splits(written, start, end)) {
      fail problem(written[start..end], mark.line)
    }
  }
}

// Says which sheets ask for each term, and what may keep a term off them.
import ./batch { Batch }
import ./clues
import ./pages
import ./passage { Passage }

// Returns the numbers of the sheets that have a blank for the term, counting from 1.
fn sheets_asking_for(term: [Text], sheets: [List<Size>], source: Passage) -> List<Int> {
  claim every number: Int {
    result.has(number)
      == (1 <= number <= sheets.size and passage.asks_for(sheets[number - 1], term, source.blanks))
  }

  var numbers = List<Int>()
  for at, chosen in sheets {
    if chosen.any(index => source.blanks[index].term.keys == term) { numbers.push(at + 1) }
  }

  numbers
}

fn sheet_list(numbers: [Int]) -> Text {
  match numbers {
    [] => "no sheet"
    [only] => "sheet {only}"
    else => "sheets {numbers.map(number => "{number}").join(", ")}"
  }
}

// `own` are the term's blanks. Returns what's visible near the first, if each has a giveaway.
fn unavoidable_clues(source: Passage, own: [Size]) -> Text? {
  first = clues.find(source, source.blanks[own[0]])
  if first.is_empty()
      or own[1..].any(index => clues.find(source, source.blanks[index]).is_empty()) {
    return none
  }

  pages.clue_list(source, first)
}

// `sheets` has the blanks of each sheet that `made_by` has made.
pub fn report(source: Passage, made_by: Batch, sheets: [List<Size>]) -> Text {
  blanks_by_term = source.in_order_of_marks().group_by(index => source.blanks[index].term.keys)
  var text = ""
  for term, own in blanks_by_term {
    if source.stars.any(star => star.term == term) { text.add("*") }
    text.add("{source.spelling(own[0])}: {sheet_list(sheets_asking_for(term, sheets, source))}\n")

    clashing = made_by.clashing_with(own)
    rivals = blanks_by_term.filter_map((other, theirs) => {
      has_clash = theirs.any(index => clashing.has(index)) and other != term
      if has_clash { copy source.spelling(theirs[0]) } else { none }
    })

    if not rivals.is_empty() { text.add("  Clashes with: {rivals.join("; ")}\n") }
    if unavoidable_clues(source, own) is some(seen) { text.add("  Visible nearby: {seen}\n") }
  }

  text
}

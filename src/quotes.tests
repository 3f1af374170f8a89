import ./choices { Choices }
import ./helpers { answers }
import ./passage { Passage }

// Returns how many gaps the first blank has, and its choices.
fn outcome(text: Str) -> (Size, Choices) {
  blank = Passage.read(text).blanks[0]
  (blank.starts.size, blank.choices)
}

test "quotes in any part of a mark are refused, unless they're around all of it" {
  plain = helpers.each_term()
  (quoted, is_whole) = helpers.each_quoting(plain)
  term = plain.join(" ")
  (before, after) =
    each(("", ""), ("*", " | fog"), ("fog | ", ""), ("fog | !", ""), ("{term} | =", ""))
  text = "It's \"so\".\nSee [\n{before}{quoted.join(" ")}{after}] or {term}."
  if is_whole {
    expect outcome(text) == outcome(text.replace(quoted.join(" "), term))
  } else {
    expect Passage.read(text) fails Problem { line: 2, .. }
  }
}

test "quotes that split a term are refused, though they begin or end outside its brackets" {
  (open, close) = each(("\"", "\""), ("'", "'"), ("“", "”"), ("‘", "’"))
  written = each(
    "<[greenhouse> effect]",
    "<the [greenhouse> effect]",
    "[greenhouse <effect]>",
    "[greenhouse <effect] grows.>",
  )

  text = "See\n{written.replace("<", open).replace(">", close)}"
  expect Passage.read(text) fails Problem { line: 2, .. }
  expect answers("See {open}the [greenhouse effect]{close}") == ["greenhouse effect"]
}

test "apostrophes, feet and inches aren't quotes, whatever is around them" {
  term = each(
    "plants' roots",
    "plants’ and animals’ cells",
    "Earth's moon's orbit",
    "3' to 5' strand",
    "the '90s boom",
    "the ’90s kids’ toys",
    "rock 'n' roll",
    "12\" ruler",
    "5\"x7\" card",
    "5' 10\" tall",
  )

  (before, after) = each(
    ("", ""),
    ("'", "'"),
    ("\"", "\""),
    ("“the ", " here”"),
    ("'gas' in ", " of plants' cells"),
    ("the '80s ", " or 'ice'"),
  )

  expect answers("See {before}[{term}]{after}.") == [term]
}

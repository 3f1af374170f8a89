import ./helpers

// Returns the clues to the passage's first blank.
fn clues_in(text: Str) -> List<Text> {
  source = Passage.read(text)
  find(source, source.blanks[0]).map(clue => {
    words.join(source.paragraphs[clue.paragraph].words[clue.start..clue.end])
  })
}

test "related words and other accepted answers are clues" {
  expect clues_in("[Evaporation]: water evaporates.") == ["evaporates"]
  expect clues_in("[condensation] as it condenses") == ["condenses"]
  expect clues_in("a [nucleus], two nuclei") == ["nuclei"]
  expect clues_in("[precipitation | rain] is rainfall, or rain") == ["rainfall", "rain"]
  expect clues_in("[water] in groundwater") == ["groundwater"]
}

test "a named form is a clue only where it isn't hidden" {
  expect clues_in("A [leaf | =leaves] or leaves.\n\nLeaves fall.") == ["Leaves"]
}

test "an answer that can be read in plain sight is a clue" {
  expect clues_in("[fog] on a foggy day") == ["foggy"]
  expect clues_in("[groundwater] is ground water") == ["ground water"]
  expect clues_in("[water vapor]\n\nOr water-\nvapor") == ["water- vapor"]
  expect clues_in("[evaporation], see evaporation¹") == ["evaporation¹"]
}

test "wherever an answer is broken or joined, it's hidden or else it's a clue" {
  answer = each("runoff", "groundwater", "water vapor", "body of water")
  letters = answer.replace(" ", "")
  at = each(1..letters.size)
  written = "{letters[..at]}{each("", " ", "-", "- ", " - ")}{letters[at..]}{each("", "s")}"
  text = "[{answer}] or {written}."
  is_hidden = Passage.read(text).blanks[0].starts.size == 2
  expect clues_in(text) == if is_hidden { [] } else { [written] }

  // A split at the end of a line is refused only in a paragraph where the term is marked.
  expect clues_in("[{answer}]\n\n{written.replace("- ", "-\n")}") == [written]
}

test "wherever quotes are put in an answer, it's hidden or else it's a clue" {
  plain = helpers.each_term()
  (quoted, is_whole) = helpers.each_quoting(plain)
  text = "[{plain.join(" ")}] or {quoted.join(" ")}, as in Mars' air."
  expect Passage.read(text).blanks[0].starts.size == if is_whole { 2 } else { 1 }
  expect clues_in(text).size == if is_whole { 0 } else { 1 }
  expect clues_in(text.replace(" or ", "\n\n")).size == 1
}

test "quotes don't hide another answer or a related word, but an apostrophe isn't a quote" {
  expect clues_in(`[aquifer | groundwater] is "ground" water`) == [`ground" water`]
  expect clues_in("[water vapor] or 'watery' vapors") == ["watery' vapors"]
  expect clues_in("[plant roots] or plants' roots").is_empty()
}

test "a word that's made from an answer is a clue, however short the addition" {
  (answer, forms) = each(
    ("sun", "sunny sunless sunning"),
    ("ice", "icy iced icing"),
    ("cool", "cooler coolly uncooled"),
    ("freeze", "freezer refreeze"),
    ("wood", "wooden"),
    ("cycle", "recycle recycled"),
    ("biotic", "abiotic"),
    ("organic", "inorganic"),
    ("permeable", "impermeable"),
    ("compose", "decomposed"),
  )

  written = "{forms} {answer}{each("¹", "²³")}"
  expect clues_in("[{answer}] or {written}").join(" ") == written
  expect clues_in("a [CD] or two CDs") == ["CDs"]
}

fn each_ending() -> Text {
  each("", "e", "es", "s", "ed", "ing", "er", "ers", "or", "ors", "al", "ic", "ity", "ism")
}

test "any two words with a root of four letters or more give each other away" {
  root = each("dens", "conduct", "friction", "névé")
  (answer, seen) = (root + each_ending(), root + each_ending())
  expect clues_in("[{answer}]\n\n{seen}") == [seen]
  expect clues_in("[x | heat {answer}] or Heat {seen}") == ["Heat {seen}"]
}

test "a root of three letters counts only if it's the answer's whole word" {
  root = each("ion", "été")
  seen = root + each_ending()
  expect clues_in("[{root}]\n\n{seen}") == [seen]
  expect clues_in("[{root}{each("ism", "ors", "or")}] or {root}{each("", "er", "ity")}").is_empty()
  expect clues_in(each("[He] heal", "[pH] phial", "[CO2] CO2e", "[planet] plant")).is_empty()
}

test "what the blank hides isn't a clue, and nor is a chance likeness" {
  expect clues_in("[water vapor | vapor] and more water vapor").is_empty()
  expect clues_in("[rain] on a train, [ice] in service").is_empty()
  expect clues_in(each("[sea] seal", "[star] start", "[He] her", "[100] 1000")).is_empty()
}

test "the paragraph on either side and every heading are nearby" {
  text = "# ICE\nice\n\nIce\n## Cold\n[ice]\n\nices\n\niCe\n## icE\n"
  expect clues_in(text) == ["ICE", "Ice", "ices", "icE"]
}

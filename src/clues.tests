// Returns the clues to the passage's first blank.
fn clues_in(text: Str) -> List<Text> {
  source = Passage.read(text)
  find(source, source.blanks[0]).map(clue => {
    words.join(source.paragraphs[clue.paragraph].words[clue.start..clue.end])
  })
}

fn has_clash(text: Str) -> Bool {
  blanks = Passage.read(text).blanks
  expect clash(blanks[0], blanks[1]) == clash(blanks[1], blanks[0])
  clash(blanks[0], blanks[1])
}

test "related words and other accepted answers are clues" {
  expect clues_in("[Evaporation]: water evaporates.") == ["evaporates"]
  expect clues_in("[condensation] as it condenses") == ["condenses"]
  expect clues_in("a [nucleus], two nuclei") == ["nuclei"]
  expect clues_in("[precipitation | rain] is rainfall, or rain") == ["rainfall", "rain"]
  expect clues_in("[water] in groundwater") == ["groundwater"]
}

test "an answer that can be read in plain sight is a clue" {
  expect clues_in("[fog] on a foggy day") == ["foggy"]
  expect clues_in("[groundwater] is ground water") == ["ground water"]
  expect clues_in("[water vapor], or water-\nvapor") == ["water- vapor"]
  expect clues_in("[evaporation], see evaporation¹") == ["evaporation¹"]
}

test "what the blank hides isn't a clue, and nor is a chance likeness" {
  expect clues_in("[water vapor | vapor] and more water vapor").is_empty()
  expect clues_in("[rain] on a train, [ice] in service").is_empty()
}

test "the paragraph on either side and every heading are nearby" {
  text = "# ICE\nice\n\nIce\n## Cold\n[ice]\n\nices\n\niCe\n## icE\n"
  expect clues_in(text) == ["ICE", "Ice", "ices", "icE"]
}

test "blanks clash if they overlap, share an answer or suggest each other" {
  expect has_clash(
    each(
      "[ground water] table, or [water table]",
      "[rain]\n\n[rain]",
      "[cloud]\n\n[clouds]",
      "[water]\n\n[water vapor]",
      "[evaporation]\n\n[evaporates]",
      "[precipitation | rain]\n\n[rain]",
      "[vapor | gas]\n\n[steam | gas]",
    )
  )
}

test "other blanks don't" {
  expect not has_clash(each("[water cycle] [water vapor]", "[rain | !snow] [snow | !rain]"))
}

import ./passage { Passage }

fn has_clash(text: Str) -> Bool {
  blanks = Passage.read(text).blanks
  expect clash(blanks[0], blanks[1]) == clash(blanks[1], blanks[0])
  clash(blanks[0], blanks[1])
}

test "blanks clash if they overlap, share an answer or suggest each other" {
  expect has_clash(
    each(
      "[ground water] table, or [water table]",
      "[rain]\n\n[rain]",
      "[cloud]\n\n[clouds]",
      "[leaf | =leaves]\n\n[leaves]",
      "[oak leaf | =oak leaves] or oak [leaves fall]",
      "[water]\n\n[water vapor]",
      "[evaporation]\n\n[evaporates]",
      "[precipitation | rain]\n\n[rain]",
      "[vapor | gas]\n\n[steam | gas]",
    )
  )
}

test "blanks don't clash for a prefix, one shared word or a wrong choice" {
  expect not has_clash("[biotic] [abiotic]")
  expect not has_clash(each("[water cycle] [water vapor]", "[rain | !snow] [snow | !rain]"))
}

test "words that only share a root aren't hidden, and their blanks don't clash" {
  (a, b) = each(("decomposer", "decomposes"), ("density", "dense"), ("ion", "ionic"))
  expect Passage.read("[{a}] {b}").blanks[0].starts == [0]
  expect not has_clash("[{a}] [{b}]")
}

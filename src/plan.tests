// Returns the answers on each sheet.
fn planned(text: Str, sheets: Size, count: Size, seed: Int) -> List<List<Text>> {
  source = Passage.read(text)
  var planner = Planner(source, random.new(seed))
  List.filled_by(sheets, _ => {
    planner.next_sheet(count).map(index => source.blanks[index].choices.answer.text)
  })
}

const six_terms = "[ice]. [fog]. [dew]. [snow]. [hail]. [mist]."

test "sheets differ, and between them use every term" (seed: Int) {
  sheets = planned(six_terms, 6, 3, seed)
  expect Set.of(sheets).size == 6
  expect Set.of(sheets.flat_map(sheet => sheet)).size == 6
}

test "a seed repeats its sheets, and asking for more keeps the first ones" (seed: Int) {
  expect planned(six_terms, 2, 3, seed) == planned(six_terms, 5, 3, seed)[..2]
}

test "seeds give different sheets" {
  expect Set.of(List.filled_by(30, seed => planned(six_terms, 1, 3, seed))).size > 3
}

test "blanks are spread through the passage" (seed: Int) {
  filler = "and so on ".repeat(30)
  text = "[ice]. [fog]. [dew]. {filler} [snow]. [hail]. [mist]."
  for sheet in planned(text, 3, 2, seed) {
    expect sheet[0] is "ice" | "fog" | "dew" and sheet[1] is "snow" | "hail" | "mist"
  }
}

test "blanks share a sentence only if they have to" (seed: Int) {
  expect planned("It has [ice], [fog] and [dew]. [Snow].", 3, 2, seed).all(it => it.has("snow"))
}

test "a blank whose answer is visible comes last" (seed: Int) {
  text = "[Evaporation]: it evaporates. [Snow]. [Ice].\n\nMore snow."
  expect planned(text, 3, 1, seed) == [["ice"], ["snow"], ["evaporation"]]
}

test "a full sheet is found though the most tempting blank rules it out" (seed: Int) {
  text = "[water]\n\nx\n\n[water vapor]. [water cycle]. [water table].\n\nwater vapor, water cycle"
  expect Planner(Passage.read(text), random.new(seed)).capacity() == 3
  expect planned(text, 1, 3, seed) == [["water vapor", "water cycle", "water table"]]
}

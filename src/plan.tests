// Returns the blanks on each sheet.
fn planned(text: Str, sheets: Size, count: Size, seed: Int) -> List<List<Blank>> {
  source = Passage.read(text)
  var planner = Planner(source, random.new(seed))
  List.filled_by(sheets, _ => planner.next_sheet(count).map(index => source.blanks[index]))
}

fn planned_terms(text: Str, sheets: Size, count: Size, seed: Int) -> List<List<Text>> {
  planned(text, sheets, count, seed).map(sheet => sheet.map(blank => blank.choices.answer.text))
}

fn planned_paragraphs(text: Str, sheets: Size, count: Size, seed: Int) -> List<List<Size>> {
  planned(text, sheets, count, seed).map(sheet => sheet.map(blank => blank.paragraph))
}

const six_terms = "[ice]. [fog]. [dew]. [snow]. [hail]. [mist]."

// Each item is a paragraph, in which that term is marked.
type Weather = ice | fog | dew | snow | hail | mist
type Marked = List<Weather> where 1 <= it.size <= 12

// Paragraphs with no mark keep the terms from giving themselves away.
fn apart(marked: [Weather]) -> Text { marked.map(term => "[{term.name}].").join("\n\nx\n\n") }

// Seeds

test "a seed repeats its sheets, and asking for more keeps the first ones" (seed: Int) {
  expect planned_terms(six_terms, 2, 3, seed) == planned_terms(six_terms, 5, 3, seed)[..2]
}

test "seeds give different sheets" {
  expect Set.of(List.filled_by(30, seed => planned_terms(six_terms, 1, 3, seed))).size > 3
}

// A teacher who has lost a key makes it again from the seed.
test "each seed keeps its first sheet" {
  text = apart([:ice, :fog, :ice, :dew, :snow, :fog, :ice, :hail])
  firsts = List.filled_by(6, seed => planned_paragraphs(text, 1, 1 + seed % 3, seed)[0])
  expect firsts == [[2], [2, 14], [2, 8, 14], [2], [0, 10], [2, 8, 14]]
}

// Which blanks go together

test "blanks are spread through the passage" (seed: Int) {
  filler = "and so on ".repeat(30)
  text = "[ice]. [fog]. [dew]. {filler} [snow]. [hail]. [mist]."
  for sheet in planned_terms(text, 3, 2, seed) {
    expect sheet[0] is "ice" | "fog" | "dew" and sheet[1] is "snow" | "hail" | "mist"
  }
}

test "blanks share a sentence only if they have to" (seed: Int) {
  expect planned_terms("It has [ice], [fog] and [dew]. [Snow].", 3, 2, seed)
    .all(it => it.has("snow"))
}

test "a blank whose answer is visible comes last" (seed: Int) {
  text = "[Evaporation]: it evaporates. [Snow]. [Ice].\n\nMore snow."
  expect planned_terms(text, 3, 1, seed) == [["ice"], ["snow"], ["evaporation"]]
}

test "a full sheet is found though the most tempting blank rules it out" (seed: Int) {
  text = "[water]\n\nx\n\n[water vapor]. [water cycle]. [water table].\n\nwater vapor, water cycle"
  expect Planner(Passage.read(text), random.new(seed)).capacity() == 3
  expect planned_terms(text, 1, 3, seed) == [["water vapor", "water cycle", "water table"]]
}

// Turns

test "sheets differ, and between them use every term" (seed: Int) {
  sheets = planned_terms(six_terms, 6, 3, seed)
  expect Set.of(sheets).size == 6
  expect Set.of(sheets.flat_map(sheet => sheet)).size == 6
}

// With several blanks, spreading them out can outweigh one turn, but never two.
test "no term gets ahead while another waits for its first turn" (marked: Marked, seed: Int) {
  terms = Set.of(marked).keys()
  count = each(1..=terms.size)
  var asked = List<Text>()
  for sheet in planned_terms(apart(marked), terms.size, count, seed) {
    asked += sheet
    if terms.all(term => asked.has(term.name)) { return }
    expect sheet.all(term => asked.count(one => one == term) <= if count == 1 { 1 } else { 2 })
  }

  panic("some term never had a turn")
}

test "a term's paragraphs take turns" (marked: Marked, seed: Int) {
  var uses = List.filled(marked.size, 0)
  for sheet in planned_paragraphs(apart(marked), 20, 1, seed) {
    at = sheet[0] / 2
    expect every other, term in marked { term != marked[at] or uses[other] >= uses[at] }
    uses[at] += 1
  }
}

test "a paragraph that's seldom used doesn't cost its term any turns" (seed: Int) {
  spoiled = "[ice] is icy.\n\nx\n\n{apart([:ice, :fog, :dew])}"
  sheets = planned_terms(spoiled, 30, 1, seed)
  expect sheets.count(sheet => sheet == ["ice"]) == 10

  starred = "[*sun] melts [ice]. {"and so on ".repeat(30)}\n\nx\n\n{apart([:ice, :fog, :dew])}"
  expect planned_terms(starred, 30, 2, seed).count(sheet => sheet.has("ice")) == 10
}

// Stars

test "a starred term is on every sheet, and the others take turns around it" (seed: Int) {
  sheets = planned_terms("[*Evaporation]: it evaporates. {six_terms}", 3, 3, seed)
  expect sheets.all(sheet => sheet[0] == "evaporation")
  expect Set.of(sheets).size == 3
  expect Set.of(planned_terms("[*sun]. {six_terms}", 6, 2, seed).map(sheet => sheet[1])).size == 6
}

test "a starred term isn't given away just to make the sheets differ" (seed: Int) {
  (first, last) = each(("*", ""), ("", "*"))
  text = "A [{first}cloud].\n\nEach cloud.\n\nThe [sun].\n\nOne [{last}cloud]."
  expect planned_paragraphs(text, 3, 1, seed) == [[3], [3], [3]]
  expect planned_paragraphs(text, 3, 2, seed) == [[2, 3], [2, 3], [2, 3]]
}

test "a starred term is given away if that's the only way to find room" (seed: Int) {
  text = "[*dew point] source, [point source]\n\nx\n\n[dew point]\n\ndew point"
  expect planned_paragraphs(text, 2, 1, seed) == [[0], [0]]
  expect planned_paragraphs(text, 2, 2, seed) == [[0, 2], [0, 2]]
}

test "a starred term's paragraphs take turns" (seed: Int) {
  text = "[*fog]\n\nx\n\n[fog]\n\n[*ice]\n\n[fog]"
  expect Set.of(planned_paragraphs(text, 3, 2, seed)).size == 3
}

test "blanks keep away from a starred one" (seed: Int) {
  filler = "and so on ".repeat(30)
  for sheet in planned_terms("[ice]. [*fog]. [dew]. {filler} [snow]. [hail]. [mist].", 3, 2, seed) {
    expect sheet[0] == "fog" and sheet[1] is "snow" | "hail" | "mist"
  }

  expect planned_paragraphs("[*fog] and [*ice].\n\nx\n\n[fog].", 1, 2, seed) == [[0, 2]]
}

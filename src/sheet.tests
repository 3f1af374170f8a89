// Shows each hidden word as the index of its blank.
fn outline(text: Str, chosen: [Size]) -> List<Text> {
  Sheet(Passage.read(text), chosen).pieces.map(pieces => {
    pieces
      .map(piece => match piece {
        :word(word) => word.text
        :gap(gap) => "{gap.blank}"
      })
      .join(" ")
  })
}

test "a blank hides its term all through its paragraph, and nowhere else" {
  expect outline("Clouds form. A [cloud] drops [rain].\n\nA cloud", [0])
    == ["0 form . A 0 drops rain .", "A cloud"]
}

test "gaps are numbered by their place in the key" {
  expect outline("[ice] [water vapor] [snow]\n\n[fog] Water-vapor", [1, 3])
    == ["ice 0 0 snow", "1 Water vapor"]
}

test "a term is hidden inside a longer one, and where it overlaps itself" {
  expect outline("[water] and [water vapor]", [0]) == ["0 and 0 vapor"]
  expect outline("[very very] very cold", [0]) == ["0 0 0 cold"]
}

test "the end of a possessive isn't an appearance of a term" {
  expect outline("[S] waves miss Earth's core", [0]) == ["0 waves miss Earth ' s core"]
}

expect outline("[acid–base] or acid-base", [0]).all(text => not text.contains("acid"))

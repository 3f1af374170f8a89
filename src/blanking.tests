import ./helpers { texts }
import ./passage { Passage }

test "a term makes one blank in each paragraph where it's marked, in reading order" {
  blanks = Passage.read("No rain or [snow], no [rain], no [rain].\n\nrain\n\nMore [rain].").blanks
  expect blanks.map(blank => (blank.choices.answer.text, blank.paragraph, blank.starts))
    == [("rain", 0, [1, 6, 9]), ("snow", 0, [3]), ("rain", 2, [1])]
}

test "all of a term's marks share their choices" {
  blanks = Passage.read("A [gas | vapor | !solid].\n\nThe [Gas | !liquid].").blanks
  expect blanks.size == 2
  for blank in blanks {
    expect texts(blank.choices.accepted()) == ["gas", "vapor"]
    expect texts(blank.choices.wrong) == ["solid", "liquid"]
  }
}

test "a choice counts whichever of the term's marks lists it" {
  var marks: List<Text> = ["[gas]", "[Gas]", "[GAS]"]
  marks[each(0..3)] = "[gas | vapor | !solid]"
  text = "A {marks[0]}, a {marks[1]} and [ice | frost | !snow].\n\nA {marks[2]}."
  expect Passage.read(text).blanks
      .map(blank => { (texts(blank.choices.others), texts(blank.choices.wrong)) })
    == [(["vapor"], ["solid"]), (["frost"], ["snow"]), (["vapor"], ["solid"])]
}

test "a plural that the blank hides is accepted" {
  blank = Passage.read("A [cloud] joins other clouds.").blanks[0]
  expect texts(blank.choices.accepted()) == ["cloud", "clouds"]
}

test "a named form is accepted, once and as it was named, whether or not it appears" {
  text = "A [fish | =fishes | trout | =fry].{each("", " Fry, FISHES.")}\n\nA [fish | fry | =Fry]."
  for blank in Passage.read(text).blanks {
    expect texts(blank.choices.accepted()) == ["fish", "fishes", "fry", "trout"]
  }
}

test "a named form can't be a wrong choice" {
  expect Passage.read("A [leaf | =leaves].\n\nA [leaf | !Leaves].") fails Problem { line: 3, .. }
}

test "a wrong choice can't be accepted by any mark, or be hidden by the blank" {
  expect Passage.read("A [gas | vapor].\n\nA [gas | !Vapor].") fails Problem {
    line: 3,
    message: `"Vapor" is both a wrong choice and an accepted answer for "gas"`,
  }

  expect Passage.read("A [cloud | !clouds] joins other clouds.") fails Problem { line: 1, .. }
}

test "a starred term is listed once, at its first star" {
  text = "[ice], [fog] and [dew].\n[*Fog]\n\n[*ice] or\n[*fog]"
  expect Passage.read(text).stars
    == [Star { term: ["fog"], line: 2 }, Star { term: ["ice"], line: 4 }]
}

import ./helpers { phrase }

const text = """
  # Rain

  [Water vapor | steam] cools into [rain], and then the water-vapor is gone from
  the air for a while.

  Steam and rainfall.
  """

test "a sheet has numbered gaps and a word bank" {
  source = Passage.read(text)
  bank = ["fog", "rain", "a rather long wrong choice", "water vapor"].map(entry => phrase(entry))
  expect student_page(source, Sheet(source, [0, 1]), bank, "1") == """
    Sheet 1

    Name: ____________________________    Date: ______________

    Fill in each blank from the word bank. Blanks with the same number are the
    same term. You won't need every word.

    Rain
    ----

    (1)______________ cools into (2)______________, and then the
    (1)______________ is gone from the air for a while.

    Steam and rainfall.

    Word bank
    ---------
    * fog                         * rain
    * a rather long wrong choice  * water vapor

    """
}

test "a key has the other answers, and says which are still visible" {
  source = Passage.read(text)
  expect key_page(source, Sheet(source, [0, 1]), "1") == """
    Key to sheet 1

      1. water vapor
         Also accept: steam
         Still visible nearby: "Steam" in paragraph 2
      2. rain
         Still visible nearby: "Rain" in a heading; "rainfall" in paragraph 2

    """
}

test "gaps and answers are numbered alike, past one digit and past two" {
  count = each(9, 13, 101)
  source = Passage.read(List.filled_by(count, at => "[term{at}]").join(" "))
  cut = Sheet(source, List.filled_by(count, at => Size(at)))
  expect student_page(source, cut, [], "1").split_text("\n\n").list()[3].replace("\n", " ")
    == List.filled_by(count, at => "({at + 1})______________").join(" ")
  expect key_page(source, cut, "1")
      .lines()
      .filter(line => line.contains(". term"))
      .map(line => copy line.trim())
    == List.filled_by(count, at => "{at + 1}. term{at}")
}

test "a key lists every other answer, however many lines that takes" {
  others = List.filled_by(each(1..30), at => "other answer {at}")
  source = Passage.read("[ice | {others.join(" | ")} | !fog]")
  expect key_page(source, Sheet(source, [0]), "1").words().list().join(" ")
    == "Key to sheet 1 1. ice Also accept: {others.join("; ")}"
}

test "wrapping changes nothing but spaces" (typed: List<Text>, indent: u8) {
  line = unicode.words(typed.join(" ")).join(" ")
  expect wrap(line, indent % 6).join(" ") == line
}

test "the bank shows each entry once, in order" (sizes: List<u8>) {
  entries = List.filled_by(sizes.size, at => phrase("{"é".repeat(sizes[at] % 90)} {at}"))
  shown = bank_columns(entries).split('*').list()[1..].map(cell => copy cell.trim())
  expect shown == entries.map(entry => entry.text)
}

test "a clue that another blank hides isn't mentioned" {
  source = Passage.read("[dew point]\n\n[morning dew] point")
  expect key_page(source, Sheet(source, [0]), "1").contains("Still visible")
  expect not key_page(source, Sheet(source, [0, 1]), "1").contains("Still visible")
}

test "a term that's written twice in a row gets two gaps" {
  source = Passage.read("Each [carbon]-carbon bond is strong.")
  expect body(source, Sheet(source, [0]))
    == ["Each (1)______________-(1)______________ bond is strong."]
}

test "a key lists the forms that its term's other blanks hide, and no others" {
  source = Passage.read("A [volcano] or volcanoes.\n\nVolcanos.\n\nIt's hot.\n\nOne [volcano].")
  expect key_page(source, Sheet(source, [1]), "1")
    == "Key to sheet 1\n\n  1. volcano\n     Also accept: volcanoes\n"
}

test "a named form is hidden wherever its term's blank is, whichever mark names it" {
  (term, form, near_miss) = each(
    ("leaf", "leaves", "leave"),
    ("mice", "mouse", "mouses"),
    ("ox", "oxen", "oxens"),
    ("cell nucleus", "cell nuclei", "cells nuclei"),
  )

  var marks = List.filled(3, "[{term}]")
  marks[each(0..3)] = "[{term} | {each("={form}", "= {form.upper_ascii()} | ={form}")}]"
  written = each("{form}", form.upper_ascii(), form.replace(" ", "-"))
  source = Passage.read("{marks[0]}, {written}, {near_miss}, {marks[1]}\n\n{written}, {marks[2]}")
  gap = "(1){gap_line}"
  expect body(source, Sheet(source, [0]))
    == ["{gap}, {gap}, {near_miss}, {gap}", "{written}, {term}"]
  expect body(source, Sheet(source, [1]))
    == ["{term}, {written}, {near_miss}, {term}", "{gap}, {gap}"]
}

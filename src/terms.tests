// Returns the report for no sheets at all, without the part of each line that says so.
fn notes_for(text: Str) -> List<Text> {
  source = Passage.read(text)
  report(source, Batch(source, 1, none), []).lines().map(line => line.replace(": no sheet", ""))
}

test "each term is listed once, in the order of first marks, and spelled as in the bank" {
  expect notes_for("No dew. [Fog] or [dew].\n\nx\n\nOn [Earth], [*fog] and [ice].")
    == ["*fog", "dew", "Earth", "ice"]
}

test "clashes are listed in the order of first marks, without stars, even for one pair of blanks" {
  text = "[ice age]\n\nx\n\n[*sea ice]\n\nx\n\n[ice cap]\n\nx\n\n[ice cap], [ice age], [sea ice] cap, sea ice age"
  expect notes_for(text) == [
    "ice age",
    "  Clashes with: sea ice",
    "*sea ice",
    "  Clashes with: ice age; ice cap",
    "ice cap",
    "  Clashes with: sea ice",
  ]
}

test "what's visible is listed only if every blank has a giveaway, and then for the first" {
  (clean, foggy) = ("[fog]\n\nx\n\n", "[fog] is foggy, so foggy.\n\nFog\n\nx\n\n")
  expect notes_for(each(clean + foggy, foggy + clean, foggy + clean + foggy)) == ["fog"]
  expect notes_for("{foggy}[fog | mist]\n\nmist")
    == ["fog", `  Visible nearby: "foggy" in paragraph 1; "Fog" in paragraph 2`]
}

test "no line about a term is wrapped" {
  source = Passage.read("# Fog\n[*fog]: foggy, fogs, fogbank, foghorn, fogbound, fogbow")
  expect report(source, Batch(source, 1, none), List.filled(30, [Size(0)])).lines() == [
    "*fog: sheets {List.filled_by(30, at => "{at + 1}").join(", ")}",
    `  Visible nearby: "foggy" in paragraph 1; "fogbank" in paragraph 1; "foghorn" in paragraph 1; "fogbound" in paragraph 1; "fogbow" in paragraph 1; "Fog" in a heading`,
  ]
}

import ./helpers { texts }

fn outline(text: Str) -> List<(Bool, Text)> {
  read(text).map(block => (block.is_heading, block.text.trim()))
}

fn problem(text: Str) -> Text {
  _ = read(text) catch e { return "{e.line}: {e.message}" }
  "none"
}

test "blank lines and headings separate paragraphs" {
  expect outline("# Rain\nIt falls.\n#1 is wet.\n\n\nIt [runs].\n## Snow")
    == [(true, "Rain"), (false, "It falls. #1 is wet."), (false, "It runs."), (true, "Snow")]
}

test "a mark has a term, other answers and wrong choices, and can span lines" {
  block = read("\nSee [ water\nvapor | !smoke | vapor |! fog ], a gas.")[0]
  mark = block.marks[0]
  expect block.text == "See water vapor, a gas. "
  expect block.text[mark.start..mark.end] == "water vapor" and mark.line == 2
  expect texts(mark.others) == ["vapor"] and texts(mark.wrong) == ["smoke", "fog"]
}

// Each mark is a list that says which of its choices are wrong ones.
test "every choice of every mark is read, in order" (marks: List<List<Bool>>) {
  var text = "Start"
  var expected = List<(Text, List<Text>, List<Text>)>()
  for number, kinds in marks {
    var others = List<Text>(), wrong = List<Text>()
    text.add(" [term {number}")
    for at, is_wrong in kinds {
      choice = "choice {number} {at}"
      text.add(if is_wrong { " | !{choice}" } else { "\n|{choice}" })
      if is_wrong { wrong.push(choice) } else { others.push(choice) }
    }

    text.add("]")
    expected.push(("term {number}", others, wrong))
  }

  found = read(text).flat_map(block => block.marks)
  expect found.map(mark => (mark.term.text, texts(mark.others), texts(mark.wrong))) == expected
}

test "an = before some words names a form, but only after a | and not in a wrong choice" {
  mark = read("[=x | =a b | = c-d | = | =. | e=f | \"=g\" | !=h]")[0].marks[0]
  expect mark.term.text == "=x" and texts(mark.named_forms) == ["a b", "c-d"]
  expect texts(mark.others) == ["=", "=", "e=f", "=g"] and texts(mark.wrong) == ["=h"]
}

test "a * that begins a mark is a star, whatever spaces are around it" {
  (opening, line) = each(("*", 1), (" * ", 1), ("*\n", 1), ("\n*", 2))
  block = read("See [{opening}fog | mist].")[0]
  expect block.text == "See fog. " and block.marks[0].term.text == "fog"
  expect block.marks[0].star_line == line
}

test "a * that isn't a mark's first character, or is its whole term, is plain text" {
  block = read(`* [*] [ * | star] [*.] [a*b | *c | !*d] ["*e"] [**] [* *f]`)[0]
  expect block.text == `* * * *. a*b "*e" * *f `
  expect texts(block.marks.map(mark => mark.term)) == ["*", "*", "*", "a*b", "*e", "*", "*f"]
  expect block.marks.map(mark => mark.star_line) == [none, none, none, none, none, 1, 1]
  expect texts(block.marks[3].others) == ["*c"] and texts(block.marks[3].wrong) == ["*d"]
}

test "a split term is quoted without its star, and a split form with its =" {
  expect problem("[ * ice-\ncap]")
    == `1: the hyphen that ends this line splits "ice- cap". Put it on one line`
  expect problem("[ice cap | =ice-\ncaps]")
    == `1: the hyphen that ends this line splits "=ice- caps". Put it on one line`
  expect problem("[*Cl-\n]") == "none"
}

test "a named form has as many words as its term" {
  expect problem("Plants need light.\nA [leaf |\n=green leaves] takes it in.")
    == `2: the form "green leaves" must have as many words as "leaf"`
  expect problem("[cell nucleus | =cell-nuclei | =nuclei]")
    == `1: the form "nuclei" must have as many words as "cell nucleus"`
}

test "a backslash makes the markup's own characters plain" {
  block = read(`\# \[1\] a|b! c\d \\[x\|y | \!z]`)[0]
  expect block.text == `# [1] a|b! c\d \x|y `
  expect texts(block.marks[0].others) == ["!z"]
}

test "each mistake is reported with its line" {
  expect problem("a\nb [rain\nc\n\nd]") == "2: there's a [ with no ] to close it"
  expect problem("[rain\n[snow]") == "1: there's a [ with no ] to close it"
  expect problem("a\n\nrain]") == "3: there's a ] with no [ before it"
  expect problem(each("[]", "[rain|]", "[rain|!]", "[.]")) == "1: a mark has an empty part"
  expect problem(each("[!rain]", "[*!rain]", "[!*rain]"))
    == "1: a mark begins with its term, and not with a wrong choice"
  expect problem("# The [rain]") == "1: a heading can't have a mark"
  expect problem("a\u{1b}[2J") == "1: there's a control character"
}

fn outline(text: Str) -> List<Text> {
  read(text).map(entry => match entry {
    :paper(paper) => {
      answers = paper.answers.map(answer => " {answer.number}={answer.text}")
      "{paper.name} {paper.code}{answers.join("")}"
    }
    :unreadable(problem) => "line {problem.line}"
  })
}

test "answers can be numbered in several ways, in any order" {
  expect outline("name : Ada L\r\n\r\nCODE:x\r\n2. a b\n1) c\n(3) 0.5\n4: d\n5 -4\n6.\n7")
    == ["Ada L x 2=a b 1=c 3=0.5 4=d 5=-4 6= 7="]
}

test "the punctuation after a number isn't part of the answer" {
  expect outline("Name: A\nCode: x\n1.) ice\n2). fog\n3 - dew") == ["A x 1=ice 2=fog 3=dew"]
}

test "however an answer is numbered, it's read exactly as typed" {
  label = each("7.", "7)", "7:", "7.)", "7).", "7):", "(7)", "(7).", "7 .", "7 )", "7 :", "7..")
  answer = each("fog", "water vapor", "-40", "- 40", ".5", "3.5", "-ide", "(a)", ") a", "")
  expect outline("Name: A\nCode: x\n{label}{each(" ", "  ")}{answer}") == ["A x 7={answer}"]
}

test "an answer needs no space after its number's punctuation" {
  label = each("7.", "7)", "7:", "7.)", "7).", "(7)", "(7).")
  answer = each("fog", "water vapor", "-40", ".5", "-ide")
  expect outline("Name: A\nCode: x\n{label}{answer}") == ["A x 7={answer}"]
}

test "a dash can follow the number, unless it might be a minus sign" {
  label = each("7 -", "7-", "7.-", "7 –", "7 —")
  answer = each("fog", "water vapor", "-40")
  expect outline("Name: A\nCode: x\n{label} {answer}") == ["A x 7={answer}"]
  expect outline("Name: A\nCode: x\n{label} {each("40", ".5")}") == ["line 3"]
}

test "each student gets all of their own answers, and nobody else's" (sizes: List<u16>) {
  var text = "", expected = List<Text>()
  for student, size in sizes.first_items(5) {
    numbers = List.filled_by(size % 300, at => at + 1)
    text.add("Name: S{student}\nCode: C{student}\n")
    for number in numbers { text.add("{number}. A{student}x{number}\n") }
    answers = numbers.map(number => " {number}=A{student}x{number}")
    expected.push("S{student} C{student}{answers.join("")}")
  }

  expect outline(text) == expected
}

test "a mistake spoils only its own paper" {
  bad = each("fog", "1st", "Code: y", "99999999999999999999. fog")
  expect outline("Name: A\nCode: x\n{bad}\nName: B\nCode: z") == ["line 3", "B z"]
  expect outline("Name:\nCode: x\nName: B\nCode: z") == ["line 1", "B z"]
}

// The ways that a student might begin a paper, with # for their number.
table Top     | text: Str {
  right       | "Name: S#\nCode: C#"
  no_colon    | "Name S#\nCode: C#"
  misspelled  | "Nmae: S#\n\nCode: C#"
  bare_name   | "S#\nCode: C#"
  empty_name  | "Name:\nCode: C#"
  no_name     | "Code: C#"
  code_first  | "Code: C#\n\nName: S#"
  no_code     | "Name: S#"
  broken_code | "Name: S#\nCode C#"
}

test "however the others begin their papers, a student gets just their own answers" (
  tops: List<Top>,
) {
  var text = "", expected = List<Text>()
  for student, top in [Top.right] + tops {
    own = "S{student} C{student} 1=A{student} 2=B{student}"
    expected.push(if top == :right { own } else { "line {text.count("\n") + 1}" })
    text.add("{top.text.replace("#", "{student}")}\n1. A{student}\n2. B{student}\n")
  }

  expect outline(text) == expected
}

type Kind = name | code | answer | other

test "in any file, an answer goes with the last code above it, and no sound paper is lost" (
  kinds: List<Kind>,
) {
  typed = List.filled_by(kinds.size, at => match kinds[at] {
    :name => "Name: S{at}"
    :code => "Code: C{at}"
    :answer => "{at}. fog"
    :other => "fog"
  })

  found = read(typed.join("\n")).filter_map(entry => if entry is :paper(one) { one } else { none })
  for paper in found {
    for answer in paper.answers {
      above = kinds[..answer.number].find_last_where(kind => kind == :code)
      expect above is some(at) and paper.code == "C{at}" and paper.name == "S{at - 1}"
    }
  }

  // A sound paper has a name, a code, and only answers up to the next name or the end.
  for at in 0..kinds.size - 1 {
    if kinds[at] != :name or kinds[at + 1] != :code { continue }
    rest = kinds[at + 2..]
    body = rest[..(rest.find(:name) else rest.size)]
    if body.all(kind => kind == :answer) {
      expect found.any(paper => paper.name == "S{at}" and paper.answers.size == body.size)
    }
  }
}

test "a code that's out of place is never given to another student" {
  expect outline("Code: x\nName: A\n1. a\nCode: y\nName: B\n1. b") == ["line 1", "line 2", "line 4"]
  expect outline("Name: A\n1. a\nCode: x\nName: B\n1. b\nCode: y") == ["line 1", "line 3", "line 6"]
}

test "a name after a stray code begins a paper if it has a code of its own" {
  expect outline("Name: A\nCode: x\n1. a\nCode: y\nName: B\nCode: z\n1. b")
    == ["A x 1=a", "line 4", "B z 1=b"]
}

test "a stray code takes only one line with it" {
  expect outline("Name: A\nCode: x\n1. a\nfog\nName B\nCode: y\n1. b") == ["line 4", "line 5"]
}

expect outline("Name: A\u{1b}[2J\nCode: x") == ["A\u{fffd}[2J x"]
expect outline("\n \n").is_empty()

test "any line is read or reported" (line: Text) {
  expect read("Name: A\nCode: x\n{line}").size >= 1
}

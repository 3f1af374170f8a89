fn outline(text: Str) -> List<Text> {
  read(text).map(entry => match entry {
    :paper(paper) => {
      answers = paper.answers.map(answer => " {answer.number}={answer.text}")
      "{paper.name} {paper.code}{answers.join("")}"
    }
    :unreadable(problem) => "line {problem.line}"
  })
}

test "answers can be numbered in several ways, in any order" {
  expect outline("name : Ada L\r\n\r\nCODE:x\r\n2. a b\n1) c\n(3) 0.5\n4: d\n5 -4\n6.\n7")
    == ["Ada L x 2=a b 1=c 3=0.5 4=d 5=-4 6= 7="]
}

test "the punctuation after a number isn't part of the answer" {
  expect outline("Name: A\nCode: x\n1.) ice\n2). fog\n3 - dew") == ["A x 1=ice 2=fog 3=dew"]
}

test "however an answer is numbered, it's read exactly as typed" {
  label = each("7.", "7)", "7:", "7.)", "7).", "7):", "(7)", "(7).", "7 .", "7 )", "7 :", "7..")
  answer = each("fog", "water vapor", "-40", "- 40", ".5", "3.5", "-ide", "(a)", ") a", "")
  expect outline("Name: A\nCode: x\n{label}{each(" ", "  ")}{answer}") == ["A x 7={answer}"]
}

test "it needs no space after the punctuation" {
  label = each("7.", "7)", "7:", "7.)", "7).", "(7)", "(7).")
  answer = each("fog", "water vapor", "-40", ".5", "-ide")
  expect outline("Name: A\nCode: x\n{label}{answer}") == ["A x 7={answer}"]
}

test "a dash can follow the number, unless it might be a minus sign" {
  label = each("7 -", "7-", "7.-", "7 –", "7 —")
  answer = each("fog", "water vapor", "-40")
  expect outline("Name: A\nCode: x\n{label} {answer}") == ["A x 7={answer}"]
  expect outline("Name: A\nCode: x\n{label} {each("40", ".5")}") == ["line 3"]
}

test "each student gets all of their own answers, and nobody else's" (sizes: List<u16>) {
  var text = "", expected = List<Text>()
  for student, size in sizes.first_items(5) {
    numbers = List.filled_by(size % 300, at => at + 1)
    text.add("Name: S{student}\nCode: C{student}\n")
    for number in numbers { text.add("{number}. A{student}x{number}\n") }
    answers = numbers.map(number => " {number}=A{student}x{number}")
    expected.push("S{student} C{student}{answers.join("")}")
  }

  expect outline(text) == expected
}

test "a mistake spoils only its own paper" {
  bad = each("fog", "1st", "Code: y", "99999999999999999999. fog")
  expect outline("Name: A\nCode: x\n{bad}\nName: B\nCode: z") == ["line 3", "B z"]
  expect outline("Name:\nCode: x\nName: B\nCode: z") == ["line 1", "B z"]
}

test "a code that's out of place is never given to another student" {
  expect outline("Code: x\nName: A\n1. a\nCode: y\nName: B\n1. b") == ["line 1", "line 2", "line 5"]
  expect outline("Name: A\n1. a\nCode: x\nName: B\n1. b\nCode: y") == ["line 1", "line 4"]
}

expect outline("Name: A\u{1b}[2J\nCode: x") == ["A\u{fffd}[2J x"]
expect outline("\n \n").is_empty()

test "any line is read or reported" (line: Text) {
  expect read("Name: A\nCode: x\n{line}").size >= 1
}

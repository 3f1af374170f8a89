// These tests run `score` on a simulated machine.
import server/scenarios { CommandResult, read_file, run_command, write_file }
import ./main { refusal, sample_answers, water_cycle, with_tool }

// The passage has one paragraph for each of `sentences`.
fn score_class(sentences: [Text], class: [Text], forgive_slips: Bool = false) -> CommandResult {
  write_file("p", sentences.join("\n\n"))
  write_file("a", class.join("\n"))
  run_command(if forgive_slips { "score p a --forgive-slips" } else { "score p a" })
}

// Scores and codes

test "the sample answers are scored" with scenarios {
  with_tool(() => {
    write_file("answers", sample_answers)
    expect run_command("score water answers") == CommandResult {
      stdout: """
        Ada: 9/9
        Ben: 6/9
          2. "oxygen" is a tempting wrong choice (key: water vapor)
          7. "precipatation" isn't accepted (key: precipitation)
          9. no answer (key: infiltration)

        """,
    }
  })
}

test "the sample answers keep their scores after a marked term is used earlier in its paragraph"
    with scenarios {
  with_tool(() => {
    write_file("answers", sample_answers)
    write_file("reworded", water_cycle.replace("The water in", "The ocean water in"))
    expect read_file("reworded") != water_cycle
    expect run_command("score reworded answers") == run_command("score water answers")
  })
}

test "score ignores stars, even ones that clash" with scenarios {
  with_tool(() => {
    write_file("p", "Air holds [*water vapor].\n\nRivers carry [*water] to the coast.\n")
    write_file(
      "a",
      "Name: Ada\nCode: 1-K1HB\n1. water vapor\n\nName: Ben\nCode: 2-F189\n1. *water\n",
    )
    expect run_command("score p a") == CommandResult {
      stdout: "Ada: 1/1\nBen: 0/1\n  1. \"*water\" isn't accepted (key: water)\n",
    }

    write_file("answers", sample_answers)
    write_file("starred", water_cycle.replace("[", "[*"))
    expect run_command("score starred answers") == run_command("score water answers")
  })
}

// Mistakes in a paper

test "a paper that can't be scored is reported, and the others still are" with scenarios {
  with_tool(() => {
    write_file("answers", "Name: Cy\nCode: 5BE3-A1JJ\nName: Di\n{sample_answers}")
    ran = run_command("score water answers")
    expect ran.exit_code == 1 and ran.stdout.starts_with("Ada: 9/9\nBen: 6/9\n")
    expect ran.stderr.lines() == [
      `worksheets: answers:2: no sheet has the code "5BE3-A1JJ". It's mistyped, or the passage has changed`,
      `worksheets: answers:3: expected "Code:" and the sheet's code on the line after the name`,
      "worksheets: couldn't score 2 papers",
    ]

    write_file("empty", "")
    expect run_command("score water empty") == refusal(1, "empty has no answers")
  })
}

test "loosely typed papers are scored, but not those with a repeated number or a wrong code"
    with scenarios {
  with_tool(() => {
    write_file(
      "p",
      """
        A low cloud is [fog]. Frozen water is [ice]. Grass collects [dew | !frost].
        """,
    )
    write_file(
      "a",
      """
        Name: Ada
        Code: 7 mgvr
        (3) Dew
        1.) fog
        2 - ice

        Name: Ben
        Code: 7-MGVR
        1. fog
        1. ice

        Name: Cy
        Code: 3-MGVR
        1. fog

        Name: Di
        Code: 7-MGVR
        1: ice
        2. ?
        3 frost
        """,
    )
    ran = run_command("score p a")
    expect ran.exit_code == 1 and ran.stderr.contains("2 papers")
    expect ran.stdout == """
      Ada: 3/3
      Di: 0/3
        1. "ice" isn't accepted (key: fog)
        2. no answer (key: ice)
        3. "frost" is a tempting wrong choice (key: dew)

      """
  })
}

test "a paper is scored though the next one begins with a mistake" with scenarios {
  with_tool(() => {
    start = each("Name Ben\nCode: sjn1-v5yf", "Code: sjn1-v5yf\nName: Ben")
    write_file("answers", sample_answers.replace("Name: Ben\nCode: sjn1-v5yf", start))
    ran = run_command("score water answers")
    expect ran.exit_code == 1 and ran.stdout == "Ada: 9/9\n"
    expect ran.stderr.lines() == [
      `worksheets: answers:13: expected a line like "Name: Ada"`,
      "worksheets: couldn't score 1 paper",
    ]
  })
}

test "a paper that begins with a mistake is reported once, and its answers are nobody else's"
    with scenarios {
  with_tool(() => {
    sentences: List<Text> = ["A low cloud is [fog].", "Frozen water is [ice]."]
    (code, answers) = ("Code: 3-NRPQ", "1. fog\n2. ice")
    no_colon: List<Text> = [
      "Name: Ada\n{code}\n1. fog\n",
      "Name Ben\n{code}\n2. ice\n",
      "Name: Cy\n{code}\n{answers}\n",
    ]
    first = score_class(sentences, no_colon)
    expect first.exit_code == 1 and first.stderr.starts_with("worksheets: a:5: ")
    expect first.stdout == "Ada: 1/2\n  2. no answer (key: ice)\nCy: 2/2\n"

    code_first: List<Text> = [
      "Name: Ada\n{code}\n{answers}",
      "{code}\nName: Ben\n{answers}",
      "Name: Cy\n{code}\n{answers}",
      code,
      "Name: Di\n{code}\n{answers}\n",
    ]
    second = score_class(sentences, code_first)
    expect second.exit_code == 1 and second.stderr.ends_with("couldn't score 2 papers\n")
    expect second.stdout == "Ada: 2/2\nCy: 2/2\nDi: 2/2\n"
  })
}

// Slips

const four_terms: List<Text> = [
  "Heat causes [evaporation | !melting].",
  "Cooling causes [condensation | !freezing].",
  "Then comes [precipitation | !humidity].",
  "Snow may build a [glacier | !iceberg].",
]

test "a sample paper gains a point if slips are forgiven" with scenarios {
  with_tool(() => {
    write_file("answers", sample_answers)
    expect run_command("score water answers --forgive-slips") == CommandResult {
      stdout: """
        Ada: 9/9
        Ben: 7/9
          2. "oxygen" is a tempting wrong choice (key: water vapor)
          7. "precipatation" is forgiven (spelling: precipitation)
          9. no answer (key: infiltration)

        """,
    }
  })
}

test "slips are forgiven only when the teacher asks" with scenarios {
  with_tool(() => {
    class: List<Text> = [
      "Name: Ben\nCode: F-MF66\n1. evaporration\n2. condenstion\n3. precipatation\n4. glaceir\n",
      "Name: Cy\nCode: F-MF66\n4. Glacier\n3. percipitation\n1. melting\n",
    ]
    expect score_class(four_terms, class, forgive_slips: true) == CommandResult {
      stdout: """
        Ben: 4/4
          1. "evaporration" is forgiven (spelling: evaporation)
          2. "condenstion" is forgiven (spelling: condensation)
          3. "precipatation" is forgiven (spelling: precipitation)
          4. "glaceir" is forgiven (spelling: glacier)
        Cy: 2/4
          1. "melting" is a tempting wrong choice (key: evaporation)
          2. no answer (key: condensation)
          3. "percipitation" is forgiven (spelling: precipitation)

        """,
    }

    expect score_class(four_terms, class) == CommandResult {
      stdout: """
        Ben: 0/4
          1. "evaporration" isn't accepted (key: evaporation)
          2. "condenstion" isn't accepted (key: condensation)
          3. "precipatation" isn't accepted (key: precipitation)
          4. "glaceir" isn't accepted (key: glacier)
        Cy: 1/4
          1. "melting" is a tempting wrong choice (key: evaporation)
          2. no answer (key: condensation)
          3. "percipitation" isn't accepted (key: precipitation)

        """,
    }
  })
}

test "a slip can be at either end of a word, but an answer may have only one" with scenarios {
  with_tool(() => {
    class: List<Text> = [
      "Name: Di\nCode: F-MF66\n1. vaporation\n2. kondensation\n3. precipitatino\n4. glaciers\n",
      "Name: Ed\nCode: F-MF66\n1. evaparatoin\n2. freezng\n3. precipitati\n4. glareic\n",
    ]
    expect score_class(four_terms, class, forgive_slips: true) == CommandResult {
      stdout: """
        Di: 4/4
          1. "vaporation" is forgiven (spelling: evaporation)
          2. "kondensation" is forgiven (spelling: condensation)
          3. "precipitatino" is forgiven (spelling: precipitation)
          4. "glaciers" is forgiven (spelling: glacier)
        Ed: 0/4
          1. "evaparatoin" isn't accepted (key: evaporation)
          2. "freezng" isn't accepted (key: condensation)
          3. "precipitati" isn't accepted (key: precipitation)
          4. "glareic" isn't accepted (key: glacier)

        """,
    }
  })
}

test "a slip in a short word isn't forgiven" with scenarios {
  with_tool(() => {
    sentences: List<Text> = [
      "Droplets make a [cloud].",
      "They fall as [rain].",
      "Air cools to the [dew point].",
    ]
    class: List<Text> = [
      "Name: Flo\nCode: 7-VYVJ\n1. clod\n2. rian\n3. dew piont\n",
      "Name: Gus\nCode: 7-VYVJ\n1. Cloud.\n2. raain\n3. dow point\n",
    ]
    expect score_class(sentences, class, forgive_slips: true) == CommandResult {
      stdout: """
        Flo: 2/3
          1. "clod" is forgiven (spelling: cloud)
          2. "rian" isn't accepted (key: rain)
          3. "dew piont" is forgiven (spelling: dew point)
        Gus: 1/3
          2. "raain" isn't accepted (key: rain)
          3. "dow point" isn't accepted (key: dew point)

        """,
    }
  })
}

test "a mistake with a space or a digit isn't forgiven" with scenarios {
  with_tool(() => {
    sentences: List<Text> = [
      "The gas is [water vapor].",
      "Streams carry [runoff].",
      "Chalk is [CaCO3].",
      "The ice is [10000] years old.",
    ]
    class: List<Text> = [
      "Name: Hal\nCode: F-AZ58\n1. Water-Vapour.\n2. run off\n3. CaKO3\n4. 10001\n",
      "Name: Ivy\nCode: F-AZ58\n1. watter vaper\n2. run0ff\n3. caco3\n4. 1000\n",
    ]
    expect score_class(sentences, class, forgive_slips: true) == CommandResult {
      stdout: """
        Hal: 1/4
          1. "Water-Vapour." is forgiven (spelling: water vapor)
          2. "run off" isn't accepted (key: runoff)
          3. "CaKO3" isn't accepted (key: CaCO3)
          4. "10001" isn't accepted (key: 10000)
        Ivy: 1/4
          1. "watter vaper" isn't accepted (key: water vapor)
          2. "run0ff" isn't accepted (key: runoff)
          4. "1000" isn't accepted (key: 10000)

        """,
    }
  })
}

test "slips for listed answers and named forms are forgiven" with scenarios {
  with_tool(() => {
    sentences: List<Text> = [
      "Rain soaks in by [infiltration | percolation].",
      "A tree sheds each [leaf | =leaves].",
      "The planet [Jupiter] is huge.",
      "Volcanoes smell of [sulfur | sulphur].",
    ]
    class: List<Text> = [
      "Name: Jo\nCode: F-9T5S\n1. percalation\n2. leavs\n3. jupitor\n4. sulhur\n",
      "Name: Kit\nCode: F-9T5S\n1. percolation\n2. leef\n3. jupiter\n4. sulpher\n",
    ]
    expect score_class(sentences, class, forgive_slips: true) == CommandResult {
      stdout: """
        Jo: 4/4
          1. "percalation" is forgiven (spelling: percolation)
          2. "leavs" is forgiven (spelling: leaves)
          3. "jupitor" is forgiven (spelling: Jupiter)
          4. "sulhur" is forgiven (spelling: sulfur)
        Kit: 3/4
          2. "leef" isn't accepted (key: leaf)
          4. "sulpher" is forgiven (spelling: sulphur)

        """,
    }
  })
}

test "a slip for a hidden plural is forgiven, but a paper that doesn't fit is still refused"
    with scenarios {
  with_tool(() => {
    sentences: List<Text> = [
      "Droplets make a [*cloud]. Such clouds drift.",
      "Wells reach an [aquifer].",
    ]
    class: List<Text> = [
      "Name: Lee\nCode: 3-93VW\n1. clowd\n3. aquifer\n",
      "Name: Mo\nCode: 3-93VW\n1. clouds\n2. aquafer\n",
      "Name: Nan\nCode: 3-93VW\n1. cluods\n2. aquifer\n",
    ]
    ran = score_class(sentences, class, forgive_slips: true)
    expect ran.exit_code == 1 and ran.stderr.contains("no blank 3")
    expect ran.stdout == """
      Mo: 2/2
        2. "aquafer" is forgiven (spelling: aquifer)
      Nan: 2/2
        1. "cluods" is forgiven (spelling: clouds)

      """
  })
}

// Spaces beside a hyphen

test "spaces beside a hyphen don't lose the point, but a minus sign still counts" with scenarios {
  with_tool(() => {
    sentences: List<Text> = [
      "Streams carry [runoff | run-off].",
      "Bones hold [carbon-14].",
      "Air cools to the [dew point | !boiling point].",
      "The count is [about 5].",
    ]
    class: List<Text> = [
      "Name: Ada\nCode: F-HDWR\n1. run - off\n2. carbon - 14\n3. dew- point\n4. about -5\n",
      "Name: Ben\nCode: F-HDWR\n1. run -off\n2. carbon- 14\n3. dew - piont\n4. about 5\n",
      "Name: Cy\nCode: F-HDWR\n1. run-off\n2. carbon -14\n3. boiling - point\n4. about 5\n",
    ]
    expect score_class(sentences, class, forgive_slips: true) == CommandResult {
      stdout: """
        Ada: 3/4
          4. "about -5" isn't accepted (key: about 5)
        Ben: 4/4
          3. "dew - piont" is forgiven (spelling: dew point)
        Cy: 2/4
          2. "carbon -14" isn't accepted (key: carbon-14)
          3. "boiling - point" is a tempting wrong choice (key: dew point)

        """,
    }

    expect score_class(sentences, class[..2]) == CommandResult {
      stdout: """
        Ada: 3/4
          4. "about -5" isn't accepted (key: about 5)
        Ben: 3/4
          3. "dew - piont" isn't accepted (key: dew point)

        """,
    }
  })
}

test "a word that could be in the bank isn't read again" with scenarios {
  with_tool(() => {
    write_file(
      "p",
      """
        Air cools to the [dew point].

        Frost is [ice | !dew - point].

        Stir the [acid - water] mix.
        """,
    )
    write_file(
      "a",
      """
        Name: Ada
        Code: 7-DV41
        1. dew - point
        2. dew - point
        3. acid - watter

        Name: Ben
        Code: 7-DV41
        1. dew- piont
        2. ice
        3. acid-water
        """,
    )
    expect run_command("score p a --forgive-slips") == CommandResult {
      stdout: """
        Ada: 1/3
          1. "dew - point" isn't accepted (key: dew point)
          2. "dew - point" is a tempting wrong choice (key: ice)
          3. "acid - watter" is forgiven (spelling: acid - water)
        Ben: 2/3
          1. "dew- piont" is forgiven (spelling: dew point)
          3. "acid-water" isn't accepted (key: acid - water)

        """,
    }
  })
}

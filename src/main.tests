// These tests run the real main on a simulated machine.
import server/scenarios { CommandResult, read_file, run_command, start_command, write_file }

const water_cycle: Str = embed "../examples/water-cycle.txt"
const sample_answers: Str = embed "../examples/answers.txt"

fn with_tool(scene: fn()) {
  files: List<(Str, Str)> = [("water", water_cycle), ("tiny", "Ice is a [solid | !gas].")]
  scenarios.run(main, autostart: false, files: files.map(x => (x.0, x.1.bytes)), scene)
}

fn refusal(exit_code: u8, message: Str) -> CommandResult {
  CommandResult { exit_code, stderr: "worksheets: {message}\n" }
}

fn pages_of(arguments: Str) -> List<Text> {
  ran = run_command(arguments)
  expect ran.exit_code == 0 and ran.stderr == ""
  ran.stdout.split_text("\n\u{c}").map(page => copy page)
}

test "the sheets come first and then their keys, each on its own page" with scenarios {
  with_tool(() => {
    all = pages_of("make water")
    expect all.map(page => copy page.cut_text("    Code: ").0)
      == ["Sheet 1", "Sheet 2", "Sheet 3", "Key to sheet 1", "Key to sheet 2", "Key to sheet 3"]
    expect pages_of("make water --only sheets") + pages_of("make water --only keys") == all
  })
}

test "the seed decides the sheets" with scenarios {
  with_tool(() => {
    sheets = pages_of("make water --seed -7 --only sheets")
    expect pages_of("make water --seed -7 --only sheets --sheets 5")[..3] == sheets
    expect pages_of("make water --seed 8 --only sheets") != sheets
  })
}

// A teacher who has lost a key makes it again from the seed, perhaps with a later version.
test "the sample answers are for the sheets that the default seed gives" with scenarios {
  with_tool(() => {
    codes = pages_of("make water --only keys").map(page => copy page.lines()[0].last_bytes(9))
    expect codes[..2] == ["5BE2-A1JJ", "SJN1-V5YF"]
  })
}

test "a repeated sheet is pointed out" with scenarios {
  with_tool(() => {
    ran = run_command("make tiny --sheets 2")
    expect ran.exit_code == 0 and ran.stdout.count("Ice is a (1)____") == 2
    expect ran.stderr == "worksheets: sheet 2 has the same blanks as sheet 1\n"
  })
}

test "make says why it can't" with scenarios {
  with_tool(() => {
    write_file("plain", "Ice.")
    write_file("both", "Ice.\nIt's [solid | !Solid].")
    expect run_command("make plain")
      == refusal(1, "plain has no marks. Put brackets around a term, as in [evaporation]")
    expect run_command("make both")
      == refusal(1, `both:2: "Solid" is both a wrong choice and an accepted answer for "solid"`)
    write_file("form", "Plants need light.\nA [leaf | =green leaves] takes it in.\n")
    expect run_command("make form")
      == refusal(1, `form:2: the form "green leaves" must have as many words as "leaf"`)
    expect run_command("make tiny --blanks 2")
      == refusal(1, "found room for only 1 blank on a sheet. Ask for fewer, or mark more terms")
    expect run_command("make missing") == refusal(2, "missing: no such file or folder")
    expect run_command("make tiny --blanks 0").exit_code == 2
  })
}

test "the sample answers are scored" with scenarios {
  with_tool(() => {
    write_file("answers", sample_answers)
    expect run_command("score water answers") == CommandResult {
      stdout: """
        Ada: 9/9
        Ben: 6/9
          2. "oxygen" is a tempting wrong choice (key: water vapor)
          7. "precipatation" isn't accepted (key: precipitation)
          9. no answer (key: infiltration)

        """,
    }
  })
}

test "Ben gains a point if slips are forgiven" with scenarios {
  with_tool(() => {
    write_file("answers", sample_answers)
    expect run_command("score water answers --forgive-slips") == CommandResult {
      stdout: """
        Ada: 9/9
        Ben: 7/9
          2. "oxygen" is a tempting wrong choice (key: water vapor)
          7. "precipatation" is forgiven (spelling: precipitation)
          9. no answer (key: infiltration)

        """,
    }
  })
}

test "they get the same scores after a marked term is used earlier in its paragraph"
    with scenarios {
  with_tool(() => {
    write_file("answers", sample_answers)
    write_file("reworded", water_cycle.replace("The water in", "The ocean water in"))
    expect read_file("reworded") != water_cycle
    expect run_command("score reworded answers") == run_command("score water answers")
  })
}

test "a paper that can't be scored is reported, and the others still are" with scenarios {
  with_tool(() => {
    write_file("answers", "Name: Cy\nCode: 5BE3-A1JJ\nName: Di\n{sample_answers}")
    ran = run_command("score water answers")
    expect ran.exit_code == 1 and ran.stdout.starts_with("Ada: 9/9\nBen: 6/9\n")
    expect ran.stderr.lines() == [
      `worksheets: answers:2: no sheet has the code "5BE3-A1JJ". It's mistyped, or the passage has changed`,
      `worksheets: answers:3: expected "Code:" and the sheet's code on the line after the name`,
      "worksheets: couldn't score 2 papers",
    ]

    write_file("empty", "")
    expect run_command("score water empty") == refusal(1, "empty has no answers")
  })
}

test "a reader that goes away ends the tool with 141" with scenarios {
  with_tool(() => {
    process = start_command("make water")
    process.close_output()
    expect process.wait_for_exit(1m) == 141
  })
}

test "a named form is hidden, listed in the key and accepted, but nothing is guessed from it"
    with scenarios {
  with_tool(() => {
    write_file("leaf", "A [leaf | =leaves] is green. Leaves fall. Birds leave.\n")
    expect pages_of("make leaf --sheets 1 --only sheets")[0] == """
      Sheet 1    Code: 1-ZHPZ

      Name: ____________________________    Date: ______________

      Fill in each blank from the word bank. Blanks with the same number are the
      same term.

      A (1)______________ is green. (1)______________ fall. Birds leave.

      Word bank
      ---------
      * leaf

      """

    write_file("cell", "Each cell has a [nucleus | =nuclei]. Some have two nuclei.\n")
    expect pages_of("make cell --sheets 1 --only keys")
      == ["Key to sheet 1    Code: 1-SKFF\n\n  1. nucleus\n     Also accept: nuclei\n"]

    write_file("leaf", "A [leaf | =leaves] is green.\n\nOne [leaf] fell.\n")
    write_file(
      "answers",
      "Name: Ada\nCode: 2-ZHPZ\n1. Leaves\n\nName: Ben\nCode: 2-ZHPZ\n1. leave\n",
    )
    expect run_command("score leaf answers")
      == CommandResult { stdout: "Ada: 1/1\nBen: 0/1\n  1. \"leave\" isn't accepted (key: leaf)\n" }
  })
}

test "a term that's split at the end of a line is refused by both commands" with scenarios {
  with_tool(() => {
    (text, line) = each(
      ("The sun causes [evaporation].\nHeat speeds up evapo-\nration.\n", 2),
      ("Air holds [water-\nvapor].\n", 1),
      ("The sun is hot.\nIt causes [evapo\u{ad}\nration].\n", 2),
    )

    write_file("split", text)
    write_file("answers", sample_answers)
    ran = run_command(each("make split --sheets 1", "score split answers"))
    expect ran.exit_code == 1 and ran.stdout == ""
    expect ran.stderr.starts_with("worksheets: split:{line}: ") and ran.stderr.contains("hyphen")
  })
}

test "any other hyphen at the end of a line is printed, with a space after it" with scenarios {
  with_tool(() => {
    write_file("cloud", "A [cloud] has short-\nand long-term effects.\n")
    expect pages_of("make cloud --sheets 1 --only sheets")[0] == """
      Sheet 1    Code: 1-P8GG

      Name: ____________________________    Date: ______________

      Fill in each blank from the word bank.

      A (1)______________ has short- and long-term effects.

      Word bank
      ---------
      * cloud

      """
  })
}

test "score ignores stars, even ones that clash" with scenarios {
  with_tool(() => {
    write_file("p", "Air holds [*water vapor].\n\nRivers carry [*water] to the coast.\n")
    write_file(
      "a",
      "Name: Ada\nCode: 1-K1HB\n1. water vapor\n\nName: Ben\nCode: 2-F189\n1. *water\n",
    )
    expect run_command("score p a") == CommandResult {
      stdout: "Ada: 1/1\nBen: 0/1\n  1. \"*water\" isn't accepted (key: water)\n",
    }

    write_file("answers", sample_answers)
    write_file("starred", water_cycle.replace("[", "[*"))
    expect run_command("score starred answers") == run_command("score water answers")
  })
}

const three_terms = "The [*sun] is hot. The [ocean] is wide. [ * Fog] is damp.\n"

test "a starred term is asked for though it's visible, and the star isn't printed" with scenarios {
  with_tool(() => {
    write_file("p", "# Clouds\n\nA [*cloud | !rainbow] is white.\n\nThe [sun] is hot.\n")
    [sheet, key] = pages_of("make p --sheets 1 --blanks 1") else panic("a sheet has one key")
    expect sheet == """
      Sheet 1    Code: 1-P8GG

      Name: ____________________________    Date: ______________

      Fill in each blank from the word bank. You won't need every word.

      Clouds
      ------

      A (1)______________ is white.

      The sun is hot.

      Word bank
      ---------
      * cloud    * rainbow

      """

    expect key == """
      Key to sheet 1    Code: 1-P8GG

        1. cloud
           Still visible nearby: "Clouds" in a heading

      """

    write_file("p", three_terms)
    expect pages_of("make p --sheets 1 --only keys")
      == ["Key to sheet 1    Code: 7-3MFS\n\n  1. sun\n  2. ocean\n  3. fog\n"]

    write_file(
      "p",
      "A [*cloud] forms.\n\nEach cloud is wet.\n\nThe [sun] sets.\n\nOne [cloud] is dark.\n",
    )
    expect pages_of("make p --sheets 1 --blanks 1 --only keys")
      == ["Key to sheet 1    Code: 4-P8GG\n\n  1. cloud\n"]
  })
}

test "stars that clash are refused first, then too few blanks, and then too many" with scenarios {
  with_tool(() => {
    write_file("clash", "Air holds [*water vapor].\n\nRivers carry [*water] to the coast.\n")
    write_file("three", three_terms)
    write_file("tight", "The [*water], [water vapor] and [water cycle].")
    clash = `clash:3: "water vapor" and "water" can't share a sheet. Star only one of them`
    (arguments, message) = each(
      ("clash", clash),
      ("clash --blanks 1", clash),
      ("clash --blanks 9", clash),
      (
        "three --blanks 1",
        "a sheet needs a blank for each of the 2 starred terms. Ask for more, or star fewer",
      ),
      (
        "tight --blanks 2",
        "found room for only 1 blank on a sheet. Ask for fewer, or mark more terms",
      ),
    )

    expect run_command("{each("make", "terms")} {arguments}") == refusal(1, message)
  })
}

test "terms says where each term went, and what may keep it off a sheet" with scenarios {
  with_tool(() => {
    write_file(
      "p",
      """
        Air holds [*water vapor]. This change is [condensation]. It condenses on [dust].

        Rivers carry [water] to the coast.
        """,
    )
    expect run_command("terms p --sheets 2 --blanks 2") == CommandResult {
      stdout: """
        *water vapor: sheets 1, 2
          Clashes with: water
        condensation: sheet 2
          Visible nearby: "condenses" in paragraph 1
        dust: sheet 1
        water: no sheet
          Clashes with: water vapor
          Visible nearby: "water" in paragraph 1

        """,
    }

    expect run_command("terms p --only keys").exit_code == 2
  })
}

fn keys_with(term: Str, keys: [Text]) -> Text {
  numbers = List
    .filled_by(keys.size, at => at + 1)
    .filter(number => keys[number - 1].contains(". {term}\n"))
    .map(number => "{number}")
  match numbers.size {
    0 => "no sheet"
    1 => "sheet {numbers[0]}"
    else => "sheets {numbers.join(", ")}"
  }
}

test "terms names the sheets that make asks for each term on, and refuses and warns alike"
    with scenarios {
  with_tool(() => {
    write_file("starred", water_cycle.replace("[cond", "[*cond") + "\nSo [*fog] is a [cloud].\n")
    write_file("plain", "Ice.")
    write_file("open", "[Ice.")
    file = each("water", "starred", "tiny", "plain", "open", "missing")
    options =
      each("", " --seed -7 --sheets 5", " --blanks 2", " --blanks 17 --sheets 4", " --blanks 99")
    (made, listed) =
      (run_command("make {file}{options} --only keys"), run_command("terms {file}{options}"))
    expect listed.exit_code == made.exit_code and listed.stderr == made.stderr
    expect listed.stdout.is_empty() == made.stdout.is_empty()

    keys = made.stdout.split_text("\n\u{c}").map(page => copy page)
    var named = 0
    for line in listed.stdout.lines() {
      if line.starts_with(" ") { continue }
      (term, where_it_went) = line.trim_prefix("*").cut_text(": ")
      expect where_it_went == keys_with(term, keys)
      named += made.stdout.count(". {term}\n")
    }

    expect named == made.stdout.count(". ")
  })
}

// The passage has one paragraph for each of `sentences`.
fn score_class(
  sentences: [Text],
  class: [Text],
  option: Str = " --forgive-slips",
) -> CommandResult {
  write_file("p", sentences.join("\n\n"))
  write_file("a", class.join("\n"))
  run_command("score p a{option}")
}

const four_terms: List<Text> = [
  "Heat causes [evaporation | !melting].",
  "Cooling causes [condensation | !freezing].",
  "Then comes [precipitation | !humidity].",
  "Snow may build a [glacier | !iceberg].",
]

test "slips are forgiven only when the teacher asks" with scenarios {
  with_tool(() => {
    class: List<Text> = [
      "Name: Ben\nCode: F-MF66\n1. evaporration\n2. condenstion\n3. precipatation\n4. glaceir\n",
      "Name: Cy\nCode: F-MF66\n4. Glacier\n3. percipitation\n1. melting\n",
    ]
    expect score_class(four_terms, class) == CommandResult {
      stdout: """
        Ben: 4/4
          1. "evaporration" is forgiven (spelling: evaporation)
          2. "condenstion" is forgiven (spelling: condensation)
          3. "precipatation" is forgiven (spelling: precipitation)
          4. "glaceir" is forgiven (spelling: glacier)
        Cy: 2/4
          1. "melting" is a tempting wrong choice (key: evaporation)
          2. no answer (key: condensation)
          3. "percipitation" is forgiven (spelling: precipitation)

        """,
    }

    expect score_class(four_terms, class, option: "") == CommandResult {
      stdout: """
        Ben: 0/4
          1. "evaporration" isn't accepted (key: evaporation)
          2. "condenstion" isn't accepted (key: condensation)
          3. "precipatation" isn't accepted (key: precipitation)
          4. "glaceir" isn't accepted (key: glacier)
        Cy: 1/4
          1. "melting" is a tempting wrong choice (key: evaporation)
          2. no answer (key: condensation)
          3. "percipitation" isn't accepted (key: precipitation)

        """,
    }
  })
}

test "a slip can be at either end of a word, but an answer may have only one" with scenarios {
  with_tool(() => {
    class: List<Text> = [
      "Name: Di\nCode: F-MF66\n1. vaporation\n2. kondensation\n3. precipitatino\n4. glaciers\n",
      "Name: Ed\nCode: F-MF66\n1. evaparatoin\n2. freezng\n3. precipitati\n4. glareic\n",
    ]
    expect score_class(four_terms, class) == CommandResult {
      stdout: """
        Di: 4/4
          1. "vaporation" is forgiven (spelling: evaporation)
          2. "kondensation" is forgiven (spelling: condensation)
          3. "precipitatino" is forgiven (spelling: precipitation)
          4. "glaciers" is forgiven (spelling: glacier)
        Ed: 0/4
          1. "evaparatoin" isn't accepted (key: evaporation)
          2. "freezng" isn't accepted (key: condensation)
          3. "precipitati" isn't accepted (key: precipitation)
          4. "glareic" isn't accepted (key: glacier)

        """,
    }
  })
}

test "a slip in a short word isn't forgiven" with scenarios {
  with_tool(() => {
    sentences: List<Text> = [
      "Droplets make a [cloud].",
      "They fall as [rain].",
      "Air cools to the [dew point].",
    ]
    class: List<Text> = [
      "Name: Flo\nCode: 7-VYVJ\n1. clod\n2. rian\n3. dew piont\n",
      "Name: Gus\nCode: 7-VYVJ\n1. Cloud.\n2. raain\n3. dow point\n",
    ]
    expect score_class(sentences, class) == CommandResult {
      stdout: """
        Flo: 2/3
          1. "clod" is forgiven (spelling: cloud)
          2. "rian" isn't accepted (key: rain)
          3. "dew piont" is forgiven (spelling: dew point)
        Gus: 1/3
          2. "raain" isn't accepted (key: rain)
          3. "dow point" isn't accepted (key: dew point)

        """,
    }
  })
}

test "nor is one with a space or a digit" with scenarios {
  with_tool(() => {
    sentences: List<Text> = [
      "The gas is [water vapor].",
      "Streams carry [runoff].",
      "Chalk is [CaCO3].",
      "The ice is [10000] years old.",
    ]
    class: List<Text> = [
      "Name: Hal\nCode: F-AZ58\n1. Water-Vapour.\n2. run off\n3. CaKO3\n4. 10001\n",
      "Name: Ivy\nCode: F-AZ58\n1. watter vaper\n2. run0ff\n3. caco3\n4. 1000\n",
    ]
    expect score_class(sentences, class) == CommandResult {
      stdout: """
        Hal: 1/4
          1. "Water-Vapour." is forgiven (spelling: water vapor)
          2. "run off" isn't accepted (key: runoff)
          3. "CaKO3" isn't accepted (key: CaCO3)
          4. "10001" isn't accepted (key: 10000)
        Ivy: 1/4
          1. "watter vaper" isn't accepted (key: water vapor)
          2. "run0ff" isn't accepted (key: runoff)
          4. "1000" isn't accepted (key: 10000)

        """,
    }
  })
}

test "slips for listed answers and named forms are forgiven too" with scenarios {
  with_tool(() => {
    sentences: List<Text> = [
      "Rain soaks in by [infiltration | percolation].",
      "A tree sheds each [leaf | =leaves].",
      "The planet [Jupiter] is huge.",
      "Volcanoes smell of [sulfur | sulphur].",
    ]
    class: List<Text> = [
      "Name: Jo\nCode: F-9T5S\n1. percalation\n2. leavs\n3. jupitor\n4. sulhur\n",
      "Name: Kit\nCode: F-9T5S\n1. percolation\n2. leef\n3. jupiter\n4. sulpher\n",
    ]
    expect score_class(sentences, class) == CommandResult {
      stdout: """
        Jo: 4/4
          1. "percalation" is forgiven (spelling: percolation)
          2. "leavs" is forgiven (spelling: leaves)
          3. "jupitor" is forgiven (spelling: Jupiter)
          4. "sulhur" is forgiven (spelling: sulfur)
        Kit: 3/4
          2. "leef" isn't accepted (key: leaf)
          4. "sulpher" is forgiven (spelling: sulphur)

        """,
    }
  })
}

test "so is one for a hidden plural, and a paper that doesn't fit is still refused" with scenarios {
  with_tool(() => {
    sentences: List<Text> = [
      "Droplets make a [*cloud]. Such clouds drift.",
      "Wells reach an [aquifer].",
    ]
    class: List<Text> = [
      "Name: Lee\nCode: 3-93VW\n1. clowd\n3. aquifer\n",
      "Name: Mo\nCode: 3-93VW\n1. clouds\n2. aquafer\n",
      "Name: Nan\nCode: 3-93VW\n1. cluods\n2. aquifer\n",
    ]
    ran = score_class(sentences, class)
    expect ran.exit_code == 1 and ran.stderr.contains("no blank 3")
    expect ran.stdout == """
      Mo: 2/2
        2. "aquafer" is forgiven (spelling: aquifer)
      Nan: 2/2
        1. "cluods" is forgiven (spelling: clouds)

      """
  })
}

test "only score takes --forgive-slips, and its help says so" with scenarios {
  with_tool(() => {
    ran = run_command("{each("make", "terms")} water --forgive-slips")
    expect ran.exit_code == 2 and ran.stdout == "" and ran.stderr.contains("--forgive-slips")
    expect run_command("score --help").stdout.contains("--forgive-slips")
  })
}

test "every command refuses quotes around part of a term" with scenarios {
  with_tool(() => {
    write_file(
      "p",
      "Earth is warm.\nGases cause the [\"greenhouse\" effect]. The greenhouse effect warms it.\n",
    )
    write_file("answers", sample_answers)
    expect run_command(each("make p --sheets 1", "terms p", "score p answers"))
      == refusal(1, `p:2: there are quotes around only some of the words in: "greenhouse" effect`)
  })
}

test "a term is avoided if it's visible with quotes around part of it" with scenarios {
  with_tool(() => {
    write_file(
      "p",
      """
        Volcanoes line the ["Ring of Fire"].

        Water enters by [plants' roots].

        Gases cause the [greenhouse effect]. This “greenhouse” effect warms us.

        Plates carry [Earth's crust].
        """,
    )
    expect pages_of("make p --sheets 1 --blanks 3 --only keys") == [
      "Key to sheet 1    Code: B-SSY0\n\n  1. Ring of Fire\n  2. plants' roots\n  3. Earth's crust\n",
    ]
  })
}

test "a term is avoided if a word with another ending gives it away" with scenarios {
  with_tool(() => {
    write_file("p", "A [decomposer] decomposes dead leaves. A [hawk] hunts mice.\n")
    expect pages_of("make p --sheets 1 --only keys")
      == ["Key to sheet 1    Code: 2-1SWX\n\n  1. hawk\n"]

    write_file(
      "p",
      """
        Green [producers] produce food. A [conductor] conducts heat.

        Oil is less dense, so its [density] is low. A [larva] eats, as all larvae do.

        An [ion] forms ionic bonds. Rubbing makes [friction], or frictional force.

        A [planet] may have a plant, and [metal] a meter deep.
        """,
    )
    expect run_command("terms p --sheets 1 --blanks 8") == CommandResult {
      stdout: """
        producers: sheet 1
          Visible nearby: "produce" in paragraph 1
        conductor: sheet 1
          Visible nearby: "conducts" in paragraph 1
        density: sheet 1
          Visible nearby: "dense" in paragraph 2
        larva: sheet 1
          Visible nearby: "larvae" in paragraph 2
        ion: sheet 1
          Visible nearby: "ionic" in paragraph 3
        friction: sheet 1
          Visible nearby: "frictional" in paragraph 3
        planet: sheet 1
        metal: sheet 1

        """,
    }
  })
}

test "a term that's marked in several paragraphs leaves the others their turns" with scenarios {
  with_tool(() => {
    text = """
      All life is made of a [cell].

      Instructions are in the [nucleus].

      A membrane wraps each [cell].

      Proteins are needed.

      A microscope shows a [cell].
      """
    write_file("p", text)
    expect run_command("terms p --sheets 2 --blanks 1")
      == CommandResult { stdout: "cell: sheet 1\nnucleus: sheet 2\n" }

    write_file("p", text.replace("are needed", "come from a [ribosome]"))
    expect run_command("terms p --blanks 1 --seed 3").stdout.count(": sheet ") == 3
  })
}

test "Ada is scored though Ben's paper begins with a mistake" with scenarios {
  with_tool(() => {
    start = each("Name Ben\nCode: sjn1-v5yf", "Code: sjn1-v5yf\nName: Ben")
    write_file("answers", sample_answers.replace("Name: Ben\nCode: sjn1-v5yf", start))
    ran = run_command("score water answers")
    expect ran.exit_code == 1 and ran.stdout == "Ada: 9/9\n"
    expect ran.stderr.lines() == [
      `worksheets: answers:13: expected a line like "Name: Ada"`,
      "worksheets: couldn't score 1 paper",
    ]
  })
}

test "such a paper is reported once, and its answers are nobody else's" with scenarios {
  with_tool(() => {
    sentences: List<Text> = ["A low cloud is [fog].", "Frozen water is [ice]."]
    (code, answers) = ("Code: 3-NRPQ", "1. fog\n2. ice")
    no_colon: List<Text> = [
      "Name: Ada\n{code}\n1. fog\n",
      "Name Ben\n{code}\n2. ice\n",
      "Name: Cy\n{code}\n{answers}\n",
    ]
    first = score_class(sentences, no_colon, option: "")
    expect first.exit_code == 1 and first.stderr.starts_with("worksheets: a:5: ")
    expect first.stdout == "Ada: 1/2\n  2. no answer (key: ice)\nCy: 2/2\n"

    code_first: List<Text> = [
      "Name: Ada\n{code}\n{answers}",
      "{code}\nName: Ben\n{answers}",
      "Name: Cy\n{code}\n{answers}",
      code,
      "Name: Di\n{code}\n{answers}\n",
    ]
    second = score_class(sentences, code_first, option: "")
    expect second.exit_code == 1 and second.stderr.ends_with("couldn't score 2 papers\n")
    expect second.stdout == "Ada: 2/2\nCy: 2/2\nDi: 2/2\n"
  })
}

test "spaces beside a hyphen don't lose the point, but a minus sign still counts" with scenarios {
  with_tool(() => {
    sentences: List<Text> = [
      "Streams carry [runoff | run-off].",
      "Bones hold [carbon-14].",
      "Air cools to the [dew point | !boiling point].",
      "The count is [about 5].",
    ]
    class: List<Text> = [
      "Name: Ada\nCode: F-HDWR\n1. run - off\n2. carbon - 14\n3. dew- point\n4. about -5\n",
      "Name: Ben\nCode: F-HDWR\n1. run -off\n2. carbon- 14\n3. dew - piont\n4. about 5\n",
      "Name: Cy\nCode: F-HDWR\n1. run-off\n2. carbon -14\n3. boiling - point\n4. about 5\n",
    ]
    expect score_class(sentences, class) == CommandResult {
      stdout: """
        Ada: 3/4
          4. "about -5" isn't accepted (key: about 5)
        Ben: 4/4
          3. "dew - piont" is forgiven (spelling: dew point)
        Cy: 2/4
          2. "carbon -14" isn't accepted (key: carbon-14)
          3. "boiling - point" is a tempting wrong choice (key: dew point)

        """,
    }

    expect score_class(sentences, class[..2], option: "") == CommandResult {
      stdout: """
        Ada: 3/4
          4. "about -5" isn't accepted (key: about 5)
        Ben: 3/4
          3. "dew - piont" isn't accepted (key: dew point)

        """,
    }
  })
}

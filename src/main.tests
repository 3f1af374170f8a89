// These tests run the real main on a simulated machine, and cover what the commands have in common.
// Each command's own tests are in a file like make_command.tests, which uses the helpers here.
import server/scenarios { CommandResult, run_command, start_command, write_file }

pub const water_cycle: Str = embed "../examples/water-cycle.txt"
pub const sample_answers: Str = embed "../examples/answers.txt"
pub const three_terms = "The [*sun] is hot. The [ocean] is wide. [ * Fog] is damp.\n"

pub fn with_tool(scene: fn()) {
  files: List<(Str, Str)> = [("water", water_cycle), ("tiny", "Ice is a [solid | !gas].")]
  scenarios.run(main, autostart: false, files: files.map(x => (x.0, x.1.bytes)), scene)
}

pub fn refusal(exit_code: u8, message: Str) -> CommandResult {
  CommandResult { exit_code, stderr: "worksheets: {message}\n" }
}

pub fn pages_of(arguments: Str) -> List<Text> {
  ran = run_command(arguments)
  expect ran.exit_code == 0 and ran.stderr == ""
  ran.stdout.split_text("\n\u{c}").map(page => copy page)
}

test "every command refuses a term that's split at the end of a line" with scenarios {
  with_tool(() => {
    (text, line) = each(
      ("The sun causes [evaporation].\nHeat speeds up evapo-\nration.\n", 2),
      ("Air holds [water-\nvapor].\n", 1),
      ("The sun is hot.\nIt causes [evapo\u{ad}\nration].\n", 2),
    )

    write_file("split", text)
    write_file("answers", sample_answers)
    ran = run_command(each("make split --sheets 1", "terms split", "score split answers"))
    expect ran.exit_code == 1 and ran.stdout == ""
    expect ran.stderr.starts_with("worksheets: split:{line}: ") and ran.stderr.contains("hyphen")
  })
}

test "every command refuses quotes around part of a term" with scenarios {
  with_tool(() => {
    write_file(
      "p",
      "Earth is warm.\nGases cause the [\"greenhouse\" effect]. The greenhouse effect warms it.\n",
    )
    write_file("answers", sample_answers)
    expect run_command(each("make p --sheets 1", "terms p", "score p answers"))
      == refusal(1, `p:2: there are quotes around only some of the words in: "greenhouse" effect`)
  })
}

test "stars that clash are refused first, then too few blanks, and then too many" with scenarios {
  with_tool(() => {
    write_file("clash", "Air holds [*water vapor].\n\nRivers carry [*water] to the coast.\n")
    write_file("three", three_terms)
    write_file("tight", "The [*water], [water vapor] and [water cycle].")
    clash = `clash:3: "water vapor" and "water" can't share a sheet. Star only one of them`
    (arguments, message) = each(
      ("clash", clash),
      ("clash --blanks 1", clash),
      ("clash --blanks 9", clash),
      (
        "three --blanks 1",
        "a sheet needs a blank for each of the 2 starred terms. Ask for more, or star fewer",
      ),
      (
        "tight --blanks 2",
        "found room for only 1 blank on a sheet. Ask for fewer, or mark more terms",
      ),
    )

    expect run_command("{each("make", "terms")} {arguments}") == refusal(1, message)
  })
}

test "only score takes --forgive-slips, and its help says so" with scenarios {
  with_tool(() => {
    ran = run_command("{each("make", "terms")} water --forgive-slips")
    expect ran.exit_code == 2 and ran.stdout == "" and ran.stderr.contains("--forgive-slips")
    expect run_command("score --help").stdout.contains("--forgive-slips")
  })
}

test "a reader that goes away ends the tool with 141" with scenarios {
  with_tool(() => {
    process = start_command("make water")
    process.close_output()
    expect process.wait_for_exit(1m) == 141
  })
}

const readme: Str = embed "../README.md"
const short_passage: Str = embed "../examples/short.txt"
const short_answers: Str = embed "../examples/short-answers.txt"

fn is_in_readme(command: Str, output: Str) -> Bool {
  shown = output.lines().map(line => if line.is_empty() { "\n" } else { "    {line}\n" })
  readme.contains("\n    $ {command}\n{shown.join("")}\n")
}

test "the example in README.md runs as it's shown" with scenarios {
  with_tool(() => {
    (passage_file, answers_file) = ("examples/short.txt", "examples/short-answers.txt")
    write_file(passage_file, short_passage)
    write_file(answers_file, short_answers)
    expect is_in_readme("cat {passage_file}", short_passage)
    expect is_in_readme("cat {answers_file}", short_answers)

    arguments = each(
      "make {passage_file} --sheets 1 --blanks 3 --only sheets",
      "make {passage_file} --sheets 1 --blanks 3 --only keys",
      "score {passage_file} {answers_file}",
    )

    [printed] = pages_of(arguments) else panic("each of these prints one page")
    expect is_in_readme("tmp/worksheets {arguments}", printed)
  })
}

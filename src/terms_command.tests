// These tests run `terms` on a simulated machine, and compare it with `make`.
import server/scenarios { CommandResult, run_command, write_file }
import ./main { pages_of, water_cycle, with_tool }

test "terms says where each term went, and what may keep it off a sheet" with scenarios {
  with_tool(() => {
    write_file(
      "p",
      """
        Air holds [*water vapor]. This change is [condensation]. It condenses on [dust].

        Rivers carry [water] to the coast.
        """,
    )
    expect run_command("terms p --sheets 2 --blanks 2") == CommandResult {
      stdout: """
        *water vapor: sheets 1, 2
          Clashes with: water
        condensation: sheet 2
          Visible nearby: "condenses" in paragraph 1
        dust: sheet 1
        water: no sheet
          Clashes with: water vapor
          Visible nearby: "water" in paragraph 1

        """,
    }

    expect run_command("terms p --only keys").exit_code == 2
  })
}

fn keys_with(term: Str, keys: [Text]) -> Text {
  numbers = List
    .filled_by(keys.size, at => at + 1)
    .filter(number => keys[number - 1].contains(". {term}\n"))
    .map(number => "{number}")
  match numbers.size {
    0 => "no sheet"
    1 => "sheet {numbers[0]}"
    else => "sheets {numbers.join(", ")}"
  }
}

test "terms names the sheets that make asks for each term on, and refuses and warns alike"
    with scenarios {
  with_tool(() => {
    write_file("starred", water_cycle.replace("[cond", "[*cond") + "\nSo [*fog] is a [cloud].\n")
    write_file("plain", "Ice.")
    write_file("open", "[Ice.")
    file = each("water", "starred", "tiny", "plain", "open", "missing")
    options =
      each("", " --seed -7 --sheets 5", " --blanks 2", " --blanks 17 --sheets 4", " --blanks 99")
    (made, listed) =
      (run_command("make {file}{options} --only keys"), run_command("terms {file}{options}"))
    expect listed.exit_code == made.exit_code and listed.stderr == made.stderr
    expect listed.stdout.is_empty() == made.stdout.is_empty()

    keys = made.stdout.split_text("\n\u{c}").map(page => copy page)
    var named = 0
    for line in listed.stdout.lines() {
      if line.starts_with(" ") { continue }
      (term, where_it_went) = line.trim_prefix("*").cut_text(": ")
      expect where_it_went == keys_with(term, keys)
      named += made.stdout.count(". {term}\n")
    }

    expect named == made.stdout.count(". ")
  })
}

test "a term is avoided if a word with another ending gives it away" with scenarios {
  with_tool(() => {
    write_file("p", "A [decomposer] decomposes dead leaves. A [hawk] hunts mice.\n")
    expect pages_of("make p --sheets 1 --only keys")
      == ["Key to sheet 1    Code: 2-1SWX\n\n  1. hawk\n"]

    write_file(
      "p",
      """
        Green [producers] produce food. A [conductor] conducts heat.

        Oil is less dense, so its [density] is low. A [larva] eats, as all larvae do.

        An [ion] forms ionic bonds. Rubbing makes [friction], or frictional force.

        A [planet] may have a plant, and [metal] a meter deep.
        """,
    )
    expect run_command("terms p --sheets 1 --blanks 8") == CommandResult {
      stdout: """
        producers: sheet 1
          Visible nearby: "produce" in paragraph 1
        conductor: sheet 1
          Visible nearby: "conducts" in paragraph 1
        density: sheet 1
          Visible nearby: "dense" in paragraph 2
        larva: sheet 1
          Visible nearby: "larvae" in paragraph 2
        ion: sheet 1
          Visible nearby: "ionic" in paragraph 3
        friction: sheet 1
          Visible nearby: "frictional" in paragraph 3
        planet: sheet 1
        metal: sheet 1

        """,
    }
  })
}

test "more words count as visible than make terms clash" with scenarios {
  with_tool(() => {
    write_file(
      "p",
      """
        Plants are [biotic]. Rocks are [abiotic].

        A [decomposer] eats. Wood [decomposes].

        Heat causes [*evaporation]. A puddle [evaporates].
        """,
    )
    expect run_command("terms p --sheets 1 --blanks 5") == CommandResult {
      stdout: """
        biotic: sheet 1
          Visible nearby: "abiotic" in paragraph 1
        abiotic: sheet 1
        decomposer: sheet 1
          Visible nearby: "decomposes" in paragraph 2
        decomposes: sheet 1
          Visible nearby: "decomposer" in paragraph 2
        *evaporation: sheet 1
          Clashes with: evaporates
          Visible nearby: "evaporates" in paragraph 3
        evaporates: no sheet
          Clashes with: evaporation
          Visible nearby: "evaporation" in paragraph 3

        """,
    }
  })
}

test "a term that's marked in several paragraphs leaves the others their turns" with scenarios {
  with_tool(() => {
    text = """
      All life is made of a [cell].

      Instructions are in the [nucleus].

      A membrane wraps each [cell].

      Proteins are needed.

      A microscope shows a [cell].
      """
    write_file("p", text)
    expect run_command("terms p --sheets 2 --blanks 1")
      == CommandResult { stdout: "cell: sheet 1\nnucleus: sheet 2\n" }

    write_file("p", text.replace("are needed", "come from a [ribosome]"))
    expect run_command("terms p --blanks 1 --seed 3").stdout.count(": sheet ") == 3
  })
}

// These tests run `make` on a simulated machine.
import server/scenarios { CommandResult, run_command, write_file }
import ./main { pages_of, refusal, three_terms, with_tool }

// Pages and seeds

test "the sheets come first and then their keys, each on its own page" with scenarios {
  with_tool(() => {
    all = pages_of("make water")
    expect all.map(page => copy page.cut_text("    Code: ").0)
      == ["Sheet 1", "Sheet 2", "Sheet 3", "Key to sheet 1", "Key to sheet 2", "Key to sheet 3"]
    expect pages_of("make water --only sheets") + pages_of("make water --only keys") == all
  })
}

test "the seed decides the sheets" with scenarios {
  with_tool(() => {
    sheets = pages_of("make water --seed -7 --only sheets")
    expect pages_of("make water --seed -7 --only sheets --sheets 5")[..3] == sheets
    expect pages_of("make water --seed 8 --only sheets") != sheets
  })
}

// A teacher who has lost a key makes it again from the seed, perhaps with a later version.
test "the sample answers are for the sheets that the default seed gives" with scenarios {
  with_tool(() => {
    codes = pages_of("make water --only keys").map(page => copy page.lines()[0].last_bytes(9))
    expect codes[..2] == ["5BE2-A1JJ", "SJN1-V5YF"]
  })
}

test "a repeated sheet is pointed out" with scenarios {
  with_tool(() => {
    ran = run_command("make tiny --sheets 2")
    expect ran.exit_code == 0 and ran.stdout.count("Ice is a (1)____") == 2
    expect ran.stderr == "worksheets: sheet 2 has the same blanks as sheet 1\n"
  })
}

test "a repeated sheet has the same code and key" with scenarios {
  with_tool(() => {
    write_file("p", "Ice is a [solid | !gas].\n")
    ran = run_command("make p --sheets 2 --only keys")
    expect ran.exit_code == 0 and ran.stderr.contains("same blanks")
    expect ran.stdout == """
      Key to sheet 1    Code: 1-BXAD

        1. solid

      \u{c}Key to sheet 2    Code: 1-BXAD

        1. solid

      """
  })
}

test "terms take turns beside a star, though one is marked in three paragraphs" with scenarios {
  with_tool(() => {
    write_file(
      "p",
      """
        The [*sun] is hot.

        All life is made of a [cell].

        Instructions are in the [nucleus].

        A membrane wraps each [cell].

        Proteins come from a [ribosome].

        A microscope shows a [cell].

        Plants store sap in a [vacuole].
        """,
    )
    expect run_command("make p --sheets 5 --blanks 3 --seed 4 --only keys") == CommandResult {
      stdout: """
        Key to sheet 1    Code: 52-9J9T

          1. sun
          2. nucleus
          3. vacuole

        \u{c}Key to sheet 2    Code: K-7BD0

          1. sun
          2. cell
          3. ribosome

        \u{c}Key to sheet 3    Code: 51-5DRZ

          1. sun
          2. nucleus
          3. cell

        \u{c}Key to sheet 4    Code: H2-EYMJ

          1. sun
          2. ribosome
          3. vacuole

        \u{c}Key to sheet 5    Code: 92-ZX63

          1. sun
          2. cell
          3. vacuole

        """,
    }
  })
}

test "make says why it can't make sheets" with scenarios {
  with_tool(() => {
    write_file("plain", "Ice.")
    write_file("both", "Ice.\nIt's [solid | !Solid].")
    expect run_command("make plain")
      == refusal(1, "plain has no marks. Put brackets around a term, as in [evaporation]")
    expect run_command("make both")
      == refusal(1, `both:2: "Solid" is both a wrong choice and an accepted answer for "solid"`)
    write_file("form", "Plants need light.\nA [leaf | =green leaves] takes it in.\n")
    expect run_command("make form")
      == refusal(1, `form:2: the form "green leaves" must have as many words as "leaf"`)
    expect run_command("make tiny --blanks 2")
      == refusal(1, "found room for only 1 blank on a sheet. Ask for fewer, or mark more terms")
    expect run_command("make missing") == refusal(2, "missing: no such file or folder")
    expect run_command("make tiny --blanks 0").exit_code == 2
  })
}

test "a wrong choice is refused if another of the term's marks accepts it" with scenarios {
  with_tool(() => {
    write_file("p", "Air is a [gas | vapor].\n\nSteam is a [gas | !Vapor].\n")
    ran = run_command("make p")
    expect ran.exit_code == 1 and ran.stderr.contains("p:3:")
    expect ran.stdout == ""
  })
}

// What a sheet shows

test "a named form is hidden, listed in the key and accepted, but nothing is guessed from it"
    with scenarios {
  with_tool(() => {
    write_file("leaf", "A [leaf | =leaves] is green. Leaves fall. Birds leave.\n")
    expect pages_of("make leaf --sheets 1 --only sheets")[0] == """
      Sheet 1    Code: 1-ZHPZ

      Name: ____________________________    Date: ______________

      Fill in each blank from the word bank. Blanks with the same number are the
      same term.

      A (1)______________ is green. (1)______________ fall. Birds leave.

      Word bank
      ---------
      * leaf

      """

    write_file("cell", "Each cell has a [nucleus | =nuclei]. Some have two nuclei.\n")
    expect pages_of("make cell --sheets 1 --only keys")
      == ["Key to sheet 1    Code: 1-SKFF\n\n  1. nucleus\n     Also accept: nuclei\n"]

    write_file("leaf", "A [leaf | =leaves] is green.\n\nOne [leaf] fell.\n")
    write_file(
      "answers",
      "Name: Ada\nCode: 2-ZHPZ\n1. Leaves\n\nName: Ben\nCode: 2-ZHPZ\n1. leave\n",
    )
    expect run_command("score leaf answers")
      == CommandResult { stdout: "Ada: 1/1\nBen: 0/1\n  1. \"leave\" isn't accepted (key: leaf)\n" }
  })
}

test "escaped signs are printed plainly, and a list is run together" with scenarios {
  with_tool(() => {
    write_file(
      "p",
      """
        # Atoms

        The atomic
        \\# counts each [proton | !neutron].\\[1\\]

        Steps:
        1. Count.
        2. Check.
        """,
    )
    expect run_command("make p --sheets 1 --only sheets") == CommandResult {
      stdout: """
        Sheet 1    Code: 1-6XWB

        Name: ____________________________    Date: ______________

        Fill in each blank from the word bank. You won't need every word.

        Atoms
        -----

        The atomic # counts each (1)______________.[1]

        Steps: 1. Count. 2. Check.

        Word bank
        ---------
        * neutron  * proton

        """,
    }
  })
}

test "a key keeps only the capitals that belong to a term" with scenarios {
  with_tool(() => {
    write_file(
      "p",
      """
        [Magma] rises. [DNA] twists. [Fe] rusts. [Newton | Newton] sat.
        [Mercury] is small, and we can see Mercury at dusk.
        """,
    )
    expect run_command("make p --sheets 1 --blanks 5 --only keys") == CommandResult {
      stdout: """
        Key to sheet 1    Code: Z-0N9X

          1. magma
          2. DNA
          3. Fe
          4. Newton
          5. Mercury

        """,
    }
  })
}

test "a hyphen that ends a line but splits no term is printed, with a space after it"
    with scenarios {
  with_tool(() => {
    write_file("cloud", "A [cloud] has short-\nand long-term effects.\n")
    expect pages_of("make cloud --sheets 1 --only sheets")[0] == """
      Sheet 1    Code: 1-P8GG

      Name: ____________________________    Date: ______________

      Fill in each blank from the word bank.

      A (1)______________ has short- and long-term effects.

      Word bank
      ---------
      * cloud

      """
  })
}

test "a starred term is asked for though it's visible, and the star isn't printed" with scenarios {
  with_tool(() => {
    write_file("p", "# Clouds\n\nA [*cloud | !rainbow] is white.\n\nThe [sun] is hot.\n")
    [sheet, key] = pages_of("make p --sheets 1 --blanks 1") else panic("a sheet has one key")
    expect sheet == """
      Sheet 1    Code: 1-P8GG

      Name: ____________________________    Date: ______________

      Fill in each blank from the word bank. You won't need every word.

      Clouds
      ------

      A (1)______________ is white.

      The sun is hot.

      Word bank
      ---------
      * cloud    * rainbow

      """

    expect key == """
      Key to sheet 1    Code: 1-P8GG

        1. cloud
           Still visible nearby: "Clouds" in a heading

      """

    write_file("p", three_terms)
    expect pages_of("make p --sheets 1 --only keys")
      == ["Key to sheet 1    Code: 7-3MFS\n\n  1. sun\n  2. ocean\n  3. fog\n"]

    write_file(
      "p",
      "A [*cloud] forms.\n\nEach cloud is wet.\n\nThe [sun] sets.\n\nOne [cloud] is dark.\n",
    )
    expect pages_of("make p --sheets 1 --blanks 1 --only keys")
      == ["Key to sheet 1    Code: 4-P8GG\n\n  1. cloud\n"]
  })
}

test "a term is avoided if it's visible with quotes around part of it" with scenarios {
  with_tool(() => {
    write_file(
      "p",
      """
        Volcanoes line the ["Ring of Fire"].

        Water enters by [plants' roots].

        Gases cause the [greenhouse effect]. This “greenhouse” effect warms us.

        Plates carry [Earth's crust].
        """,
    )
    expect pages_of("make p --sheets 1 --blanks 3 --only keys") == [
      "Key to sheet 1    Code: B-SSY0\n\n  1. Ring of Fire\n  2. plants' roots\n  3. Earth's crust\n",
    ]
  })
}

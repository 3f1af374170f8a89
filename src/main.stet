// The command line. Only this module reads files or prints.
import cli
import io
import system
import ./batch { Batch, Count, Worksheet }
import ./lines { Problem }
import ./papers { Entry }
import ./passage { Passage }
import ./score
import ./terms

// Makes fill-in-the-blank worksheets from a passage with marks like [term | also right | !wrong].
type Command =
  | make(passage: cli.File, BatchOptions, PageOptions)  // print worksheets, and then their keys
  | terms(passage: cli.File, BatchOptions)  // list the sheets that ask for each term
  | score(passage: cli.File, answers: cli.File, ScoreOptions)  // score a file of typed answers

data BatchOptions {
  sheets: Count = 3,  // how many worksheets to make
  blanks: Count?,     // how many blanks each has (default: starred terms + half the rest, up to 10)
  seed: Int = 1,      // any whole number; the same one gives the same sheets
}

data PageOptions {
  only: Pages?,  // print just the sheets, or just the keys
}

type Pages = sheets | keys

data ScoreOptions {
  // forgive one letter added, left out, changed or swapped in a word of five letters or more
  forgive_slips: Bool,
}

Command is cli.Cli
BatchOptions is cli.Cli
PageOptions is cli.Cli { only as "--only" }
ScoreOptions is cli.Cli

// The ways that a run can fail. Each one holds the message for the user.
type Failure = bad_input(Text) | read_failed(Text) | write_failed(Text)

fn warn(message: Str) { io.print_error("worksheets: {message}") }

fn read_text(file: cli.File) -> Text {
  io.read_text(file.path()) catch e { fail Failure.read_failed(e.unquoted()) }
}

fn describe(problem: Problem, file: cli.File) -> Text {
  "{file.text()}:{problem.line}: {problem.message}"
}

fn read_passage(file: cli.File) -> Passage {
  text = read_text(file)
  Passage.read(text) catch e { fail Failure.bad_input(describe(e, file)) }
}

// A form feed starts a new page, so that a key never shares one with a student's sheet.
fn print_page(page: Str, edit is_first: Bool) {
  print(if is_first { page } else { "\n\u{c}{page}" })
  is_first = false
}

fn print(text: Str) {
  io.with_stdout(add => add(text)) catch e {
    fail Failure.write_failed("the output is incomplete: {e.text()}")
  }
}

// `make` and `terms` both get their sheets from these two, so they refuse and warn alike.
fn start_batch(source: Passage, file: cli.File, options: BatchOptions) -> Batch {
  Batch(source, options.seed, options.blanks) catch e {
    fail Failure.bad_input(match e {
      :no_marks => "{file.text()} has no marks. Put brackets around a term, as in [evaporation]"
      :stars_clash(pair) => {
        message =
          "\"{pair.earlier}\" and \"{pair.later}\" can't share a sheet. Star only one of them"
        describe(Problem { line: pair.line, message }, file)
      }
      :too_few_blanks(star_count) => {
        needed = "a blank for each of the {star_count} starred terms"
        "a sheet needs {needed}. Ask for more, or star fewer"
      }
      :too_many_blanks(capacity) => {
        room = capacity.with_noun("blank", "blanks")
        "found room for only {room} on a sheet. Ask for fewer, or mark more terms"
      }
    })
  }
}

fn next_sheet(edit sheets: Batch) -> Worksheet {
  made = sheets.make_next()
  if made.repeats is some(earlier) {
    warn("sheet {made.number} has the same blanks as sheet {earlier}")
  }

  made
}

fn make(file: cli.File, options: BatchOptions, only: Pages?) {
  source = read_passage(file)
  var sheets = start_batch(source, file, options)
  var keys = List<Text>(), is_first = true
  for _ in 0..options.sheets {
    made = next_sheet(edit sheets)
    if only != :keys { print_page(made.student_page, edit is_first) }
    if only != :sheets { keys.push(made.key_page) }
  }

  for key in keys { print_page(key, edit is_first) }
}

fn list_terms(file: cli.File, options: BatchOptions) {
  source = read_passage(file)
  var sheets = start_batch(source, file, options)
  var chosen = List<List<Size>>()
  for _ in 0..options.sheets { chosen.push(next_sheet(edit sheets).blanks) }
  print(terms.report(source, sheets, chosen))
}

fn report_for(source: Passage, entry: Entry, options: ScoreOptions) -> Text {
  match entry {
    :paper(paper) => score.report(source, paper, options.forgive_slips)
    :unreadable(problem) => fail problem
  }
}

// One student's mistake doesn't hold up the rest of the class.
fn score_papers(passage_file: cli.File, answers_file: cli.File, options: ScoreOptions) {
  source = read_passage(passage_file)
  entries = papers.read(read_text(answers_file))
  if entries.is_empty() {
    fail Failure.bad_input("{answers_file.text()} has no answers")
  }

  var unscored = 0
  for entry in entries {
    report = report_for(source, entry, options) catch problem {
      warn(describe(problem, answers_file))
      unscored += 1
      continue
    }

    print(report)
  }

  if unscored > 0 {
    fail Failure.bad_input("couldn't score {unscored.with_noun("paper", "papers")}")
  }
}

fn run(command: Command) {
  match command {
    :make(file, options, pages) => make(file, options, pages.only)
    :terms(file, options) => list_terms(file, options)
    :score(passage_file, answers_file, options) => score_papers(passage_file, answers_file, options)
  }
}

fn main() -> u8 {
  command = cli.read<Command>("worksheets") catch e { return cli.report(e) }
  run(command) catch failure {
    (exit_code, message) = match failure {
      :bad_input(message) => (u8(1), message)
      :read_failed(message) => (u8(2), message)
      :write_failed(message) => (u8(3), message)
    }

    return io.report(exit_code, "worksheets: {system.unquoted_line(message)}")
  }

  0
}

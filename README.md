# worksheets

This command is for a teacher who wants fill-in-the-blank worksheets from a science passage. You
mark the terms that could be blanks. It makes several different sheets, each with a word bank and a
key, and avoids blanks that give one another away. It can then score your students' typed answers.

## An example
Build the program once, in this folder, with `stet build -o tmp/worksheets`.

In the passage, each term is in brackets. Another right answer follows `|`, and a tempting wrong one
follows `| !`.

    $ cat examples/short.txt
    # Water on the Move

    The sun heats the sea, and some water [evaporates | !melts].
    High up, it cools and forms a [cloud | !rainbow]. When clouds
    grow heavy, they drop [rain | snow | !sand]. The water may
    freeze into a river of ice called a [glacier | !iceberg].

`make` turns the passage into a sheet.

    $ tmp/worksheets make examples/short.txt --sheets 1 --blanks 3 --only sheets
    Sheet 1    Code: D-584N

    Name: ____________________________    Date: ______________

    Fill in each blank from the word bank. You won't need every word.

    Water on the Move
    -----------------

    The sun heats the sea, and some water (1)______________. High up, it cools
    and forms a cloud. When clouds grow heavy, they drop (2)______________. The
    water may freeze into a river of ice called a (3)______________.

    Word bank
    ---------
    * evaporates  * glacier     * iceberg     * melts       * rain
    * sand

The same options give the same sheet, so this prints its key.

    $ tmp/worksheets make examples/short.txt --sheets 1 --blanks 3 --only keys
    Key to sheet 1    Code: D-584N

      1. evaporates
      2. rain
         Also accept: snow
      3. glacier

A student types their name, the sheet's code and their answers, and `score` checks them.

    $ cat examples/short-answers.txt
    Name: Ada
    Code: D-584N
    1. Evaporates
    2. snow
    3. iceberg

    $ tmp/worksheets score examples/short.txt examples/short-answers.txt
    Ada: 2/3
      3. "iceberg" is a tempting wrong choice (key: glacier)

For a class, run `tmp/worksheets make` with just your passage's file, which prints three sheets and
then their keys. The rest of this page has the limits that you may meet, the finer rules, and what's
proved and what's only tested. NOTES.md has the rules for rarer cases.

## Limits that you may meet
- Case never counts, so TT, Tt and tt are one term.
- A pasted footnote like "[1]" is a mark, unless it's written `\[1\]`. Stars don't make italics, so
  `[*Homo sapiens*]` is a starred term that ends in "*".
- A line that begins with "# " is a heading, unless it's written `\#`. Lists are run together, like
  the lines of any paragraph.
- `--forgive-slips` can pass an opposite, like "abiotic" for `[biotic]`, or any other real word
  that's one slip away, unless it's listed as wrong or could be in the bank.
- A term in a starred term's sentence may get no turn. Rarely, a sheet repeats or has a giveaway
  though a better set of blanks is left.
- One byte that isn't UTF-8 stops a whole file from being read.

## Marking a passage
Write UTF-8 text, with a blank line between paragraphs, and put brackets around each term that could
be a blank. Other accepted answers follow a `|`, and tempting wrong ones follow `| !`.

    # The Water Cycle

    Sunlight turns liquid water into [water vapor | vapor | !smoke | !oxygen].
    It cools and forms a [cloud | !rainbow]. Clouds bring [rain].

List a term's choices once, and all of its marks share them. For a plain bracket, write `\[` or
`\]`.

An irregular plural is hidden only if it's named. After a `|`, an `=` before some words names
another form of the term, as in `[leaf | =leaves]` or `[cell nucleus | =cell nuclei]`. A mark may
name several, each with as many words as the term. All of the term's blanks hide and accept them,
but no plural or singular is guessed from one. A lone `=` is an ordinary answer.

A term can't be split by a hyphen at the end of a line, as "evapo-" and "ration" or "water-" and
"vapor" are in text that's pasted from a book. When a line ends in a letter and a hyphen, every
command refuses the passage and names that line if:
- the break is in the middle of a mark's term or of one of its choices; or
- joining the two lines, with the hyphen or without it, would make an appearance across the break of
  a term that's marked in that paragraph. Plurals and named forms count.

Any other hyphen at the end of a line is kept, with a space after it, as in "short- and long-term".
An invisible soft hyphen that ends a line is refused in the same places, and is otherwise dropped.

Quotes can go around a whole term or choice, as in `["Ring of Fire"]`, and aren't part of it. If
they're around only some of its words, as in `["greenhouse" effect]`, every command refuses the
passage and names the mark's line. That goes for single and double quotes, straight or curly, but
not for apostrophes. An unmarked `"greenhouse" effect` isn't hidden, but counts as visible nearby.

## Making sheets
`make` prints the sheets and then their keys, each on its own page. Unless you say otherwise, there
are 3 sheets from seed 1, with half of the blanks that would fit, up to 10. `--sheets` and
`--blanks` change those numbers, and another `--seed` gives other sheets. `--only sheets` or
`--only keys` prints just those pages.

    tmp/worksheets make examples/water-cycle.txt --seed 7 --sheets 4 --blanks 6 --only keys

- A blank hides its term all through its paragraph under one number, regular plurals and named forms
  included.
- Blanks that overlap, share an answer or suggest each other, like "water" and "water vapor",
  *clash*. They're never on the same sheet.
- A blank has a *giveaway* if its answer or a related word is still visible nearby, and is then
  avoided. If it's needed to fill a sheet, or to make it differ from the others, the key says what's
  visible and where.
- Related words are guessed from their spelling. Among others, two words are related if they're the
  same once each has lost one of these endings, or none: e, es, s, ed, ing, er, ers, or, ors, al,
  ic, ity, ism. What's left must have four letters or more, or be the answer's whole word of three.
  The guess misses some relatives, like "erode" for `[erosion]`, and reports some chance likenesses,
  like "started" for `[star]`.
- Blanks are spread out, and terms take turns from sheet to sheet. A turn belongs to the term,
  whichever paragraph it's blanked in, and a term's paragraphs take turns too. With one blank a
  sheet, and no star, giveaway or clash, no term has a second turn before each has had one.

## Starring the terms that matter
`terms` shows where each term went, so that you needn't read every key. It takes `--sheets`,
`--blanks` and `--seed`, and describes the sheets that `make` would print with the same options.

    $ tmp/worksheets terms examples/water-cycle.txt
    sun: sheets 1, 2
    ...
    condensation: no sheet
      Visible nearby: "condenses" in paragraph 2

"Visible nearby" means that the term has a giveaway in every paragraph where it's marked, and lists
those for the first. "Clashes with" lists the terms that can't share a sheet with it, in at least
one of the places where they're marked.

To have a term on every sheet, put a `*` at the start of any one of its marks, as in
`[*condensation | !freezing]`. A `*` anywhere else, or as the whole term, is plain text. Run `terms`
again, and when you like what it shows, run `make` with the same options.

    *condensation: sheets 1, 2, 3
      Visible nearby: "condenses" in paragraph 2

- A starred term is asked for even if its answer is visible. If it's marked in several paragraphs,
  one without a giveaway is preferred.
- `--blanks` counts the starred terms too. Without it, a sheet has the starred terms and half of the
  others that fit beside them. The others stop at 10 blanks in all, but stars can go beyond that.
- `make` and `terms` print nothing if two starred terms clash, if `--blanks` is less than the number
  of starred terms, or if there's no room for that many blanks with the starred terms among them.
- `score` ignores stars, so you can change them after printing. The same seed may then give other
  sheets, so print the keys first.

## Scoring
Each sheet has a code, so scoring doesn't need the seed. Put all of the students in one file:

    Name: Ada
    Code: 5BE2-A1JJ
    1. sun
    2. evaporation

A `Name:` line begins a paper, and its `Code:` line has to come next. A `Code:` line that comes
after a paper's answers begins the next paper too, together with the line before it if that's not an
answer, like `Name Ben`. A `Name:` line right after such a code belongs to the same paper, unless it
has a code of its own next. That paper isn't scored, and is reported once, at its first line. The
papers around it are still scored. Blank lines don't count.

Case, extra spaces, a hyphen in place of a space and final punctuation don't matter, but spelling
does, so "run-off" isn't "runoff" unless you list it. You can add an accepted answer to the passage
and score again. Adding or removing marks or paragraph breaks can make old codes stop working. So
can new wording or a newly named form, if any paragraph used a term before marking it when the
sheets were printed. Keep the passage that you printed from.

An answer that matches none of its blank's choices is read again, without the spaces beside any
hyphen that's between two words. So "run - off" is judged as "run-off", unless "run - off" could
itself be in the sheet's bank. A hyphen after a space and right before a digit is a minus sign, so
"about -5" isn't "about 5". The report always quotes what was typed.

If you aren't grading spelling, add `--forgive-slips`. An answer that's one slip away from an
accepted one then earns its point, and gets a line with the right spelling.

    $ tmp/worksheets score examples/water-cycle.txt examples/answers.txt --forgive-slips
    Ada: 9/9
    Ben: 7/9
      2. "oxygen" is a tempting wrong choice (key: water vapor)
      7. "precipatation" is forgiven (spelling: precipitation)
      9. no answer (key: infiltration)

- A slip is one letter added, left out or changed, or two letters beside each other swapped. An
  answer may have only one. A space, a digit or a symbol isn't a letter, so "run off" is no slip for
  "runoff".
- It has to be inside a word that has at least five letters and no digit in the accepted answer. So
  "clod" is a slip for "cloud", but "rian" isn't one for "rain".
- The term, its forms and its listed answers all count. If several are one slip away, the line gives
  the first on the key.
- A blank's wrong choice is never forgiven, and nor is a word that could be in the sheet's bank. So
  to keep "nitrite" from passing for "nitrate", write `[nitrate | !nitrite]`.

## Exit codes
The exit code is 1 for a mistake in a file, stars that clash, or too many or too few blanks, 2 for a
wrong option or a file that can't be read, and 3 if output was lost.

## What's proved, and what's only tested
A rule that's proved has been checked by the compiler for every input, while one that's tested has
been tried on examples. These rules are proved for every passage that's accepted, starting from its
words and marks:
- **Choices.** Each mark makes a blank, and each blank has a mark. A blank accepts just its term,
  the forms and answers that you gave for it, and any form that one of the term's blanks hides. Its
  wrong choices are just the listed ones, and none of them is also accepted.
- **Gaps.** Each gap's number leads to the term that was there, each answer in the key has a gap,
  and every other word of the passage is unchanged.
- **Hiding.** Every appearance of a blank's term in its paragraph is hidden, and so are its named
  forms and its regular plural or singular, as in "clouds", "branches" and "bodies". That goes by
  spelling alone, so `[leaves]` hides the verb "leave". It leaves out other plurals, like "larvae"
  and "quizzes", and those of very short words, like "pH".
- **Planning.** A sheet has as many blanks as were asked for, and no two of them overlap or accept
  each other's term.
- **Stars.** Every sheet has a blank for each term that has a star in any of its marks. Two passages
  with the same blanks give any paper the same points, whatever their stars.
- **Where a term went.** Among the sheets that it's given, `terms` finds exactly those that have a
  blank for the term.
- **Giveaways.** When a paragraph is searched for an answer, the exact answer is never missed.
- **The bank.** A sheet's bank has exactly one right word for each blank.
- **The pages.** Each appearance of a blank's term is printed as a gap of its own, with the number
  that its answer has on the key. The sheet and the key carry the same code, and it leads back to
  their blanks, in order, while the passage is unchanged.
- **Scores.** A paper is scored exactly when its code is recognized and its numbers fit that sheet,
  with none repeated. The score is one point for each answer that its blank accepts, as it's typed
  or when it's read again. Reading it again never costs a point. Typing one of the blank's wrong
  choices, or a word from the bank that it doesn't accept, never earns one. Sheets with the same
  terms in the same order give any paper the same score, with or without `--forgive-slips`.
- **Slips.** `--forgive-slips` adds a point for each forgiven answer, and takes none away. Each one
  gets a line with its number and what was typed. A miss is forgiven exactly when it's one slip from
  an accepted answer, unless it's one of the blank's wrong choices or could be in the bank. So no
  word that's in the bank is forgiven. That's tried as it's typed, and then as it's read again.

The proofs are about runs that finish, and don't rule out every crash. The rest is only tested:
- **Reading.** Tests cover reading both files, telling papers apart, and splitting text into words
  and letters. They also cover ignoring case, spaces, hyphens and punctuation, and which spaces go
  when an answer is read again. All of the proofs rely on that reading, for what counts as an
  appearance of a term, as the same answer, or as a word that's made of letters alone.
- **Marks.** Tests check that a star is read and changes no word or blank. They check that a term is
  refused if it's split at the end of a line or partly in quotes, and that a passage is refused only
  when it has a mistake.
- **Printing.** Tests cover wrapping lines, the bank's columns, a term's spelling in the bank and
  the key, and the notes under a key's answers. Under a score, they cover the lines for misses, the
  order of the lines and the spelling in a forgiven one. They also cover the command line, and which
  pages it prints.
- **The rest of `terms`.** Tests check that it's given the same sheets as `make`, which terms it
  lists and in what order, their clashes and giveaways, and how its lines are printed.
- **Choosing.** Tests cover how many blanks fit, how many a sheet has by default, spreading them
  out, taking turns, avoiding giveaways, and keeping apart blanks that suggest each other or share
  an answer other than a term. They also cover numbering blanks in reading order, which wrong
  choices go in the bank, where a starred term is blanked, and that stars are refused only for the
  three reasons above.
- **The rest of noticing giveaways.** Tests cover related words, answers that quotes interrupt,
  which paragraphs and answers are searched, and leaving out what a blank hides.
- **Wrong codes.** Tests try codes that are mistyped, or read after the passage has changed. It's
  proved that the blanks which are found have the code's checksum, but other blanks can have it too
  (see NOTES.md).
- **Seeds.** Tests check that a seed repeats its sheets. The compiler does check that the code which
  makes a batch can't read the clock, a file or fresh random numbers.

Tests also check the printed pages and scores of generated passages against a separate model.

To check all of this, run `stet prove --thorough` and then `stet test --thorough --scripts`.

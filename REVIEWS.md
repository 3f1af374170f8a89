# Reviews

## 2027-01-07, at 566ba4d
I read all of the code, and ran the built program on:
- about 60 handwritten passages with odd text, and answers at the edge of each rule for slips;
- 20,000 random passages, of which 7,083 were accepted. Nothing panicked, each key got full marks,
  `terms` agreed with `make`, and each point from `--forgive-slips` had its line;
- 6,000 sheets of small passages, none of which had a giveaway while a new, clean set was left;
- broken answer files, reworded passages, bad options, a full disk, and up to 260,000 words. The
  slowest was `terms` on one paragraph with 2,000 marks, at 10 s.

I found three bugs. None breaks a rule that must always hold, and none is in `--forgive-slips`.

### 1. Terms don't take turns when one is marked in several paragraphs
Run `terms PASSAGE --blanks 1 --seed 3`, or `make` with the same options, on:

    All life is made of a [cell].

    Instructions are in the [nucleus].

    A membrane wraps each [cell].

    Proteins come from a [ribosome].

    A microscope shows a [cell].

- **Right:** each term is on one of the three sheets. README.md says that "terms take turns from
  sheet to sheet", and nothing here has a star, a clash or a giveaway.
- **Seen:** `cell: sheets 1, 2, 3`, `nucleus: no sheet` and `ribosome: no sheet`. All three keys are
  "1. cell", with no warning. Of seeds 1 to 100, 71 leave a term out. None does if "cell" is marked
  only once.

### 2. Some answers that show inside a longer word aren't noticed
Run `make PASSAGE --sheets 1` on:

    A caterpillar is a [larva]. Most larvae eat leaves.

    It then forms a [chrysalis].

- **Right:** the sheet asks for "chrysalis", and `terms` says that "larvae" is visible near "larva".
  NOTES.md says that a term inside a longer word counts as visible, and this is no different stem,
  chance likeness or middle of a word. "algae" is noticed for `[alga]`.
- **Seen:** "A caterpillar is a (1)____. Most larvae eat leaves." Neither the key nor `terms` warns.
  "vertebrae", "antennae" and "nebulae" are missed too, as are "ionic" for `[ion]`, and "Cells²" for
  `[cell]`, though "cell²" is noticed.

### 3. Extra spaces beside a hyphen lose the point
Score `1. run - off` or `1. run- off` against `It is [runoff | run-off].`

- **Right:** 1/1. It's a listed answer with extra spaces, which README.md says don't matter.
- **Seen:** `"run - off" isn't accepted`, even with `--forgive-slips`. So it is with "carbon - 14"
  for `[carbon-14]`, and "dew - point" for `[dew point]`.

### For the owner to decide
These follow the written rules, or fall in a gap that they name, but could hurt a user.
- **A slip can be the opposite answer.** "abiotic" is forgiven for `[biotic]`, unless it's a wrong
  choice or could be in the bank. Listing one doesn't cover its plural: where
  `[nitrate | !nitrite]` also hides "nitrates", "nitrites" is forgiven.
- **Case never counts.** In "may be [TT], a hybrid is Tt, and a short one is tt", all three are
  blank 1, and "tt" earns the point. `[Tt | !TT]` is refused, so genotypes can't be asked for. In
  the same way, `[Co]` hides "CO", `[A]` hides each "a", and `[10²]` hides and accepts "102".
- **A guessed singular can be another word.** In "food in their [leaves]. Gases enter and leave",
  the verb is blanked too, and "leave" earns the point, while "leaf" doesn't.
- **Italics inside a mark spoil it without a warning.** `[*Homo sapiens*]` stars the term "Homo
  sapiens*". A later "Homo sapiens" is neither hidden nor noticed, and that answer is marked wrong.
- **A line that begins with "# " is a heading, even in mid-sentence,** as in "the atomic" and "# of
  an element". The "#" is lost, and the paragraph ends there. `\#` works, but README.md doesn't say
  so.
- **The bank can have a plural that looks right.** With `[cloud]` and `[fog | !clouds]`, it has both
  "cloud" and "clouds", and only one earns the point.
- **A lone minus sign can be read as no answer.** For `[-]`, `1. -` is right, but `1.-` and `1 -`
  are "no answer".
- **Small edits can stop old codes working.** Changing "Rain makes [fog] and then [rain]" to "It
  makes…" did. So does a word processor's en dash in a typed code. Both are reported.
- **A number of blanks that would fit can be refused.** That happened in 8 of 400 passages whose
  terms shared many answers.

## 2027-01-07, second review, at 7b9b3b5
The code hasn't changed since the review above, so its three bugs stand. I read all of the code, and
tried what that review didn't:
- about 30 handwritten passages and answer files, with science vocabulary, quotes, lists, footnotes,
  other encodings and one student's mistake beside another's paper;
- 2,500 passages with stars and clashes, comparing each of 4 sheets with the best possible one. No
  starred term was given away needlessly. In 500 more, terms that are marked once all got a turn;
- 5,000 passages that were edited after printing. New stars, answers, titles and line breaks changed
  no score. New wording either changed none or was refused, as README.md warns that it can be;
- 52,251 codes with one character changed, dropped or swapped, all of which were refused;
- 500 paragraphs of odd characters, all printed in full; a link, a pipe and the same seed again;
- 2,000 headings, one term marked 2,000 times, and 10,000 sheets. The slowest run took 2 s.

I found five more bugs. Only the second touches a rule that must always hold.

### 1. The verb in a term like "decomposer" isn't noticed
Run `make PASSAGE --sheets 1` on:

    A [decomposer] decomposes dead leaves. A [hawk] hunts mice.

- **Right:** the sheet asks for "hawk", and `terms` says that "decomposes" is visible. README.md
  says that a blank is avoided if a related word is nearby. NOTES.md excuses only a different stem,
  and "condenses" is noticed for `[condensation]`.
- **Seen:** "A (1)____ decomposes dead leaves." Neither the key nor `terms` warns. Also missed are
  "produces" for `[producer]`, "consumes" for `[consumer]`, "conducts" for `[conductor]`,
  "insulates" for `[insulator]`, "dense" for `[density]` and "magnet" for `[magnetism]`. Unlike in
  bug 2 above, the visible word doesn't contain the term.

### 2. Quotes around part of a term leave it visible, and lose the point
Run `make PASSAGE --sheets 1` on this, and then score `1. greenhouse effect` with its code:

    Gases cause the ["greenhouse" effect]. The greenhouse effect warms Earth.

- **Right:** both appearances are hidden, since they're the same whole words (rule 2), and the paper
  gets 1/1. Or else the mark is refused. The bank shouldn't have half of a pair of quotes.
- **Seen:** `Gases cause the "(1)____. The greenhouse effect warms Earth.`, with no warning. The
  bank and the key have `greenhouse" effect`. The paper gets 0/1, even with `--forgive-slips`. Curly
  quotes print the same way, and `[Pacific "Ring of Fire"]` is banked as `Pacific "Ring of Fire`.

### 3. A mistake in one student's name line spoils the paper before it
In examples/answers.txt, change `Name: Ben` to `Name Ben`, and score it.

- **Right:** `Ada: 9/9`, and Ben's paper is reported. NOTES.md says that a paper with an unreadable
  line isn't scored, and "The other papers still are."
- **Seen:** no score at all, but `13: expected an answer like "3. fog"` and `couldn't score 1
  paper`, though there are two. So it is with `Nmae: Ben`, `Name - Ben` or just `Ben`. Ada also
  loses her score if Ben puts his code before his name, which is their order on the printed sheet.

### 4. A chance likeness counts as a giveaway, or as a clash
Run `terms PASSAGE` on each of these:

    Our sun is a [star]. It started to shine long ago. Earth is a [planet].
    A [comet] is icy. The [moon] is rocky.

    The [*ocean | sea] stores heat. A tilt causes the [*seasons].

- **Right:** "star" takes its turn, and the second passage has sheets with both terms. NOTES.md says
  that a chance likeness doesn't count as visible, and README.md that only blanks which overlap,
  share an answer or suggest each other are kept apart.
- **Seen:** `star: no sheet` and `Visible nearby: "started"`. The second passage is refused, with
  `"ocean" and "seasons" can't share a sheet`. "terrain" is reported for `[rain]` too, as are
  "early" for `[ear]`, "evaporate" for `[rate]` and "nucleotide" for `[tide]`.

### 5. A sheet can have a giveaway that it doesn't need
Run `make PASSAGE` on:

    Air holds [oxygen | gas]. We exhale [carbon dioxide | gas].
    A [cloud] makes it cloudy. It drops [rain | water].
    Kettles make [steam | gas | water]. Grass collects [dew | water].

- **Right:** sheet 3 has "oxygen" and "dew", or "carbon dioxide" and "rain", which are new and
  clean. README.md says that a giveaway is used if it's needed to fill a sheet or to make it differ.
- **Seen:** it has "cloud", beside "cloudy", and "steam". The key does warn. Of seeds 1 to 100, 64
  have a giveaway, but only 16 of about 10,000 random sheets had one while a clean set was left.

### For the owner to decide
These follow the written rules, or fall in a gap that they name, but could hurt a user.
- **A pasted footnote becomes a blank.** In "Clouds form.[1]", the "1" is a term, and can be asked
  for and put in the bank with no warning.
- **Some splits at the end of a line aren't refused.** `[24-` and `hour clock]` make the term "24-
  hour clock", and "24-hour clock" is marked wrong. Beside `[sea]`, "sea-" and "son" print as
  "(1)____- son". With a soft hyphen, an unmarked "evapo" and "ration" print as two words.
- **A term in the same sentence as a starred one may never get a turn.** With "The [*sun] heats the
  [ocean]." and four other terms, `terms --sheets 4` says `ocean: no sheet`, and gives no reason.
- **A sheet can repeat while a new set is left.** For "The [sun] is hot. A [cloud] makes it cloudy.
  Then [rain] makes it rainy.", sheet 3 repeats sheet 1, with a warning, though none has both
  "cloud" and "rain".
- **Two spellings of one term can share a sheet.** With `[groundwater]` and `[ground water]`, the
  bank has both, and each is right for only one of the blanks.
- **Lists and tables are run together,** as any paragraph is. Terms that begin items like
  "- [Runoff] flows" can keep their capitals in the bank, which shows where they go.
- **One byte that isn't UTF-8 stops the whole class being scored,** as in "José" saved as
  Windows-1252. The message doesn't say which line has it.

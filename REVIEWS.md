# Reviews

## 2027-01-07, at 566ba4d
I read all of the code, and ran the built program on:
- about 60 handwritten passages with odd text, and answers at the edge of each rule for slips;
- 20,000 random passages, of which 7,083 were accepted. Nothing panicked, each key got full marks,
  `terms` agreed with `make`, and each point from `--forgive-slips` had its line;
- 6,000 sheets of small passages, none of which had a giveaway while a new, clean set was left;
- broken answer files, reworded passages, bad options, a full disk, and up to 260,000 words. The
  slowest was `terms` on one paragraph with 2,000 marks, at 10 s.

I found three bugs. None breaks a rule that must always hold, and none is in `--forgive-slips`.

### 1. Terms don't take turns when one is marked in several paragraphs
Run `terms PASSAGE --blanks 1 --seed 3`, or `make` with the same options, on:

    All life is made of a [cell].

    Instructions are in the [nucleus].

    A membrane wraps each [cell].

    Proteins come from a [ribosome].

    A microscope shows a [cell].

- **Right:** each term is on one of the three sheets. README.md says that "terms take turns from
  sheet to sheet", and nothing here has a star, a clash or a giveaway.
- **Seen:** `cell: sheets 1, 2, 3`, `nucleus: no sheet` and `ribosome: no sheet`. All three keys are
  "1. cell", with no warning. Of seeds 1 to 100, 71 leave a term out. None does if "cell" is marked
  only once.

### 2. Some answers that show inside a longer word aren't noticed
Run `make PASSAGE --sheets 1` on:

    A caterpillar is a [larva]. Most larvae eat leaves.

    It then forms a [chrysalis].

- **Right:** the sheet asks for "chrysalis", and `terms` says that "larvae" is visible near "larva".
  NOTES.md says that a term inside a longer word counts as visible, and this is no different stem,
  chance likeness or middle of a word. "algae" is noticed for `[alga]`.
- **Seen:** "A caterpillar is a (1)____. Most larvae eat leaves." Neither the key nor `terms` warns.
  "vertebrae", "antennae" and "nebulae" are missed too, as are "ionic" for `[ion]`, and "Cells²" for
  `[cell]`, though "cell²" is noticed.

### 3. Extra spaces beside a hyphen lose the point
Score `1. run - off` or `1. run- off` against `It is [runoff | run-off].`

- **Right:** 1/1. It's a listed answer with extra spaces, which README.md says don't matter.
- **Seen:** `"run - off" isn't accepted`, even with `--forgive-slips`. So it is with "carbon - 14"
  for `[carbon-14]`, and "dew - point" for `[dew point]`.

### For the owner to decide
These follow the written rules, or fall in a gap that they name, but could hurt a user.
- **A slip can be the opposite answer.** "abiotic" is forgiven for `[biotic]`, unless it's a wrong
  choice or could be in the bank. Listing one doesn't cover its plural: where
  `[nitrate | !nitrite]` also hides "nitrates", "nitrites" is forgiven.
- **Case never counts.** In "may be [TT], a hybrid is Tt, and a short one is tt", all three are
  blank 1, and "tt" earns the point. `[Tt | !TT]` is refused, so genotypes can't be asked for. In
  the same way, `[Co]` hides "CO", `[A]` hides each "a", and `[10²]` hides and accepts "102".
- **A guessed singular can be another word.** In "food in their [leaves]. Gases enter and leave",
  the verb is blanked too, and "leave" earns the point, while "leaf" doesn't.
- **Italics inside a mark spoil it without a warning.** `[*Homo sapiens*]` stars the term "Homo
  sapiens*". A later "Homo sapiens" is neither hidden nor noticed, and that answer is marked wrong.
- **A line that begins with "# " is a heading, even in mid-sentence,** as in "the atomic" and "# of
  an element". The "#" is lost, and the paragraph ends there. `\#` works, but README.md doesn't say
  so.
- **The bank can have a plural that looks right.** With `[cloud]` and `[fog | !clouds]`, it has both
  "cloud" and "clouds", and only one earns the point.
- **A lone minus sign can be read as no answer.** For `[-]`, `1. -` is right, but `1.-` and `1 -`
  are "no answer".
- **Small edits can stop old codes working.** Changing "Rain makes [fog] and then [rain]" to "It
  makes…" did. So does a word processor's en dash in a typed code. Both are reported.
- **A number of blanks that would fit can be refused.** That happened in 8 of 400 passages whose
  terms shared many answers.

# worksheets

Turns a science passage with marked terms into several fill-in-the-blank worksheets, each with a
word bank and a key, and scores students' typed answers.

    stet build -o tmp/worksheets
    tmp/worksheets make examples/water-cycle.txt
    tmp/worksheets make examples/water-cycle.txt --seed 7 --sheets 4 --blanks 6 --only keys
    tmp/worksheets score examples/water-cycle.txt examples/answers.txt

## Marking a passage
Write UTF-8 text, with a blank line between paragraphs, and put brackets around each term that could
be a blank. Other accepted answers follow a `|`, and tempting wrong ones follow `| !`.

    # The Water Cycle

    Sunlight turns liquid water into [water vapor | vapor | !smoke | !oxygen].
    It cools and forms a [cloud | !rainbow]. Clouds bring [rain].

List a term's choices once, and all of its marks share them. For a plain bracket, write `\[` or `\]`.

## Making sheets
`make` prints the sheets and then their keys, each on its own page. Unless you say otherwise, there
are 3 sheets from seed 1, with half of the blanks that would fit, up to 10.

- A blank hides its term all through its paragraph, plurals included, under one number.
- Blanks are spread out, and terms take turns from sheet to sheet.
- Blanks that overlap, share an answer or suggest each other, like "water" and "water vapor", are
  never on the same sheet.
- A blank is avoided if its answer or a related word is still visible nearby. If it's needed to fill
  a sheet, or to make it differ from the others, the key says what's visible and where.

## Scoring
Each sheet has a code, so scoring doesn't need the seed. Put all of the students in one file:

    Name: Ada
    Code: 5BE2-A1JJ
    1. sun
    2. evaporation

Case, spacing, hyphens between words and final punctuation don't matter, but spelling does. You can
add an accepted answer to the passage and score again. Adding or removing marks or paragraph breaks
can make old codes stop working. So can new wording, if any paragraph used a term before marking it
when the sheets were printed. Keep the passage that you printed from.

The exit code is 1 for a mistake in a file or too many blanks, 2 for a wrong option or a file that
can't be read, and 3 if output was lost.

## What's proved, and what isn't
Proved, for every passage:
- Each gap's number leads to the term that was there, each answer in the key has a gap, and every
  other word of the passage is unchanged.
- Every appearance of a blank's term in its paragraph is hidden.
- No wrong choice is an accepted answer for the same blank.
- The word bank has exactly one right word for each blank.
- An answer is judged right exactly when it's one that the blank accepts.

The first and fourth rely on checks that run for every sheet, that its blanks don't overlap and that
none accepts another's answer.

Only tested: reading the two files, which spellings count as the same word or its plural, choosing
and spreading the blanks, noticing giveaways, laying out the pages, finding a key from its code, and
adding up scores. Tests also check the rules above on the printed pages of generated passages.

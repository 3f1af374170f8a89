# Notes

## Open questions about the spec
- **Is a word from the bank read again, without the spaces beside its hyphens?** Taken here as no,
  since that could give a blank two right words, against rule 4. On a sheet with `[dew point]` and
  `[ice | !dew - point]`, "dew - point" earns no point for the first.

## Rules that must always hold
1. Every key matches its own sheet, blank for blank.
2. A term is blanked only if its other appearances in that paragraph are hidden too, named forms
   included.
3. No wrong choice is also an accepted answer for the same blank, even if slips are forgiven.
4. The word bank has exactly one right word for each blank, even if slips are forgiven.
5. A student gets a point for each accepted answer, and with `--forgive-slips` for each forgiven
   one, and for nothing else. A student is never scored against another sheet's key: each answer is
   scored against the last code above it, or not at all.
6. The same passage, seed and options always give the same sheets.
7. A passage's sheets with the same terms in the same order give any paper the same score.
8. Every sheet has a blank for each starred term, or nothing is printed.
9. `terms` names exactly the sheets on which `make`, with the same options, asks for each term.
10. Adding or removing stars never changes a paper's score.
11. Without `--forgive-slips`, nothing is forgiven. The option never lowers a score, and each point
    that it adds has its line in the report.

## Other rules that a user would notice
- An appearance of a term is the same whole words in any case, marked or not, or their regular
  plural, or a named form. Other accepted answers and related words ("evaporates" for "evaporation")
  aren't hidden, but count as an answer that's still visible.
- Plurals and related words are guessed from English endings, so a word with a different stem
  ("erode" for "erosion", or "leaves" for "leaf" if it isn't named) isn't noticed.
- A symbol counts as a word in a named form, so `[percent | =%]` names one, while `[Na+ | =sodium]`
  is refused as a word short. An answer that begins with "=" can be listed in quotes.
- A key lists a named form once, as the teacher first typed it, and before the other answers.
- A term isn't hidden inside a longer word ("rainfall", "rainy", "recycled"), or where it's broken
  up differently ("ground water" for "groundwater"), but it counts as visible. It doesn't after just
  any letter ("drain"), or in the middle of a word ("vapor" in "evaporation").
- Fewer related words make terms clash than count as visible, so `[decomposer]` and `[decomposes]`
  can share a sheet. A digit isn't one of a root's letters.
- A term is hidden in its possessive, but the end of "Earth's" or "don't" is never a term.
- Curly quotes, en dashes, and raised or lowered digits and signs match their keyboard forms, as
  "Cl⁻" does "Cl-". Other symbols, like "½" and "℃", need that form listed as another answer.
- At the end of a line, an en dash or a minus sign counts as a hyphen, but a raised or lowered one
  doesn't. Brackets don't hide a split, so "[water]-" and "vapor" is refused beside `[water vapor]`.
- A soft hyphen that ends a line is refused wherever a hyphen would be. Any other is dropped, like
  the rest of the invisible characters.
- Outside a mark, a term that's split by hyphens over three lines isn't refused.
- Quotes are told from apostrophes by what they touch. One with no partner isn't refused, as in
  `[12" ruler]`, and nor are `[the '90s]` and `[rock 'n' roll]`. A pair that crosses a bracket in
  mid-term is, unless its end could be an apostrophe or a unit, after an "s" or a digit. In a mark,
  `['plants' roots']` is read as quotes around the whole.
- Only a mark's first `*` is a star, so `[**]` stars the term "*". A term that begins with a `*` and
  has no star can be written in quotes. `[*!fog]` is refused, as `[!fog]` is.
- Each blank of a term accepts whatever any of them would hide, in any paragraph where the term is
  marked, and its key lists those forms. So "clouds" can't be a wrong choice if one of them hides
  "clouds". A plural that's not hidden, named or listed isn't accepted.
- Nearby means the blank's own paragraph, the paragraph on either side, and any heading.
- A passage that lists an accepted answer as a wrong choice is refused.
- `[cloud]` and `[clouds]` are separate terms, and don't share their choices. In one paragraph they
  hide the same words, so two sheets can have the same gaps and accept different answers there.
- A term can be blanked only in a paragraph where it's marked, and only in one paragraph per sheet.
- A mark has to cover whole words, and can't be in a heading. Paragraphs are rewrapped to 76
  columns, and pages are separated by form feeds.
- The bank is alphabetical, with up to one wrong choice for each blank. A wrong choice that another
  blank on the sheet accepts isn't used. Wrong choices are printed as they were typed, so a capital
  can make one stand out.
- A term that's marked only at the start of sentences loses its capital in the bank and the key,
  unless it looks like a name or begins with a symbol of one or two letters. Any period counts as
  ending a sentence, even in "Dr." `[Newton | Newton]` keeps the capital.
- Every sheet has as many blanks as were asked for, or nothing is printed.
- The search for room is greedy, so where many terms clash it may find fewer blanks than could fit,
  and refuse.
- The blanks that fit beside the starred terms are counted with each of those in the paragraph that
  seems to leave the most room, even if it has a giveaway there.
- A starred term's paragraphs take turns from sheet to sheet, if they're equally good. If one has no
  giveaway, one that has is used only to find room for the other blanks. So a sheet repeats an
  earlier one sooner than give a starred term away.
- Of two starred terms that clash, "the later one" is the one whose first star comes later. If
  several pairs clash, the message is about the first star that clashes with an earlier one.
- Spreading blanks out can outweigh one turn. A new set of blanks outweighs any number, and the same
  term in another paragraph is a new blank, so such a term gets extra turns before a sheet repeats.
- If no new set of blanks is found, a sheet repeats an earlier one's, with a warning.
- Asking for more sheets doesn't change the first ones.
- A paper with a wrong code, an unreadable line or a repeated or unknown number is reported and not
  scored. The other papers still are. A missing answer just loses its point.
- A `Code:` line begins a new paper only if the one before has an answer. So `Name Ben` still spoils
  a paper with no answers, and a code before the file's first name is reported as a paper by itself.
- An unreadable last answer, like `3 - 40`, goes with the next paper if that begins with its code.
  Its own paper is then scored without it.
- For a slip, a hyphen or an apostrophe ends a word, so "run-off" and "Moon's" have no word of five
  letters. An accent is part of its letter, so "naive" is one slip from "naïve". "ß" counts as "ss".
- A slip is forgiven even if it's as near to a wrong choice, as "nitrte" is for
  `[nitrate | !nitrite]`. So is a real word that isn't a wrong choice or one for the bank.
- A code doesn't say which wrong choices were picked for the bank. So a word "could be in the bank"
  if it's a blank's term, or a wrong choice for a blank on the sheet that no blank there accepts.
  Such a word is never forgiven.
- An answer that's one slip away as it's typed stays forgiven, as "acid - watter" does for
  `[acid - water]`, unless reading it again makes it right.
- Spaces are dropped beside an en dash or a minus sign as they are beside a hyphen, but not beside a
  raised or lowered one, so "Cl⁻ ion" isn't "Cl ion".
- An answer's number can be followed by any of `.`, `)` and `:`, or by a dash and a space. `3 - 40`
  is an unreadable line, since the dash might be a minus sign.
- Blanks are numbered by where their terms first appear, marked or not, so new wording can reorder
  them. A code survives that if they were in the order of their marks when it was printed, and
  otherwise it may be refused. Naming a form after printing counts as new wording.
- A code's checksum has 20 bits, so about one wrong code in a million isn't caught, or two where the
  blanks aren't in the order of their marks.
- The checksum has only the terms, so a mistyped code isn't caught if it names the same terms in
  other paragraphs. That key has the same answers as the student's own, so the score is the same.

# Notes

## Rules that must always hold
1. Every key matches its own sheet, blank for blank.
2. A term is blanked only if its other appearances in that paragraph are hidden too, named forms
   included.
3. No wrong choice is also an accepted answer for the same blank, even if slips are forgiven.
4. The word bank has exactly one right word for each blank. So a word that could be in the bank is
   never forgiven as a slip, and isn't read again without the spaces beside its hyphens. On a sheet
   with `[dew point]` and `[ice | !dew - point]`, "dew - point" earns no point for the first.
5. A student gets a point for each accepted answer, and with `--forgive-slips` for each forgiven
   one, and for nothing else. So the option never lowers a score. Each point that it adds has its
   line in the report.
6. A student is never scored against another sheet's key. Each answer is scored against the last
   code above it, or not at all.
7. A passage's sheets with the same terms in the same order give any paper the same score, and
   adding or removing stars never changes it.
8. Every sheet has as many blanks as were asked for, with one for each starred term, or nothing is
   printed.
9. The same passage, seed and options always give the same sheets, and `terms` names exactly those
   on which `make` asks for each term.

## Other rules that a user would notice

### Reading a passage
- A mark has to cover whole words, and can't be in a heading.
- Only a mark's first `*` is a star, so `[**]` stars the term "*". `[*!fog]` is refused, as `[!fog]`
  is. A term that begins with a plain `*`, or an answer that begins with `=`, can be put in quotes.
- A symbol counts as a word in a named form, so `[percent | =%]` names one, while `[Na+ | =sodium]`
  is refused as a word short.
- Curly quotes, en dashes, and raised or lowered digits and signs match their keyboard forms, as
  "Cl⁻" does "Cl-". Other symbols, like "½" and "℃", need that form listed as another answer.
  Invisible characters are dropped.
- At the end of a line, and when an answer is read again, an en dash or a minus sign counts as a
  hyphen, but a raised or lowered one doesn't. So "Cl⁻ ion" isn't "Cl ion".
- Brackets don't hide a split at the end of a line, so "[water]-" and "vapor" is refused beside
  `[water vapor]`. Outside a mark, a term that's split over three lines isn't refused.
- Quotes are told from apostrophes by what they touch. One with no partner isn't refused, as in
  `[12" ruler]`, and nor are `[the '90s]` and `[rock 'n' roll]`. A pair that crosses a bracket in
  mid-term is, unless its end could be an apostrophe or a unit, after an "s" or a digit. In a mark,
  `['plants' roots']` is read as quotes around the whole.

### What a blank hides and accepts
- A term can be blanked only in a paragraph where it's marked, and only in one paragraph per sheet.
- A blank hides whole words, marked or not. It hides its term in a possessive, but the end of
  "Earth's" or "don't" is never a term.
- Each blank of a term accepts whatever any of them would hide, in any paragraph where the term is
  marked. A plural that's not hidden, named or listed isn't accepted. A passage that lists anything
  that a blank accepts as its wrong choice is refused.
- `[cloud]` and `[clouds]` are separate terms, and don't share their choices. In one paragraph they
  hide the same words, so two sheets can have the same gaps and accept different answers there.

### Giveaways and clashes
- Nearby means the blank's own paragraph, the paragraph on either side, and any heading.
- These aren't hidden, but count as visible: another accepted answer, a related word, the term in a
  longer word ("rainfall", "rainy", "recycled"), and the term broken up differently ("ground water"
  for "groundwater").
- A term isn't visible after just any letter ("drain"), in the middle of a word ("vapor" in
  "evaporation"), or in a word with another stem ("leaves" for "leaf", if it isn't named). A digit
  isn't one of a root's letters.
- Fewer related words make terms clash than count as visible, so `[decomposer]` and `[decomposes]`
  can share a sheet.

### Choosing blanks
- The search for room is greedy, so where many terms clash it may find fewer blanks than could fit,
  and refuse. It puts each starred term in the paragraph that seems to leave the most room, even if
  it has a giveaway there.
- A starred term's paragraphs take turns only if they're equally good. If one has no giveaway, one
  that has is used only to find room for the other blanks. So a sheet repeats an earlier one sooner
  than give a starred term away.
- When starred terms clash, the message is about the first star that clashes with an earlier one. A
  term with several stars counts at its first.
- Spreading blanks out can outweigh one turn. A new set of blanks outweighs any number, and the same
  term in another paragraph is a new blank, so such a term gets extra turns before a sheet repeats.
  If no new set is found, a sheet repeats an earlier one's, with a warning.
- Asking for more sheets doesn't change the first ones.

### The pages
- Paragraphs are rewrapped to 76 columns, and pages are separated by form feeds.
- The bank is alphabetical, with up to one wrong choice for each blank. A wrong choice that another
  blank on the sheet accepts isn't used. Wrong choices are printed as they were typed, so a capital
  can make one stand out.
- A term that's marked only at the start of sentences loses its capital in the bank and the key,
  unless it looks like a name or begins with a symbol of one or two letters. Any period counts as
  ending a sentence, even in "Dr." `[Newton | Newton]` keeps the capital.
- A key lists each form that a blank accepts. A named form is there once, as the teacher first typed
  it, and before the other answers.

### Codes
- Blanks are numbered by where their terms first appear, marked or not, so new wording or a newly
  named form can reorder them. A code survives that if they were in the order of their marks when it
  was printed, and otherwise it may be refused.
- A code's checksum has 20 bits, so about one wrong code in a million isn't caught, or two where the
  blanks aren't in the order of their marks. It covers only the terms, so nor is a mistyped code
  that names the same terms in other paragraphs. By rule 7, that gives the same score.

### Scoring
- An answer's number can be followed by any of `.`, `)` and `:`, or by a dash and a space. `3 - 40`
  is an unreadable line, since the dash might be a minus sign.
- A paper with a wrong code, an unreadable line or a repeated or unknown number is reported and not
  scored, while the other papers are. A missing answer just loses its point.
- A `Code:` line begins a new paper only if the one before has an answer. So `Name Ben` spoils a
  paper with no answers above it, and a code before the file's first name is reported as a paper by
  itself.
- An unreadable last answer goes with the next paper if that begins with its code. Its own paper is
  then scored without it.
- A code doesn't say which wrong choices were picked for the bank. So a word "could be in the bank"
  if it's a blank's term, or a wrong choice for a blank on the sheet that no blank there accepts.
- For a slip, a hyphen or an apostrophe ends a word, so "run-off" and "Moon's" have no word of five
  letters. An accent is part of its letter, so "naive" is one slip from "naïve". "ß" counts as "ss".
- A slip is forgiven even if it's as near to a wrong choice, as "nitrte" is for
  `[nitrate | !nitrite]`.
- An answer that's one slip away as it's typed is forgiven, as "acid - watter" is for
  `[acid - water]`, unless reading it again makes it right.

# Notes

## Open questions about the spec
- **Does a symbol count as a word in a named form?** Taken here as yes, as it does everywhere else
  in a term. So `[percent | =%]` names a form, while `[Na+ | =sodium]` and
  `[wolf's den | =wolves' dens]` are each refused as a word short. An answer that begins with "="
  can be listed in quotes.
- **Is a term that's split over three lines refused, or one that's split by a soft hyphen?** Taken
  here as no, since lines are joined two at a time, and invisible characters are dropped as a file
  is read. Beside a blank, such a term isn't hidden, and the key says that it's visible. Inside a
  mark, a soft hyphen at the end of a line becomes a space in the answer.

## Rules that must always hold
1. Every key matches its own sheet, blank for blank.
2. A term is blanked only if its other appearances in that paragraph are hidden too, named forms
   included.
3. No wrong choice is also an accepted answer for the same blank.
4. The word bank has exactly one right word for each blank.
5. A student gets a point for each accepted answer and for nothing else, and is never scored
   against another sheet's key.
6. The same passage, seed and options always give the same sheets.
7. A passage's sheets with the same terms in the same order give any paper the same score.

## Other rules that a user would notice
- An appearance of a term is the same whole words in any case, marked or not, or their regular
  plural, or a named form. Other accepted answers and related words ("evaporates" for "evaporation")
  aren't hidden, but count as an answer that's still visible.
- Plurals and related words are guessed from English endings, so a word with a different stem
  ("erode" for "erosion", or "leaves" for "leaf" if it isn't named) isn't noticed.
- A key lists a named form once, as the teacher first typed it, and before the other answers.
- A term isn't hidden inside a longer word ("rainfall", "rainy", "recycled"), or where it's broken
  up differently ("ground water" for "groundwater"), but it counts as visible. A chance likeness
  ("drain") doesn't, and nor does the middle of a word ("vapor" in "evaporation").
- A term is hidden in its possessive, but the end of "Earth's" or "don't" is never a term.
- Curly quotes, en dashes, and raised or lowered digits and signs match their keyboard forms, as
  "Cl⁻" does "Cl-". Other symbols, like "½" and "℃", need that form listed as another answer.
- At the end of a line, an en dash or a minus sign counts as a hyphen, but a raised or lowered one
  doesn't. Brackets don't hide a split, so "[water]-" and "vapor" is refused beside `[water vapor]`.
- Each blank of a term accepts whatever any of them would hide, in any paragraph where the term is
  marked, and its key lists those forms. So "clouds" can't be a wrong choice if one of them hides
  "clouds". A plural that's not hidden, named or listed isn't accepted.
- Nearby means the blank's own paragraph, the paragraph on either side, and any heading.
- A passage that lists an accepted answer as a wrong choice is refused.
- `[cloud]` and `[clouds]` are separate terms, and don't share their choices. In one paragraph they
  hide the same words, so two sheets can have the same gaps and accept different answers there.
- A term can be blanked only in a paragraph where it's marked, and only in one paragraph per sheet.
- A mark has to cover whole words, and can't be in a heading. Paragraphs are rewrapped to 76
  columns, and pages are separated by form feeds.
- The bank is alphabetical, with up to one wrong choice for each blank. A wrong choice that another
  blank on the sheet accepts isn't used. Wrong choices are printed as they were typed, so a capital
  can make one stand out.
- A term that's marked only at the start of sentences loses its capital in the bank and the key,
  unless it looks like a name or begins with a symbol of one or two letters. Any period counts as
  ending a sentence, even in "Dr." `[Newton | Newton]` keeps the capital.
- Every sheet has as many blanks as were asked for, or nothing is printed.
- The search for room is greedy, so where many terms clash it may find fewer blanks than could fit,
  and refuse.
- If no new set of blanks is found, a sheet repeats an earlier one's, with a warning.
- Asking for more sheets doesn't change the first ones.
- A paper with a wrong code, an unreadable line or a repeated or unknown number is reported and not
  scored. The other papers still are. A missing answer just loses its point.
- An answer's number can be followed by any of `.`, `)` and `:`, or by a dash and a space. `3 - 40`
  is an unreadable line, since the dash might be a minus sign.
- Blanks are numbered by where their terms first appear, marked or not, so new wording can reorder
  them. A code survives that if they were in the order of their marks when it was printed, and
  otherwise it may be refused. Naming a form after printing counts as new wording.
- A code's checksum has 20 bits, so about one wrong code in a million isn't caught, or two where the
  blanks aren't in the order of their marks.
- The checksum has only the terms, so a mistyped code isn't caught if it names the same terms in
  other paragraphs. That key has the same answers as the student's own, so the score is the same.

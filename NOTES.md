# Notes

## Open questions about the spec
- **What is another appearance of a term?** Taken here as the same whole words in any case, marked
  or not, with their regular plurals. Other accepted answers and related words ("evaporates" for
  "evaporation") aren't hidden, since that can turn a sentence into nonsense. They count as an
  answer that's still visible.
- **How near is nearby?** Taken here as the blank's own paragraph, the paragraph on either side,
  and any heading.
- **What if the teacher lists an accepted answer as a wrong choice?** The passage is refused, since
  only the teacher knows which was meant.

## Rules that must always hold
1. Every key matches its own sheet, blank for blank.
2. A term is blanked only if its other appearances in that paragraph are hidden too.
3. No wrong choice is also an accepted answer for the same blank.
4. The word bank has exactly one right word for each blank.
5. A student gets a point for each accepted answer and for nothing else, and is never scored
   against another sheet's key.
6. The same passage, seed and options always give the same sheets.

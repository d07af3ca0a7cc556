# Notes

## Open questions about the spec
- **Does a listener learn from someone who couldn't have known?** Yes. They were told, so the slip
  is reported once, at the speaker, and not again at everyone down the line. The speaker gains
  nothing by saying it.
- **Does a liar have to know the truth?** Yes. Covering up a fact that you don't know yet is
  reported as premature knowledge.
- **What if two scenes have the same story time?** They are simultaneous, and neither can use what
  is learned in the other. Any other tie-break would let the order of chapters decide who knows
  what.
- **Does the reader have to see every step of a deduction?** No. A clue is fair if the reader was
  shown it, or could have worked it out by declared deductions from what they were shown.
- **If a fact can be deduced in several ways, which one counts?** Any. The reader's way needn't be
  the detective's.
- **When is a clue used?** When a chain of declared deductions leads from it to a fact that someone
  deduces, or says on the page. So a clue that the reader needs is never called unused, even if the
  detective got there another way.

## Rules that must always hold
1. A character learns a fact only by witnessing it, being told it, or making a declared deduction
   from things that they already know.
2. Hearing a lie never supplies the truth, to a character or to the reader.
3. Reordering chapters without changing story times never changes what any character knows.
4. Whoever says, lies about or acts on a fact too early is reported, and so is whoever deduces one
   without its clues. Nobody else is.
5. The reader has only what earlier pages showed. A revelation is reported exactly when that isn't
   enough to work it out.
6. A clue that the reader is shown, and that leads to none of the story's conclusions, is reported.
7. A mistyped tag is never skipped. The manuscript gets no verdict until it's mended.

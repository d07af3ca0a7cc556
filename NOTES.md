# Notes

## Open questions about the spec
None.

## Rules that must always hold
1. A character learns a fact only by witnessing it, being told it, or making a declared deduction
   from things that they already know.
2. Hearing a lie never supplies the truth, to a character or to the reader.
3. Reordering chapters without changing story times never changes what any character knows or
   believes. So a gap never counts from a scene in another file, or from one above a heading or a
   line of prose whose first word is "chapter". A chapter that opens with such a line keeps its
   scenes' times wherever it's moved.
4. Whoever says, lies about or acts on a fact too early is reported, and so is whoever deduces one
   without its clues. So is whoever says or acts on a falsehood that they don't believe, deduces one
   that they've seen through or without its clues, or lies about one that they haven't seen through.
   Nobody else is.
5. A revelation is reported exactly when the reader can't work it out from earlier pages, leaving
   aside clues that only the revealer has told them, in that scene. A falsehood isn't a revelation.
6. A clue that the reader is shown is reported if it leads to no conclusion but itself, and refutes
   no falsehood that the reader is shown.
7. A line that begins with @ is never skipped. If it can't be followed, the book gets no verdict.
8. A tag is followed or refused, wherever it stands in its line, unless its author switched it off.
9. Nobody believes a falsehood that never reached them, or while they know a fact that refutes it.
10. No falsehood ever supplies a fact, to a character or the reader.
11. A falsehood that the reader is shown is reported unless some page shows a fact that refutes it.
12. A book that's accepted gets the same answers as it would with every gap written out as its full
    time.
13. Gaps make no difference to the reports on a book that has none.

## Other rules that a user would notice
- A listener learns even from someone who couldn't have known, so the slip is reported once, at the
  speaker, who gains nothing by saying it.
- A deduction without its clues teaches the character nothing, so their later uses of the fact are
  reported too. It's reported even if they already knew the fact some other way.
- The reader needn't see every step of a deduction, and any declared way will do, even if it isn't
  the detective's.
- A solution that's witnessed or narrated is never unfair, so a book may open with the crime. A
  later `@says` of it passes too. A later `@deduces` needs clues that the reader can reach, even if
  that's only by reasoning back from the solution.
- An unfair revelation still shows the reader its fact, so later deductions may build on it. If
  it's a `@clue` that was only said, rule 5 applies to it as to any other.
- A fact that counts may come any time before the revelation, even earlier in the same tag.
- For a clue that the reader only has from the revealer, the note gives its first showing. A fact
  that merely follows from such a clue gets the note for one that hasn't been shown.
- A tag's facts happen in the order listed, and one that's listed twice happens twice, and may be
  reported twice.
- When a fact can be deduced in several ways, a report names the missing clues of the way that lacks
  the fewest. Of ways that lack as many, it takes the one that's declared first.
- A clue is used when a chain of declared deductions leads from it to another fact that someone
  deduces, or says on the page, even if the detective got there another way.
- A used clue needn't be needed. It passes even if its way of deducing needs another clue that never
  appears, if it's only shown after the solution, or if the fact that it leads to is just witnessed
  and repeated.
- A clue that the reader is never shown isn't planted, so it's never reported as unused.
- A name is declared once in the whole book. A character's can't have the word "to" in it, whatever
  its case. The "to" before listeners has to be in lower case.
- A name that has only spaces and default ignorable characters is blank, so its tag is malformed.
- A dot above an `i` never counts in a name, even if it's typed as a character of its own.
- A word processor's line, paragraph or page break starts a new line, so a tag may follow it. Line
  numbers count only LF, CR LF and CR, as a text editor's do.
- A tag inside a line is refused in a title or a description too, and only a line's first is named.
  Any script's letters and digits make it prose, before the `@` (accents and all) or after the word.
  `@ acts`, with a space after the `@`, is a tag only where it begins a line. `@**acts**` is refused
  at the start of a line, and is prose further along.
- A heading is a line that begins with #s, and then a space or a tab or nothing more, or a row of
  `=` or `-` just under a line of prose. After a blank line or a tag, such a row only ends a scene
  if it's a break, such as `---`.
- These tags are refused: a `@deduces` with no `@deduction`, a fact as its own clue, a speaker as
  their own listener, a `@witness` with nobody present, and `@narrates` in an `@offstage` scene.
- A scene with a full time is refused if its title begins with an am or a pm that would change its
  hour, as in `11:00 PM` or `12:30 a.m.`. It isn't converted, since "PM" may be a post-mortem.
- Mistakes in tags are reported a kind at a time, starting with malformed lines, so mending some may
  bring up others. A tag gets one error at most, so only its first undeclared name is reported.
- After an undeclared name in a `@present`, even someone who `@leaves` isn't called absent in that
  scene. An undeclared name in any other tag excuses nobody.
- If someone learns a fact in two simultaneous scenes, a note from `check` names the one that's
  printed first. `knows` and `trace` put such scenes in the order of their files' names.
- `trace` may call a fact new to someone in each of two simultaneous scenes.
- `knows` lists a lie about a fact only if the character heard it, and only while they don't know
  the truth.
- If several files are named twice, only the first repeat is reported, before any file is read.
- A stale belief's note names a refuting fact that they know in that scene, and not one from a
  simultaneous scene alone. Of those learned at the same time, it takes the one that's printed
  first.
- Someone may come to believe a falsehood in one scene and see through it in a simultaneous one.
  `trace` then lists them as believing it until that other scene's line.
- A falsehood is only exposed by a refuting fact that's shown. It isn't enough that the reader could
  work the fact out, or that someone lies about it or acts on it.
- A premature or stale `@says`, `@lies` or `@deduces` on the page still shows the reader its
  falsehood, and such a `@says` or `@deduces` still uses its clues.
- A clue isn't used just because it leads to a fact that refutes a falsehood. Someone has to deduce
  that fact, or say it on the page.
- An undeclared falsehood gets the same error as an undeclared fact, "no @fact or @clue declares".
- A premature lie's notes name the refuting facts in the order of their `@refutes` tags.
- In a gap's title, a letter of any script counts as its first letter. A title with a digit and no
  letter at all, as in `+1d 09:00`, is refused.
- Punctuation or a symbol may end the word "chapter", as in `Chapter—Two`, or be inside it, as in
  `**C**hapter 2`. `Chapter2`, `Chapter's` and `2. Chapter` don't stop a gap.
- When a gap is refused, the gaps that count from it aren't reported as well.

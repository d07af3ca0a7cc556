# Notes

## Open questions about the spec
None.

## Rules that must always hold
1. A character learns a fact only by witnessing it, being told it, or making a declared deduction
   from things that they already know.
2. Neither a lie nor a falsehood ever supplies a fact, to a character or to the reader.
3. Nobody believes a falsehood that never reached them, or while they know a fact that refutes it.
4. Reordering chapters without changing story times never changes what any character knows or
   believes. So a gap never counts from a scene in another file, or from one above a heading or a
   line of prose whose first word is "chapter", and a chapter that opens in one of those ways keeps
   its scenes' times wherever it's moved.
5. A book that's accepted gets the same answers as it would with every gap written out as its full
   time.
6. Whoever says, lies about or acts on a fact too early is reported, and so is whoever deduces one
   without its clues. So is whoever says or acts on a falsehood that they don't believe, deduces one
   that they've seen through or without its clues, or lies about one that they haven't seen through.
   Nobody else is.
7. A revelation is reported exactly when the reader can't work it out from earlier pages, leaving
   aside clues that only the revealer has told them, in that scene. A falsehood isn't a revelation.
8. A clue that the reader is shown is reported if it leads to no conclusion but itself, and refutes
   no falsehood that the reader is shown.
9. A falsehood that the reader is shown is reported unless some page shows a fact that refutes it.
10. A tag is never skipped, wherever it stands in its line, unless its author switched it off. Every
    line that begins with `@` is a tag. If a tag can't be followed, the book gets no verdict.

## Other rules that a user would notice
These are the ones that neither SPEC.md nor README.md gives.

### Lines, headings and chapters
- A word processor's line, paragraph or page break starts a new line, so a tag may follow it. Line
  numbers count only LF, CR LF and CR, as a text editor's do.
- A tag inside a line is refused in a title or a description too, and only a line's first is named.
  Any script's letters and digits make it prose, before the `@` (accents and all) or after the word.
- `@ acts`, with a space after the `@`, is a tag only where it begins a line. `@**acts**` is refused
  at the start of a line, and is prose further along.
- A heading is a line that begins with #s, and then a space or a tab or nothing more, or a row of
  `=` or `-` just under a line of prose. After a blank line or a tag, such a row only ends a scene
  if it's a break, such as `---`.
- Punctuation or a symbol may end the word "chapter", as in `Chapter—Two`, or be inside it, as in
  `**C**hapter 2`. `Chapter2`, `Chapter's` and `2. Chapter` don't stop a gap.

### Names
- A character's name can't have the word "to" in it, whatever its case. The "to" before listeners
  has to be in lower case.
- A name that has only spaces and default ignorable characters is blank, so its tag is malformed.
- A dot above an `i` never counts in a name, even if it's typed as a character of its own.

### Times and gaps
- A scene with a full time is refused if its title begins with an am or a pm that would change its
  hour, as in `11:00 PM` or `12:30 a.m.`. It isn't converted, since "PM" may be a post-mortem.
- In a gap's title, a letter of any script counts as its first letter. A title with a digit and no
  letter at all, as in `+1d 09:00`, is refused.

### What characters know
- A tag's facts happen in the order listed, and one that's listed twice happens twice, and may be
  reported twice.
- A listener learns even from someone who couldn't have known, so the slip is reported once, at the
  speaker, who gains nothing by saying it.
- A deduction without its clues is reported even if the character already knew the fact some other
  way. If they didn't, their later uses of the fact are reported too.

### What the reader is shown
- A fact that counts for a revelation may come any time before it, even earlier in the same tag.
- Once a solution has been witnessed or narrated, a `@says` of it passes. A `@deduces` still needs
  clues that the reader can reach, even if that's only by reasoning back from the solution.
- A tag on the page that's reported still shows the reader its fact or its falsehood, and a `@says`
  or a `@deduces` still uses its clues. So later deductions may build on an unfair revelation,
  though if it's a `@clue` that was only said, rule 7 applies to it as to any other.
- A clue isn't used just because it leads to a fact that refutes a falsehood. Someone has to deduce
  that fact, or say it on the page.

### What the reports say
- For a clue that the reader only has from the revealer, the note gives its first showing. A fact
  that merely follows from such a clue gets the note for one that hasn't been shown.
- A premature lie's notes name the refuting facts in the order of their `@refutes` tags.
- A stale belief's note names a refuting fact that they know in that scene, and not one from a
  simultaneous scene alone. Of those learned at the same time, it takes the one that's printed
  first.
- If someone learns a fact in two simultaneous scenes, a note from `check` names the one that's
  printed first, and `trace` may call it new to them in both. `knows` and `trace` put such scenes in
  the order of their files' names.
- Someone may come to believe a falsehood in one scene and see through it in a simultaneous one.
  `trace` then lists them as believing it until that other scene's line.

### Which errors a refused book gets
- Mistakes in tags are reported a kind at a time, starting with malformed lines, so mending some may
  bring up others. A tag gets one error at most, so only its first undeclared name is reported.
- An undeclared falsehood gets the same error as an undeclared fact, "no @fact or @clue declares".
- After an undeclared name in a `@present`, even someone who `@leaves` isn't called absent in that
  scene. An undeclared name in any other tag excuses nobody.
- When a gap is refused, the gaps that count from it aren't reported as well.
- If several files are named twice, only the first repeat is reported, before any file is read.

### The command line
- If `--help` can't be written, the exit code is 101, where a report's is 3.

# Reviews

## 2027-01-09, after gaps were added (0073bbe)
One small bug, and no crash, hang or lost data. The cases below use this cast.md:

    @character Hale
    @character Dunn
    @fact body

### What I tried, on the built program
- About 60 forms of gap, time and title, 35 kinds of line between a scene and a gap, and 25 ways of
  decorating or mistyping a tag.
- 1,000 random books with gaps and falsehoods, around leap days and the ends of years, with LF,
  CR LF and CR. Each got the same four reports as its twin in full times, and the same `knows` with
  its files shuffled. Its premature and stale lines matched a model of my own.
- 4,000 damaged books, UTF-16 and Latin-1, an empty file, a folder, a link, a pipe, and the
  program's own output.
- A chain of 2,000 deductions that's declared backward, 20 MB of prose, and one line of 18 MB. No
  command took more than half a second.

### Bug
**1. `+1h 30m—the hall` is taken for one hour, with no warning.** Run `check cast.md ch1.md` on:

    @scene 1934-03-03 09:00
    @scene +1h 30m—the hall
    @present Hale
    @witness body
    @scene 1934-03-03 10:15
    @present Hale
    @acts Hale: body

- Right answer: exit 2, at ch1.md:2. The ticket refuses a gap whose title's first word is a part,
  and NOTES.md adds "even with punctuation after it". With spaces around the dash it is refused, and
  so is `@scene 1934-03-03 11:00 PM—the hall`.
- What it did: it printed `No problems in 3 scenes.` and exited with 0, having put the hall at
  10:00. The author meant 10:30, and with `+1h30m` Hale's act is reported as premature.
- `30m--the hall`, `30m,the hall` and `30m...later` are accepted too.

### For the owner to decide
These follow the ticket or a limit that's written down, but could hurt an author. Worst first.

1. **Moving a chapter with a plain title can change what people know.** README.md says that a gap
   counts across such a title, but the spec says that reordering chapters changes nothing. As it
   stands, this file has no problems. Swap chapters two and three, and Dunn is told a day later and
   reported as premature, with no time retyped. A gap also counts across `**Chapter Two**`,
   `<h1>Two</h1>` and a page break. Should it?

       CHAPTER ONE
       @scene 1934-03-03 09:00
       @present Hale
       @witness body
       CHAPTER TWO
       @scene +1h
       @present Hale, Dunn
       @says Hale: body
       CHAPTER THREE
       @scene 1934-03-04 09:00
       @present Dunn
       @acts Dunn: body

2. **Other ways of writing more of a gap are taken for its title.** `+1h 30min`, `+1h 30 minutes`
   and `+1h +30m` all mean one hour, and `+1d 2H`, `+1d 2h30` and `+1d 14:00` all mean one day. The
   ticket only refuses an exact part, but README.md promises to refuse "what looks like more of it".
   Should more be refused, or less be promised?
3. **A tag whose word is in bold, italics or backticks is lost.** `**@acts** Dunn: body` is prose,
   so Dunn's slip gets "No problems". So is `> @acts: Dunn: body`. `**@acts Dunn: body**` is
   refused. That's the rule as README.md gives it, but rule 8 in NOTES.md promises more.
4. **A book with no tags passes.** An empty file, or one in which an export has turned each `@` into
   `\@`, gets `No problems in 0 scenes.` and exit 0. Should a book with no scenes be refused?
5. **Some harmless lines make the next gap an error,** since they count as headings: a lone `#` or
   `# # #` used as a scene break, a subheading within a chapter, and `---` just under prose, a
   comment or a quotation. The author is told, but has to type a full time there, which then doesn't
   move with the scenes above it. This bears on the open question in NOTES.md.

These older limits, which README.md or NOTES.md gives, can mislead too. I saw each of them:
- A scene runs on past `~ ~ ~`, so someone who should be out of the room learns a fact.
- `ch*.md` puts ch10.md before ch2.md, which hid an unfair revelation.
- `ch1.md ./ch1.md`, or a file and a link to it, is read twice, and each problem is reported twice.
- A clue counts as used even if its way of deducing needs another that never appears.
- A detective's secret clue passes once someone repeats it, or if she deduces in a new scene.

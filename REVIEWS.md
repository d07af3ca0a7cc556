# Reviews

## 2027-01-09, after gaps were added (0073bbe)
One small bug, and no crash, hang or lost data. The cases below use this cast.md:

    @character Hale
    @character Dunn
    @fact body

### What I tried, on the built program
- About 60 forms of gap, time and title, 35 kinds of line between a scene and a gap, and 25 ways of
  decorating or mistyping a tag.
- 1,000 random books with gaps and falsehoods, around leap days and the ends of years, with LF,
  CR LF and CR. Each got the same four reports as its twin in full times, and the same `knows` with
  its files shuffled. Its premature and stale lines matched a model of my own.
- 4,000 damaged books, UTF-16 and Latin-1, an empty file, a folder, a link, a pipe, and the
  program's own output.
- A chain of 2,000 deductions that's declared backward, 20 MB of prose, and one line of 18 MB. No
  command took more than half a second.

### Bug
**1. `+1h 30m—the hall` is taken for one hour, with no warning.** Run `check cast.md ch1.md` on:

    @scene 1934-03-03 09:00
    @scene +1h 30m—the hall
    @present Hale
    @witness body
    @scene 1934-03-03 10:15
    @present Hale
    @acts Hale: body

- Right answer: exit 2, at ch1.md:2. The ticket refuses a gap whose title's first word is a part,
  and NOTES.md adds "even with punctuation after it". With spaces around the dash it is refused, and
  so is `@scene 1934-03-03 11:00 PM—the hall`.
- What it did: it printed `No problems in 3 scenes.` and exited with 0, having put the hall at
  10:00. The author meant 10:30, and with `+1h30m` Hale's act is reported as premature.
- `30m--the hall`, `30m,the hall` and `30m...later` are accepted too.

### For the owner to decide
These follow the ticket or a limit that's written down, but could hurt an author. Worst first.

1. **Moving a chapter with a plain title can change what people know.** README.md says that a gap
   counts across such a title, but the spec says that reordering chapters changes nothing. As it
   stands, this file has no problems. Swap chapters two and three, and Dunn is told a day later and
   reported as premature, with no time retyped. A gap also counts across `**Chapter Two**`,
   `<h1>Two</h1>` and a page break. Should it?

       CHAPTER ONE
       @scene 1934-03-03 09:00
       @present Hale
       @witness body
       CHAPTER TWO
       @scene +1h
       @present Hale, Dunn
       @says Hale: body
       CHAPTER THREE
       @scene 1934-03-04 09:00
       @present Dunn
       @acts Dunn: body

2. **Other ways of writing more of a gap are taken for its title.** `+1h 30min`, `+1h 30 minutes`
   and `+1h +30m` all mean one hour, and `+1d 2H`, `+1d 2h30` and `+1d 14:00` all mean one day. The
   ticket only refuses an exact part, but README.md promises to refuse "what looks like more of it".
   Should more be refused, or less be promised?
3. **A tag whose word is in bold, italics or backticks is lost.** `**@acts** Dunn: body` is prose,
   so Dunn's slip gets "No problems". So is `> @acts: Dunn: body`. `**@acts Dunn: body**` is
   refused. That's the rule as README.md gives it, but rule 8 in NOTES.md promises more.
4. **A book with no tags passes.** An empty file, or one in which an export has turned each `@` into
   `\@`, gets `No problems in 0 scenes.` and exit 0. Should a book with no scenes be refused?
5. **Some harmless lines make the next gap an error,** since they count as headings: a lone `#` or
   `# # #` used as a scene break, a subheading within a chapter, and `---` just under prose, a
   comment or a quotation. The author is told, but has to type a full time there, which then doesn't
   move with the scenes above it. This bears on the open question in NOTES.md.

These older limits, which README.md or NOTES.md gives, can mislead too. I saw each of them:
- A scene runs on past `~ ~ ~`, so someone who should be out of the room learns a fact.
- `ch*.md` puts ch10.md before ch2.md, which hid an unfair revelation.
- `ch1.md ./ch1.md`, or a file and a link to it, is read twice, and each problem is reported twice.
- A clue counts as used even if its way of deducing needs another that never appears.
- A detective's secret clue passes once someone repeats it, or if she deduces in a new scene.

## 2027-01-09, a second look at the same code (7ac860c)
Three small bugs, none of which gives a wrong verdict, and no hang or lost data. The cases use the
cast.md above unless they give their own.

### What I tried, on the built program
- 5,000 random books with simultaneous scenes, looping deductions, falsehoods, and declarations
  scattered over up to four files. Every line of `check` (all five kinds, with their notes),
  `reader`, `knows` with and without `--at`, and `trace` matched a model of my own.
- Names in several scripts, with curly quotes, invisible characters and escapes, and names that
  look like options. About 20 odd command lines, odd file names, and closed or full outputs.
- The limits in README.md and NOTES.md that the first review didn't list.
- 5,000 files, 300 people in each of 1,000 scenes, 2,000 ways to deduce one fact, a chain of 3,000
  unused clues, and 100,000 bad tags. No command took more than half a second.

### Bugs
**1. One mistyped name in `@present` gets those listed after it reported as absent.** In example/,
change `Vera` to `Vrea` on line 4 of ch1.md, so that it reads `@present Vrea, Ash, Mrs Pike`, and
run `check cast.md ch1.md ch2.md`.

- Right answer: the error at line 4, and none about Ash or Mrs Pike. Both are declared, are in that
  `@present`, and haven't left. README.md says that someone is present from their `@present`.
- What it did: it rightly refused the book, but also printed `ch1.md:7: error: Ash isn't present`
  and `ch1.md:13: error: Mrs Pike isn't present`.
- After `@present Hael, Dunn`, a `@witness body` is told that nobody is present, and to use
  `@narrates`, which is the wrong advice. After `@present Dunn, Hael` only the typo is reported.

**2. Case matters in a Turkish name.** Run `check` on:

    @character İpek
    @scene 1934-03-03 09:00
    @present ipek

- Right answer: `No problems in 1 scene.` README.md says that a name's case doesn't matter, and
  gives no exception.
- What it did: it exited with 2, saying `no @character declares "ipek"`. So it does for `Işık` and
  `IŞIK`, and for a fact `ıslak botlar` that's written `Islak botlar`. `Strauß` and `STRAUSS` match.

**3. `--help` exits with 101 if it can't be written.** Run `whoknew --help > /dev/full`, or
`whoknew check --help > /dev/full`.

- Right answer: exit 3, which README.md gives for output that couldn't be written, and which a
  report gets.
- What it did: it printed `The program couldn't write its standard output.` and exited with 101.

### For the owner to decide
These follow a ticket or a rule that's written down, but could hurt an author. Worst first.

1. **A night scene can be put in the daytime, with no warning.** This has no problems, since the
   first scene is taken for 11 in the morning. With `23:00`, Hale's act is premature. `11:00 pm` is
   refused, but `11:00 in the evening`, `11:00 o'clock pm`, `11:00 - 11:30 pm` and `11:00 +12h` all
   pass, and `12:00 midnight` is noon. Should such titles be refused too?

       @scene 1934-03-03 11:00 at night
       @present Hale
       @witness body
       @scene 1934-03-03 15:00
       @present Hale
       @acts Hale: body

2. **A solution whose `@deduction` was forgotten isn't judged.** `@hidden witness Hale: body` and
   then `@says Hale: body` to Dunn passes, with no clue shown at all. README.md says to tag a
   solution with `@says` to have it judged, and that only works if it has a `@deduction`.
3. **A clue counts as used though the reader never sees it pay off.** Declare `@clue boots`,
   `@fact ash did it` and `@deduction ash did it: boots`. Witness the boots on the page, and deduce
   the solution only in an `@offstage` scene. There are no problems, though `reader` lists just the
   boots. Should a deduction that never reaches the page use a clue?
4. **`+0m` hides a stale belief.** Dunn believes an alibi, and witnesses what refutes it. If he acts
   on it in a `@scene +0m` straight after, there are no problems, and with `+1m` it's stale. An
   author may well write `+0m` for "at once". Should one person in two simultaneous scenes be
   reported?
5. **Cutting text the obvious way changes who knows what.** With `\@` before just a `@scene`, its
   other tags join the scene above, so Dunn, who was only in that one, learned a fact, and his slip
   passed. A `@witness` inside a `<!-- -->` comment still teaches its fact, which hid one too.
6. **Some breaks and tags that look right are prose.** A scene runs on past `\* \* \*`, which is how
   an export may escape a break, and past `#Two`, or `# Two` with a no-break space. Each hid a
   premature act. So did a tag that begins with the full-width `＠`.
7. **Characters that look alike, or can't be seen, make different names.** `O'Brien` isn't
   `O’Brien`, and a soft hyphen or a zero-width space in a declaration gets
   `no @character declares "Hale"` for a name that seems to be there. Two authors with different
   editors could meet this. And `trace` prints a right-to-left mark in a description as `�`.

# Who Knew It When

`whoknew` checks a crime novel for people who know too much, and for solutions that rely on clues
that the reader never saw. You add tags to your manuscript, on lines that begin with `@`, to say who
is in each scene and what they see and say. This passage is in example/first.md:

    @character Vera
    @character Ash
    @fact new will

    @scene 1931-10-04 09:00 The study
    @present Vera
    Vera read the Colonel's new will, and locked it away.
    @witness new will

    @scene 1931-10-04 13:00 Lunch
    @present Vera, Ash
    "So he cut me out," said Ash.
    @says Ash: new will

Build the program, and ask it to check the passage:

    $ stet build -o tmp/whoknew
    $ cd example
    $ ../tmp/whoknew check first.md
    first.md:13: premature knowledge: Ash says "new will" at 1931-10-04 13:00 without knowing it
      Ash never learns "new will"
    1 problem in 2 scenes.

Ash wasn't in the study and nobody has told him about the will, so line 13 is a slip. The program
follows each character in the order of the story's times, and the reader in the order of the pages,
so flashbacks work. It only reads the files that you name, and never changes them.

## Checking a book
Give `check` all of the book's files, in page order. The example folder also has a longer story,
with its cast in one file and a chapter in each of two more. It has three problems:

    $ ../tmp/whoknew check cast.md ch1.md ch2.md
    ch1.md:10: unused clue: "torn ticket" is planted here, and nothing is ever deduced from it
    ch1.md:13: premature knowledge: Mrs Pike says "in the boathouse" at 1931-10-04 09:00 without knowing it
      Mrs Pike never learns "in the boathouse"
    ch2.md:16: unfair revelation: "ash did it" relies on "new will", which the reader hasn't seen
      the reader is never shown "new will"
    3 problems in 4 scenes.

`check` looks for five kinds of problem, and lists them in page order:

- **Premature knowledge** is when someone says, lies about or acts on a fact before they know it, or
  deduces one without its clues.
- An **unfair revelation** is a solution that the reader couldn't have worked out from the earlier
  pages.
- An **unused clue** is one that the reader is shown, and that never leads to anything.
- A **stale belief** is when someone relies on a false story that they've already seen through.
- An **unexposed falsehood** is a false story that the reader is shown, when no page shows a fact
  that refutes it.

A report of no problems only covers what you've tagged, so read "What can slip past it" below.

## Asking who knows what
`knows` lists what a character knows and how they learned it, and then the lies that they've heard
about facts that they still don't know. With `--at`, it stops once the scenes at that time are over.
Without it, it goes on to the end of the story.

    $ ../tmp/whoknew knows Vera cast.md ch1.md ch2.md --at "1931-10-04 12:00"
    As of 1931-10-04 12:00, Vera knows 3 facts.
      1931-10-04 09:00  ch1.md:10  witnessed by Vera  torn ticket: Half a ticket to Calais
      1931-10-04 09:00  ch1.md:13  told by Mrs Pike   in the boathouse: The Colonel drowned in the boathouse
      1931-10-04 09:00  ch1.md:16  witnessed by Vera  new will: The Colonel meant to cut Ash out
    Vera has been lied to about these, and doesn't know the truth:
      1931-10-04 09:00  ch1.md:7  lied about by Ash  wet boots: Ash's boots were wet at midnight

`trace` lists all that happens to one fact, in story order:

    $ ../tmp/whoknew trace "wet boots" cast.md ch1.md ch2.md
    wet boots: Ash's boots were wet at midnight
      1931-10-03 23:00  cast.md:17  witnessed by Ash (new to Ash; hidden from the reader)
      1931-10-03 23:55  ch2.md:7    witnessed by Mrs Pike (new to Mrs Pike)
      1931-10-04 09:00  ch1.md:7    lied about by Ash to Vera, Mrs Pike
      1931-10-04 18:00  ch2.md:13   told by Mrs Pike to Vera (new to Vera)
    The reader is first shown it at ch2.md:7.

`reader` lists where the reader is first shown each fact, in page order:

    $ ../tmp/whoknew reader cast.md ch1.md ch2.md
    The reader is shown 4 facts.
      1931-10-04 09:00  ch1.md:10  witnessed by Vera      torn ticket: Half a ticket to Calais
      1931-10-04 09:00  ch1.md:13  told by Mrs Pike       in the boathouse: The Colonel drowned in the boathouse
      1931-10-03 23:55  ch2.md:7   witnessed by Mrs Pike  wet boots: Ash's boots were wet at midnight
      1931-10-04 18:00  ch2.md:16  deduced by Vera        ash did it: Ash killed the Colonel

## The tags
A manuscript is UTF-8 text or Markdown. A line that begins with `@` is a tag, and the rest is prose.
Give each tag its own line. Names may have spaces, but no commas or colons, and their case and
spacing don't matter.

Declare each character and fact once, anywhere in any of the book's files:

| Tag | Meaning |
|-|-|
| `@character Vera` | Declares a character. |
| `@clue wet boots: Ash's boots were wet` | Declares a fact that has to be used. The description is optional. |
| `@fact ash did it: Ash killed him` | Declares any other fact, such as a solution or a red herring. |
| `@deduction ash did it: wet boots, new will` | It takes all of these to deduce the fact. Repeat the tag for another way to do so. |
| `@falsehood on the train: Ash caught the 9.15` | Declares something untrue. It's named, described and listed like a fact, and can't share a fact's name. |
| `@refutes no trains: on the train, cora did it` | This one fact or clue disproves each falsehood listed. Every falsehood needs at least one. |

The other tags say what happens in a scene. They happen in order, and everyone that they name has to
be present. Any of them that takes a fact can take a list.

| Tag | Meaning |
|-|-|
| `@scene 1931-10-03 21:00 The library` | Starts a scene at this story time, on the 24-hour clock. The title is optional. |
| `@offstage 1931-10-03 23:00 The murder` | Starts a scene that the reader never sees. Use it for backstory too. |
| `@scene +10m The hall` or `@offstage +1d2h30m` | Starts a scene that long after the one before it. See "Gaps". |
| `@present Vera, Ash` and `@leaves Ash` | These people are here from this line on, or no longer are. |
| `@witness wet boots` | Everyone present learns it. With `@witness Vera: wet boots`, only Vera does. |
| `@says Vera: wet boots` | Everyone else present learns it. With `@says Vera to Ash: …`, only Ash does. |
| `@lies Ash: wet boots` | Ash knows it and lies about it, so nobody learns it. It takes `to` as well. To follow what he says in its place, see "False stories". |
| `@deduces Vera: ash did it` | Vera learns it, if she knows the clues. Nobody else does until she says it. |
| `@acts Ash: new will` | Ash behaves as if he knows it, so he has to. Nobody learns it. |
| `@narrates new will` | Only the reader learns it. |
| `@hidden witness Vera: new will` | It happens, but is kept from the reader. It also goes before `says`, `lies`, `deduces` and `acts`. |

A scene runs to the next scene, Markdown heading or break, or to the end of its file, and the next
one starts with nobody present. A whole scene counts as happening at its time, so split a long one
if another cuts into it. Scenes with the same time are simultaneous, and neither can use what's
learned in the other.

## Playing fair with the reader
The reader is shown any fact that's witnessed, said, deduced or narrated on the page.

A **revelation** is a `@deduces` of a fact on the page, or a `@says` that first shows the reader a
fact that has a `@deduction`. It's fair if the reader has every clue of some declared way to deduce
it, even if that isn't the detective's way. The reader has what the earlier pages showed, and all
that can be deduced from that, so you needn't spell out each step.

A narrated solution isn't judged, and nor is a witnessed one. If you want it judged, give it a
`@deduction`, and tag it with `@says` or `@deduces` in place of `@narrates`. **A solution that's
said is only judged if it has a `@deduction`.**

A detective can't pull a clue out of her pocket as she explains. If only her own `@says` in that
scene has shown a `@clue`, it doesn't count for what she reveals there. It does once it's witnessed,
narrated, deduced or said by anyone else on the page, or if the reader can work it out from what
counts. It also counts for anyone else's revelation, and in later scenes. A `@fact` always counts.

A `@clue` is **used** if a chain of declared deductions leads from it to something else that anyone
deduces, or says on the page. It's also used if it refutes a falsehood that the reader is shown. A
clue that the reader is never shown isn't reported.

If there are several ways to deduce something, a character or the reader is judged on the way that
lacks the fewest clues, and the report names those. Of ways that lack as many, it takes the one
that's declared first.

## False stories
A `@falsehood` lets you follow a false alibi or a false solution as it spreads. In example/alibi.md,
Dunn goes on trusting an alibi after he has broken it:

    @character Dunn
    @character Ash
    @fact no trains
    @falsehood on the train: Ash caught the 9.15
    @refutes no trains: on the train

    @scene 1934-03-03 10:00 The hall
    @present Dunn, Ash
    @witness Ash: no trains
    @lies Ash: on the train

    @scene 1934-03-03 12:00 The station
    @present Dunn
    @witness no trains

    @scene 1934-03-03 14:00 The inn
    @present Dunn
    Dunn crossed Ash off his list.
    @acts Dunn: on the train

That's a stale belief:

    $ ../tmp/whoknew check alibi.md
    alibi.md:19: stale belief: Dunn relies on "on the train" at 1934-03-03 14:00, knowing it's false
      Dunn learns "no trains" at alibi.md:14, at 1934-03-03 12:00
    1 problem in 3 scenes.

Someone **sees through** a falsehood once they know any fact that refutes it, even before they hear
it. Unless they have, they **believe** it from when they witness it (it's staged), hear it by
`@says` or `@lies`, or deduce it from what they know and believe. They believe even a speaker who's
reported. Only seeing through it ends a belief, even one that was deduced from another falsehood.

| Tag, for a falsehood | What `check` asks |
|-|-|
| `@says` and `@acts` | They believe it. It's stale if they've seen through it, and otherwise premature if they don't. |
| `@lies` | They've seen through it, or else it's premature. |
| `@deduces` | They know or believe its clues. It's stale if they've seen through it, or else through a clue of the way that lacks the fewest, and then the first such clue is blamed. A deduction that's stale gives them nothing. |

A `@deduction` of a falsehood, such as a false solution, may use facts and falsehoods. One that
they've seen through counts as a clue that they lack.

The reader is shown a falsehood that's witnessed, said, lied or deduced on the page, and some page,
earlier or later, has to show a fact that refutes it. It isn't enough that the reader could work
that fact out, or that someone lies about it or acts on it. A falsehood is never an unfair
revelation. Deducing it, or saying it on the page, uses its clues as for a fact.

`knows` and `reader` count only facts, and list falsehoods after them: those that the character
still believes at that time, or those that the reader is shown. `trace` marks who comes to believe a
falsehood with `new to`, and ends by saying how long each of them believes it.

## Gaps
A scene can be timed from the one that's printed before it, so retyping one time moves them all:

    @scene 1934-03-03 09:00 The inquest
    @scene +10m The hall
    @offstage +1d2h30m

The scene before may be offstage, a flashback or itself timed by a gap, and ordinary prose or a
break between the two makes no difference. Reports print the full time that's worked out, here
1934-03-03 09:10 and 1934-03-04 11:40, and `--at` takes only a full time.

A gap is `+` and then whole numbers of days, hours and minutes, as `d`, `h` and `m`, in that order
and with no spaces. Leave out any that you don't need. `+90m` is fine, and `+0m` makes two scenes
simultaneous.

**The first scene in a file, or after any Markdown heading or chapter line, needs its full time.** A
gap is refused there, since moving the chapter would change what people know. A chapter line is any
line of prose whose first word is "chapter", in any case and ignoring punctuation and symbols, such
as `CHAPTER TWO`, `**Chapter 2**` or `"Chapter and verse," he said`.

## What can slip past it
In each of these cases, a book can pass with no warning when it shouldn't.

**Files**
- A book with no scenes passes. So does an empty file, or one in which an export has turned each `@`
  into `\@`. Look at the number of scenes on the report's last line.
- `ch*.md` puts ch10.md before ch2.md, which changes what the reader has seen.

**Tags that you meant to cut, or to keep**
- Switching off just a `@scene`, as `\@scene`, joins its other tags to the scene above. Switch off
  all of them.
- A tag on its own line still counts inside a `<!-- -->` comment.
- A line that begins with the full-width `＠` is prose.

**Where a scene ends**
- A plain title or a chapter line doesn't end a scene, and nor does an ornament such as `~ ~ ~`, an
  escaped break such as `\* \* \*`, `#Two` with no space, or `# Two` with a no-break space. If you
  forget the `@scene` after one, its tags join the scene above, and moving that chapter can change
  what people know.

**Times**
- Words in a title never change a time. `+1h and a half` is one hour, `11:00 at night` and
  `11:00 o'clock pm` are eleven in the morning, and `12:00 midnight` is noon.
- A title such as `PART TWO`, `II` or `<h1>Two</h1>` is just prose, and so is a page break. A gap
  after one counts from the scene above, so moving that chapter changes its times.
- `+0m` doesn't mean "at once". If Dunn breaks an alibi and then relies on it in a `@scene +0m`, the
  scenes are simultaneous and his belief isn't stale. Write `+1m`.

**Clues and solutions**
- A solution whose `@deduction` you forgot isn't judged when it's said.
- A clue counts as used even if the deduction is hidden or offstage, so that the reader never sees
  it pay off.
- A used clue needn't be needed. It passes even if the detective got there another way, if its way
  of deducing needs another clue that never appears, if it's only shown after the solution, or if
  the fact that it leads to is just witnessed and repeated.

## The fine print
**Refused books.** A book with a mistake in its tags gets a list of errors in place of a report.
It's refused for any of these:

- A tag is malformed, or is inside a line.
- A name is undeclared, or is declared twice.
- A scene's tag is outside any scene, or names someone who's absent.
- A speaker is their own listener, a `@witness` has nobody present, or a `@narrates` is offstage.
- A fact is its own clue, or a `@deduces` has no `@deduction`.
- A falsehood is narrated, or has nothing to refute it.
- A fact or a clue has a `@deduction` from a falsehood, or a `@refutes` has the wrong kind of name
  on either side.
- A gap has no scene to count from, or would pass 9999-12-31 23:59.
- A gap's title has a digit, 0 to 9, before its first letter, as in `+1h 30min` or
  `+1d 09:00 Breakfast`. So `30 Acacia Road` and `£5m ransom` can only follow a full time, while
  `Flat 221b` is fine after either. A gap's title may begin with am or pm.

After an undeclared name in a `@present`, the rest of that scene gets no error for someone being
absent or for nobody being present, until the name is mended.

**Tags inside a line.** A book is refused if an `@` further along a line is followed by a tag's
word, in any case, as in `> @witness wet boots` or `**@acts** Ash: new will`. That's prose if a
letter or a digit comes straight after the word, or if a letter, a digit or `\` comes just before
the `@`, as in an address. To switch a tag off, or to begin prose with `@`, write `\@`.

**Breaks and headings.** A break is a line of only three or more of the same mark, `*`, `-` or `_`,
spaced or not, such as `* * *`. A `---` just under a line of prose makes a heading, so leave a blank
line above one that's a break. A subheading, a lone `#` and `# # #` are headings too, so the scene
after one needs its full time, which won't move with the scenes above it.

**Names.** In every name, in tags and on the command line:

- `'`, `‘` and `’` count as the same, and so do `"`, `“` and `”`.
- Characters that Unicode calls default ignorable, such as a soft hyphen or a zero-width space,
  don't count.
- `i`, `I`, `ı` and `İ` count as one letter. Other accents matter, so `Zoe` isn't `Zoë`.

Two declarations that differ only in these ways are refused as a repeat. Reports spell a name as
it's declared, except that a control character or a direction mark is shown as `�`.

**Files.** A file that's named twice is refused, but names are compared just as they're spelled. So
with `ch1.md ./ch1.md`, or a file and a link to it, it's read twice, and its problems are reported
twice.

**Exit codes.** The program exits with 1 if `check` found problems, 2 if a tag, a file or an
argument is wrong, and 3 if a report couldn't be written, or 141 for a closed pipe.

## What's proved, and what's tested
A rule that's **proved** has been checked mathematically for every possible book, in any run that
finishes. One that's only **tested** has been tried on many books, and could still be wrong for
yours. In short, the reasoning about your tags is proved. Reading those tags out of your text, and
wording the reports, are only tested.

### Proved, once the tags have been read
**Your story is the one that you tagged.**
- An accepted book has just the people, facts, deductions, scenes and events that its tags describe.
  None is dropped, added or moved, and each event reaches just the people that its tag says.
- A book is refused if a tag names someone undeclared or absent, can't happen where it stands, or
  takes a falsehood for a fact or a fact for a falsehood. Those checks refuse nothing else.
- A gap puts its scene exactly that long after the one before, just as the full time would. A
  chapter that has its own file, a heading or a chapter line keeps its times wherever you move it.

**People know just what they should.**
- A character learns a fact exactly when they first witness it, are told it, or deduce it from what
  they know. Nobody learns a fact from a lie, or anything while they're out of the room.
- They believe a falsehood from when they witness, hear or deduce it until they see through it, and
  at no other time. No falsehood ever gives a character or the reader a fact.
- Reordering scenes never changes what anyone knows or believes, as long as each scene stays whole
  and keeps its time.
- `knows` finds exactly the facts, the beliefs and the lies that this page says it does.

**`check` misses nothing, and invents nothing.**
- It finds every problem of the five kinds, as this page defines them, and no others. Each is
  reported once, in page order, at its own tag's line.
- It never calls a solution unfair if each clue of some way to deduce it was witnessed earlier on
  the page, or shown in a scene that's printed earlier.
- The clues that it finds missing are those of a way that lacks the fewest.

### Only tested
- **Reading your text.** That covers splitting it into lines, reading each tag's words, times and
  gaps, recognizing headings, breaks and chapter lines, and telling which spellings are the same
  name. It also covers keeping the tags in page order, and noticing where each file ends. One part
  is proved: a line whose very first character is `@` is never taken for prose.
- **The other refusals,** such as a malformed tag, a tag inside a line, a name that's declared twice
  or a `@deduces` with no `@deduction`, and which errors a refused book gets.
- **What's printed.** That covers the wording and layout of every report, which facts and lines go
  into a message or a note, how ties are broken, and all that `trace` and `reader` pick to show.
- **Running the command.** That covers reading the files, printing the whole report, exiting with
  the right code, and never crashing or hanging.

The tests compare every line of all four reports with a second, simpler version of the rules, on
random manuscripts that use every form of tag. They also try each kind of refusal, damaged
manuscripts, books of 5,000 scenes, and each `whoknew` command on this page.

## For programmers
src/manuscript.stet reads a book by the passes in src/passes/. src/knowledge.stet follows the
characters, and src/reader.stet the reader. src/findings.stet and src/queries.stet write the
reports.

The proved rules are defined apart from that code, in src/staging.stet (what tags mean),
src/knowing.stet (who knows what), src/deceit.stet (what a falsehood can't do), src/fairness.stet
and src/verdict.stet (what `check` reports). `stet prove --list-claims` lists every claim, including
some smaller ones that this page leaves out. No proved rule is left to a check at run time.

The simpler version of the rules is src/model.tests, and the tests in src/end_to_end/ run whole
books through the command. NOTES.md has the rules that must always hold, and the finer ones that
this page doesn't give. Run `stet prove --thorough` and `stet test --thorough --scripts` to check
everything.

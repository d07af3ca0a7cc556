# Who Knew It When

`whoknew` follows facts from character to character through a crime novel. You tag the scenes in
your manuscript, and it tracks each character's knowledge in story order and the reader's in page
order, so flashbacks work. It reports:

- **premature knowledge:** someone says, lies about or acts on a fact before they know it, or
  deduces one without its clues.
- **stale beliefs:** someone relies on a false story that they've already seen through.
- **unfair revelations:** a fact is deduced on the page, or a fact that has a `@deduction` is first
  said there, and the earlier pages aren't enough for the reader to work it out. A `@clue` doesn't
  count if the reader has only heard it from whoever makes the revelation, in that same scene.
- **unused clues:** the reader is shown a clue that leads to nothing else that anyone deduces, or
  says on the page, and that refutes no falsehood that the reader is shown.
- **unexposed falsehoods:** the reader is shown a false story, and never a fact that refutes it.

## Running it
Build it with `stet build -o tmp/whoknew`. Give each command the book's files in page order.
Take care with `ch*.md`, which puts ch10.md before ch2.md. A file that's named twice is refused, but
names are compared just as they're spelled, so with `ch1.md ./ch1.md` it's still read twice.
The story in example/ has three problems:

    $ cd example
    $ ../tmp/whoknew check cast.md ch1.md ch2.md
    ch1.md:10: unused clue: "torn ticket" is planted here, and nothing is ever deduced from it
    ch1.md:13: premature knowledge: Mrs Pike says "in the boathouse" at 1931-10-04 09:00 without knowing it
      Mrs Pike never learns "in the boathouse"
    ch2.md:16: unfair revelation: "ash did it" relies on "new will", which the reader hasn't seen
      the reader is never shown "new will"
    3 problems in 4 scenes.

Three more commands list what a character knows (at the end, or with `--at` once the scenes at that
time are over), all that happens to one fact or falsehood, and what the reader is shown:

    $ ../tmp/whoknew knows Vera cast.md ch1.md ch2.md --at "1931-10-04 12:00"
    $ ../tmp/whoknew trace "wet boots" cast.md ch1.md ch2.md
    $ ../tmp/whoknew reader cast.md ch1.md ch2.md

It exits with 1 if `check` found problems, 2 if a tag, a file or an argument is wrong, and 3 if a
report couldn't be written, or 141 for a closed pipe. It only reads the files that you name.

## Tagging a manuscript
Files are UTF-8 text or Markdown. A line that begins with `@` is a tag, and the rest is prose. Names
may have spaces, but no commas or colons, and their case and spacing don't matter. In every name, in
tags and on the command line:

- `'`, `‘` and `’` count as the same, and so do `"`, `“` and `”`.
- Characters that Unicode calls default ignorable, such as a soft hyphen or a zero-width space,
  don't count.
- `i`, `I`, `ı` and `İ` count as one letter. Other accents matter, so `Zoe` isn't `Zoë`.

Two declarations that differ only in these ways are refused as a repeat. Reports spell a name as
it's declared, except that a control character or a direction mark is shown as `�`.

Give each tag its own line. A book is refused if an `@` further along a line is followed by a tag's
word, in any case, as in `> @witness wet boots` or `**@acts** Ash: new will`. That's prose if a
letter or a digit comes straight after the word, or if a letter, a digit or `\` comes just before
the `@`, as in an address. A tag on its own line still counts inside a `<!-- -->` comment. To switch
a tag off, or to begin prose with `@`, write `\@`.

Declarations can go anywhere, in any file:

| Tag | Meaning |
|-|-|
| `@character Vera` | Declares a character. |
| `@clue wet boots: Ash's boots were wet` | Declares a fact that has to be used. The description is optional. |
| `@fact ash did it: Ash killed him` | Declares any other fact, such as a solution or a red herring. |
| `@deduction ash did it: wet boots, new will` | It takes all of these to deduce the fact. Repeat the tag for another way to do so. |
| `@falsehood on the train: Ash caught the 9.15` | Declares something untrue. It's named, described and listed like a fact, and can't share a fact's name. |
| `@refutes no trains: on the train, cora did it` | This one fact or clue disproves each falsehood listed. Every falsehood needs at least one. |

A scene runs to the next scene, Markdown heading or break, or to the end of its file. A break is a
line of only three or more of the same mark, `*`, `-` or `_`, spaced or not, such as `* * *`. A
plain title or any other ornament, such as `~ ~ ~`, doesn't end a scene, so if you forget the
`@scene` after one, its tags join the scene above with no warning.

A scene's tags happen in order, and everyone that they name has to be present. Any tag that takes a
fact can take a list. An undeclared name in a `@present` is an error, and until it's mended, the
rest of that scene gets no error for someone being absent or for nobody being present.

| Tag | Meaning |
|-|-|
| `@scene 1931-10-03 21:00 The library` | Starts a scene at this story time, on the 24-hour clock. The title is optional. |
| `@offstage 1931-10-03 23:00 The murder` | Starts a scene that the reader never sees. Use it for backstory too. |
| `@scene +10m The hall` or `@offstage +1d2h30m` | Starts a scene that long after the one before it. See "Gaps". |
| `@present Vera, Ash` and `@leaves Ash` | These people are here from this line on, or no longer are. |
| `@witness wet boots` | Everyone present learns it. With `@witness Vera: wet boots`, only Vera does. |
| `@says Vera: wet boots` | Everyone else present learns it. With `@says Vera to Ash: …`, only Ash does. |
| `@lies Ash: wet boots` | Ash knows it and lies about it, so nobody learns it. It takes `to` as well. To follow what he says in its place, see "False stories". |
| `@deduces Vera: ash did it` | Vera learns it, if she knows the clues. Nobody else does until she says it. |
| `@acts Ash: new will` | Ash behaves as if he knows it, so he has to. Nobody learns it. |
| `@narrates new will` | Only the reader learns it. |
| `@hidden witness Vera: new will` | It happens, but is kept from the reader. It also goes before `says`, `lies`, `deduces` and `acts`. |

The reader is shown any fact that's witnessed, said, deduced or narrated on the page.

A detective can't pull a clue out of her pocket as she explains. If only her own `@says` in that
scene has shown a `@clue`, it doesn't count for what she reveals there. It does once it's witnessed,
narrated, deduced or said by anyone else on the page, or if the reader can work it out from what
counts. It also counts for anyone else's revelation, and in later scenes. A `@fact` always counts.

A narrated solution isn't judged, and nor is a witnessed one. If you want it judged, tag it with
`@says` or `@deduces` in place of `@narrates`.

A whole scene counts as happening at its time, so split a long one if another cuts into it. Scenes
with the same time are simultaneous, and neither can use what's learned in the other.

## Gaps
A scene can be timed from the one that's printed before it, so retyping one time moves them all:

    @scene 1934-03-03 09:00 The inquest
    @scene +10m The hall
    @offstage +1d2h30m

The scene before may be offstage, a flashback or itself timed by a gap, and ordinary prose or a
break between the two makes no difference. Reports print the full time that's worked out, here
1934-03-03 09:10 and 1934-03-04 11:40, and `--at` takes only a full time.

A gap is `+` and then whole numbers of days, hours and minutes, as `d`, `h` and `m`, in that order
and with no spaces. Leave out any that you don't need. `+90m` is fine, and `+0m` makes two scenes
simultaneous. A gap is refused if it's malformed, or if it would pass 9999-12-31 23:59.

A gap is also refused if its title has a digit, 0 to 9, before its first letter, as in `+1h 30min`
or `+1d 09:00 Breakfast`. So `30 Acacia Road` and `£5m ransom` can only follow a full time, while
`Flat 221b` is fine after either. A gap's title may begin with am or pm. **Words in a title never
change a time:** `+1h and a half` is one hour, and `11:00 at night` is eleven in the morning.

**The first scene in a file, or after any Markdown heading or chapter line, needs its full time.** A
gap is refused there, since moving the chapter would change what people know. A `---` just under a
line of prose makes a heading, so leave a blank line above one that's a break.

A chapter line is any line of prose whose first word is "chapter", in any case and ignoring
punctuation and symbols, such as `CHAPTER TWO`, `**Chapter 2**` or `"Chapter and verse," he said`.
It doesn't end a scene. **Any other plain title, such as `PART TWO` or `II`, is just prose.** A gap
after one counts from the scene above, so moving that chapter changes its times with no warning.

## False stories
Someone **sees through** a falsehood once they know any fact that refutes it, even before they hear
it. Unless they have, they **believe** it from when they witness it (it's staged), hear it by
`@says` or `@lies`, or deduce it from what they know and believe. They believe even a speaker who's
reported. Only seeing through it ends a belief, even one that was deduced from another falsehood.

A `@deduction` of a falsehood, such as a false solution, may use facts and falsehoods. A book is
refused if it narrates a falsehood, has a `@deduction` of a fact or a clue from one, or has the
wrong kind of name on either side of a `@refutes`.

| Tag, for a falsehood | What `check` asks |
|-|-|
| `@says` and `@acts` | They believe it. It's stale if they've seen through it, and otherwise premature if they don't. |
| `@lies` | They've seen through it, or else it's premature. |
| `@deduces` | They know or believe its clues. It's stale if they've seen through it, or through a falsehood in the way that lacks the fewest, which counts as lacking. Then it gives them nothing. |

    ch2.md:6: stale belief: Dunn relies on "on the train" at 1934-03-03 14:00, knowing it's false
      Dunn learns "no trains" at ch2.md:3, at 1934-03-03 12:00

The reader is shown a falsehood that's witnessed, said, lied or deduced on the page, and some page,
earlier or later, has to show a fact that refutes it. A falsehood is never an unfair revelation.
Deducing it, or saying it on the page, uses its clues as for a fact.

`knows` and `reader` count only facts, and list falsehoods after them: those that the character
still believes at that time, or those that the reader is shown. `trace` marks who comes to believe a
falsehood with `new to`, and ends by saying how long each of them believes it.

## What's proved, and what's tested
The proofs hold for every book, in any run that finishes. Most of them start once the text has been
read into a list of tags. That reading is only tested, as the last list below says.

**What the tags mean** (defined in src/staging.stet)
- A line that begins with `@` is never skipped. It's read as a tag, or the book is refused.
- A book that's accepted has just the names, clues, falsehoods, deductions and refutations that it
  declares, and just the scenes and events that its tags describe, in their order and hidden as they
  say.
- A scene that's timed by a gap comes that many minutes after the scene before it. Working out these
  times refuses a gap exactly when it would pass 9999-12-31 23:59, or has no scene above it since
  the last heading, the last chapter line or the start of its file.
- A book that's accepted has the same scenes, events and names as it would with every gap written as
  a full time. Working out gaps changes nothing in a book that has none.
- A chapter that has its own file, or begins with a Markdown heading or a chapter line, has the same
  times wherever it's put. That isn't so under any other plain title, where an opening gap counts
  from the scene above.
- Someone is present from their `@present` until their `@leaves` or the end of the scene. An event
  reaches everyone in its list, or with no list, everyone present but the speaker. Nobody learns
  anything while they're out of the room.
- A book is refused for an undeclared name, someone who's absent, a scene's tag outside any scene,
  a speaker as their own listener, a fact as its own clue, a `@witness` with nobody present, or
  `@narrates` offstage. The check for these refuses nothing else.
- A book is refused for a narrated falsehood, a fact that's deduced from one, or a `@refutes` with
  an undeclared name or the wrong kind. The check for these refuses nothing else either. In a book
  that's accepted, something refutes every falsehood.

**Who knows what** (src/knowing.stet)
- A character learns a fact exactly when they first witness it, are told it, or make a declared
  deduction from what they already know. Someone who only hears lies about it never knows it.
- A character comes to believe a falsehood exactly when they first witness it, hear it, or deduce it
  from what they know and believe, without having seen through it. They believe it until they do.
- Reordering scenes, deductions and refutations never changes what anyone knows or believes, as long
  as each scene stays whole and keeps its story time. So that a chapter is safe to move, start it
  with its own `@scene` and a full time.
- `knows` finds exactly the facts that someone knows by the time given, the falsehoods that they
  believe then, and the lies that they've heard by then about the other facts.

**What a falsehood can't do** (src/deceit.stet)
- Nobody believes one unless they witnessed, heard or deduced it earlier in that scene or at an
  earlier time, and nobody believes one while they know a fact that refutes it.
- It never supplies a fact. Everyone would know the same facts at each point if every falsehood were
  cut from the book, and no deduction that uses one puts a fact within the reader's reach.

**What `check` reports** (src/verdict.stet and src/fairness.stet)
- It finds each problem once, in page order, with the right kind and line, and finds nothing else.
  Each gets a line in the report, and the report's exit code is 1 if there are any, and otherwise 0.
- A belief is stale exactly when someone says, acts on or deduces a falsehood that they've seen
  through, or uses such a falsehood as a clue. The one that's blamed is the one in the tag, or else
  the first such clue. If there are several ways to deduce something, they're judged on the first
  that lacks the fewest clues.
- Anything else that someone does is premature exactly when they lack the knowledge or the belief
  for it, or lie about a falsehood without having seen through it.
- A revelation of a fact is unfair exactly when the reader lacks a clue of every declared way to
  deduce it. The reader has what earlier pages showed and all that follows from that, leaving aside
  clues that only the revealer has said, in that scene. A lie shows the reader no fact.
- A revelation is never unfair if each clue of some way to deduce it was witnessed earlier on the
  page, or shown in a scene that's printed earlier.
- A clue that the reader is shown is unused exactly when no chain of declared deductions leads from
  it to another fact or a falsehood that is deduced, or said on the page, and it refutes no
  falsehood that the reader is shown.
- A falsehood that the reader is shown is unexposed exactly when no page shows a fact that refutes
  it.
- The clues that are found missing, for a character or the reader, are those of a way that lacks the
  fewest. The lines that are found for the notes are where each fact is first learned or first
  shown. A missing clue is put down to the revealer's word exactly when it was shown earlier.

**The files** (src/main.stet)
- A book isn't accepted if two of its files' names are spelled the same.

**These are only tested:**
- Splitting files into lines, reading a line's words into a tag, reading a gap as minutes, and
  reading and printing times by the calendar. So is finding a tag after spaces or invisible
  characters, finding headings, breaks and chapter lines, and which spellings are the same name.
- Refusing a tag inside a line, and leaving one that's switched off as prose.
- That the list keeps the tags in page order, with each file's end marked and nothing added, and so
  that reordering files gives the same scenes.
- Refusing a malformed tag or gap, a gap with too many digits to count, a gap's title with a digit
  before its first letter, a time that needs its am or pm, a `@deduces` with no `@deduction`, and a
  name that's declared twice or has "to" in it, and that these checks refuse nothing else.
- Which errors a refused book gets, including those that are left out after a mistyped `@present`.
- All wording and layout, including putting the right clues and lines into a finding's message, the
  order of what `knows` lists, and how other ties are broken. So is which refuting facts a note
  names, and in what order.
- That `knows` prints all that it finds, and what `trace` and `reader` pick from the proved results,
  including where each belief ends.
- The rest of the command line, reading the files, and printing a report and exiting with its code.

The tests compare every line of all four commands' reports with a plain model (src/model.tests), on
random manuscripts that use every form of tag, in shuffled files, with and without falsehoods. They
also try each kind of refusal, run each command on three books of 5,000 scenes (one of facts, one
of falsehoods, and one of gaps, which is compared with the same book in full times), and check a
scene with 2,000 revelations. No rule is left to a check at run time.
That the program never crashes or hangs isn't proved, and is tested on damaged manuscripts.

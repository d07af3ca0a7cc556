# Who Knew It When

`whoknew` follows facts from character to character through a crime novel. You tag the scenes in
your manuscript, and it tracks each character's knowledge in story order and the reader's in page
order, so flashbacks work. It reports:

- **premature knowledge:** someone says, lies about or acts on a fact before they know it, or
  deduces one without its clues.
- **unfair revelations:** a fact is deduced on the page, or a fact that has a `@deduction` is first
  said there, and the earlier pages aren't enough for the reader to work it out.
- **unused clues:** the reader is shown a clue that leads to nothing that anyone deduces, or says on
  the page.

## Running it
Build it with `stet build -o tmp/whoknew`. Give each command the book's files in page order.
The story in example/ has one problem of each kind:

    $ cd example
    $ ../tmp/whoknew check cast.md ch1.md ch2.md
    ch1.md:10: unused clue: "torn ticket" is planted here, and nothing is ever deduced from it
    ch1.md:13: premature knowledge: Mrs Pike says "in the boathouse" at 1931-10-04 09:00 without knowing it
      Mrs Pike never learns "in the boathouse"
    ch2.md:16: unfair revelation: "ash did it" relies on "new will", which the reader hasn't seen
      the reader is never shown "new will"
    3 problems in 4 scenes.

Three more commands list what a character knows (at the end, or with `--at` once the scenes at that
time are over), all that happens to one fact, and what the reader is shown:

    $ ../tmp/whoknew knows Vera cast.md ch1.md ch2.md --at "1931-10-04 12:00"
    $ ../tmp/whoknew trace "wet boots" cast.md ch1.md ch2.md
    $ ../tmp/whoknew reader cast.md ch1.md ch2.md

It exits with 1 if `check` found problems, 2 if a tag, a file or an argument is wrong, and 3 if the
output couldn't be written. It only reads the files that you name.

## Tagging a manuscript
Files are UTF-8 text or Markdown. A line that begins with `@` is a tag, and the rest is prose. If a
line of prose has to begin with `@`, write `\@`. Names may have spaces, but no commas or colons, and
their case doesn't matter.

Declarations can go anywhere, in any file:

| Tag | Meaning |
|-|-|
| `@character Vera` | Declares a character. |
| `@clue wet boots: Ash's boots were wet` | Declares a fact that has to be used. The description is optional. |
| `@fact ash did it: Ash killed him` | Declares any other fact, such as a solution or a red herring. |
| `@deduction ash did it: wet boots, new will` | It takes all of these to deduce the fact. Repeat the tag for another way to do so. |

A scene runs to the next scene, the next Markdown heading or the end of its file. Its tags happen in
order, and everyone that they name has to be present. Any tag that takes a fact can take a list.

| Tag | Meaning |
|-|-|
| `@scene 1931-10-03 21:00 The library` | Starts a scene at this story time. The title is optional. |
| `@offstage 1931-10-03 23:00 The murder` | Starts a scene that the reader never sees. Use it for backstory too. |
| `@present Vera, Ash` and `@leaves Ash` | These people are here from this line on, or no longer are. |
| `@witness wet boots` | Everyone present learns it. With `@witness Vera: wet boots`, only Vera does. |
| `@says Vera: wet boots` | Everyone else present learns it. With `@says Vera to Ash: …`, only Ash does. |
| `@lies Ash: wet boots` | Ash knows it and lies about it, so nobody learns it. It takes `to` as well. |
| `@deduces Vera: ash did it` | Vera learns it, if she knows the clues. Nobody else does until she says it. |
| `@acts Ash: new will` | Ash behaves as if he knows it, so he has to. Nobody learns it. |
| `@narrates new will` | Only the reader learns it. |
| `@hidden witness Vera: new will` | It happens, but is kept from the reader. It also goes before `says`, `lies`, `deduces` and `acts`. |

The reader is shown whatever is witnessed, said, deduced or narrated on the page.

A whole scene counts as happening at its time, so split a long one if another cuts into it. Scenes
with the same time are simultaneous, and neither can use what's learned in the other.

## What's proved, and what's tested
These are proved for every story, once its tags have been read into scenes and events. The
definitions are in src/knowing.stet and src/fairness.stet.

- A character learns a fact exactly when they first witness it, are told it, or make a declared
  deduction from what they already know. Someone who only hears lies about it never knows it.
- Putting the same scenes and deductions in another order never changes what anyone knows.
- An event is marked as premature exactly when its actor lacks the knowledge for it.
- A revelation is marked as unfair exactly when no declared way to deduce it is open to the reader,
  from what earlier pages showed and all that follows from that. A lie shows the reader nothing.
- A fact counts as used exactly when a chain of declared deductions leads from it to something that
  is deduced, or said on the page.

Reading the tags, including who is present and who hears what, is only tested. So is turning those
results into reports, including which clues and lines they name, and `--at`. The tests compare
`check` and `knows` with a plain model on random manuscripts, shuffle the chapters, and run each
command on a book of 5,000 scenes.

// What `check` reports about facts and clues.
import server/scenarios
import ../main { expect_output, with_book }
import ./books { cast, fair_chapter }

test "a sound book passes" with scenarios {
  with_book(cast, [fair_chapter], () => {
    expect_output("check cast.md ch1.md", 0, "No problems in 1 scene.")
  })
}

test "a book with no scenes passes" with scenarios {
  with_book("@character Hale\n@character Dunn\n@character Maid\n@clue boots\n", [], () => {
    expect_output("check cast.md", 0, "No problems in 0 scenes.")
  })
}

test "a flashback can't use what an earlier chapter learned" with scenarios {
  two = """
    @scene 1931-10-01 09:00
    @present Ann, Bob
    @deduces Ann: killer
    @acts Ann: boots
    @lies Bob: killer
    @says Bob: will
    """
  with_book(cast, [fair_chapter, two], () => {
    expect_output("check cast.md ch1.md ch2.md", 1, """
      ch2.md:3: premature knowledge: Ann deduces "killer" at 1931-10-01 09:00 without knowing "boots", "will"
        Ann doesn't learn "boots" until ch1.md:5, at 1931-10-03 21:00
        Ann doesn't learn "will" until ch2.md:6, at 1931-10-01 09:00
      ch2.md:4: premature knowledge: Ann acts on "boots" at 1931-10-01 09:00 without knowing it
        Ann doesn't learn "boots" until ch1.md:5, at 1931-10-03 21:00
      ch2.md:5: premature knowledge: Bob lies about "killer" at 1931-10-01 09:00 without knowing it
        Bob never learns "killer"
      ch2.md:6: premature knowledge: Bob says "will" at 1931-10-01 09:00 without knowing it
        Bob doesn't learn "will" until ch1.md:3, at 1931-10-03 21:00
      4 problems in 2 scenes.
      """)
  })
}

test "a solution is unfair if its clues are printed later, or never" with scenarios {
  chapter = """
    @scene 1931-10-03 21:00
    @present Ann
    @deduces Ann: killer
    @scene 1931-10-01 09:00
    @present Ann
    @witness boots
    @hidden witness will
    """
  with_book(cast, [chapter], () => {
    expect_output("check cast.md ch1.md", 1, """
      ch1.md:3: unfair revelation: "killer" relies on "boots", "will", which the reader hasn't seen
        the reader isn't shown "boots" until ch1.md:6
        the reader is never shown "will"
      1 problem in 2 scenes.
      """)
  })
}

const marsh_end = """
  @character Vera
  @character Ash
  @character Mrs Pike
  @clue wet boots
  @clue new will
  @clue torn ticket
  @fact in the boathouse
  @fact ash did it
  """

const by_every_clue = "@deduction ash did it: wet boots, new will, torn ticket, in the boathouse"

test "a detective can't pull a clue out of her pocket as she explains" with scenarios {
  study = """
    @scene 1931-10-04 09:00 The study
    @present Vera
    @hidden witness new will, torn ticket, in the boathouse, wet boots
    @present Mrs Pike
    @says Vera: wet boots
    """
  gathering = """
    @scene 1931-10-04 18:00 The gathering
    @present Vera, Ash, Mrs Pike
    @says Vera to Ash: new will
    @says Vera: in the boathouse, new will
    @deduces Vera: ash did it
    @says Vera: torn ticket, ash did it
    """
  declarations = "{marsh_end}\n{by_every_clue}"
  with_book(declarations, [study, gathering], () => {
    expect_output("check cast.md ch1.md ch2.md", 1, """
      ch2.md:5: unfair revelation: "ash did it" relies on "new will", "torn ticket", which the reader hasn't seen
        the reader only has "new will" from Vera in this scene, at ch2.md:3
        the reader isn't shown "torn ticket" until ch2.md:6
      1 problem in 2 scenes.
      """)
  })
}

test "her clue counts once it's seen, said by someone else or within reach" with scenarios {
  deductions = "{by_every_clue}\n@fact lawyer called\n@deduction new will: lawyer called"
  study = """
    @scene 1931-10-04 09:00 The study
    @present Vera
    @hidden witness new will, torn ticket, in the boathouse, wet boots
    @witness lawyer called
    """
  gathering = """
    @scene 1931-10-04 18:00 The gathering
    @present Vera, Ash, Mrs Pike
    @says Vera: wet boots, new will, torn ticket, in the boathouse
    "Sopping, they were," said Mrs Pike.
    @says Mrs Pike: wet boots
    Vera laid the ticket on the table.
    @witness torn ticket
    @deduces Vera: ash did it
    """
  declarations = "{marsh_end}\n{deductions}"
  with_book(declarations, [study, gathering], () => {
    expect_output("check cast.md ch1.md ch2.md", 0, "No problems in 2 scenes.")
  })
}

test "her clues count for someone else, and don't make their way her nearest" with scenarios {
  deductions = "@deduction ash did it: wet boots, new will\n@deduction ash did it: torn ticket"
  study = """
    @offstage 1931-10-04 09:00 The study
    @present Vera
    @witness wet boots, new will
    @deduces Vera: ash did it
    """
  gathering = """
    @scene 1931-10-04 18:00 The gathering
    @present Vera, Mrs Pike
    @says Vera: wet boots, new will, ash did it
    @deduces Mrs Pike: ash did it
    """
  declarations = "{marsh_end}\n{deductions}"
  with_book(declarations, [study, gathering], () => {
    expect_output("check cast.md ch1.md ch2.md", 1, """
      ch2.md:3: unfair revelation: "ash did it" relies on "torn ticket", which the reader hasn't seen
        the reader is never shown "torn ticket"
      1 problem in 2 scenes.
      """)
  })
}

test "an unused clue is reported once, where the reader first sees it" with scenarios {
  chapter = """
    @fact red herring
    @scene 1931-10-03 21:00
    @present Ann
    @hidden witness boots, will
    @witness red herring, boots
    @says Ann: boots
    """
  with_book(cast, [chapter], () => {
    expect_output("check cast.md ch1.md", 1, """
      ch1.md:5: unused clue: "boots" is planted here, and nothing is ever deduced from it
      1 problem in 1 scene.
      """)
  })
}

test "a clue isn't used just because it leads back to itself" with scenarios {
  chapter = """
    @deduction boots: killer
    @scene 1931-10-03 21:00
    @present Ann, Bob
    @witness Ann: boots
    @says Ann: boots
    """
  with_book(cast, [chapter], () => {
    expect_output("check cast.md ch1.md", 1, """
      ch1.md:4: unused clue: "boots" is planted here, and nothing is ever deduced from it
      1 problem in 1 scene.
      """)
  })
}

test "a hidden deduction uses its clue, and someone who has left the room learns nothing"
    with scenarios {
  declarations = """
    @character Hale
    @character Dunn
    @character Maid
    @clue will
    @clue boots
    @clue ticket
    @fact motive
    @fact killer
    @deduction motive: will
    @deduction killer: motive, boots
    """
  chapter = """
    @scene 1934-03-03 09:00
    @present Hale, Dunn, Maid
    @narrates ticket
    @leaves Maid
    @witness will, boots
    @hidden deduces Hale: motive
    @deduces Hale: killer
    @present Maid
    @lies Maid: boots
    """
  with_book(declarations, [chapter], () => {
    expect_output("check cast.md ch1.md", 1, """
      ch1.md:3: unused clue: "ticket" is planted here, and nothing is ever deduced from it
      ch1.md:9: premature knowledge: Maid lies about "boots" at 1934-03-03 09:00 without knowing it
        Maid never learns "boots"
      2 problems in 1 scene.
      """)
  })
}

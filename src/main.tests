// These tests run the real main on a simulated machine.
import server/scenarios { CommandResult, run_command, start_command, write_file }

const cast = """
  @character Ann
  @character Bob
  @clue boots: The boots were wet
  @clue will
  @fact killer: Bob did it
  @deduction killer: boots, will
  """

const fair_chapter = """
  @scene 1931-10-03 21:00
  @present Ann, Bob
  @witness Bob: boots, will
  @lies Bob: boots
  @says Bob: boots, will
  @deduces Ann: killer
  """

// Runs a test's commands on a machine that has cast.md, and the chapters as ch1.md, ch2.md…
fn with_book(declarations: Str, chapters: [Str], commands: fn()) {
  scenarios.run(main, autostart: false, () => {
    write_file("cast.md", declarations)
    for index, chapter in chapters { write_file("ch{index + 1}.md", chapter) }
    commands()
  })
}

fn expect_output(arguments: Str, exit_code: u8, stdout: Str) {
  expect run_command(arguments) == CommandResult { exit_code, stdout: "{stdout}\n" }
}

fn expect_refusal(arguments: Str, stderr: Str) {
  expect run_command(arguments) == CommandResult { exit_code: 2, stderr: "{stderr}\n" }
}

test "a sound book passes" with scenarios {
  with_book(cast, [fair_chapter], () => {
    expect_output("check cast.md ch1.md", 0, "No problems in 1 scene.")
  })
}

test "a flashback can't use what an earlier chapter learned" with scenarios {
  two = """
    @scene 1931-10-01 09:00
    @present Ann, Bob
    @deduces Ann: killer
    @acts Ann: boots
    @lies Bob: killer
    @says Bob: will
    """
  with_book(cast, [fair_chapter, two], () => {
    expect_output("check cast.md ch1.md ch2.md", 1, """
      ch2.md:3: premature knowledge: Ann deduces "killer" at 1931-10-01 09:00 without knowing "boots", "will"
        Ann doesn't learn "boots" until ch1.md:5, at 1931-10-03 21:00
        Ann doesn't learn "will" until ch2.md:6, at 1931-10-01 09:00
      ch2.md:4: premature knowledge: Ann acts on "boots" at 1931-10-01 09:00 without knowing it
        Ann doesn't learn "boots" until ch1.md:5, at 1931-10-03 21:00
      ch2.md:5: premature knowledge: Bob lies about "killer" at 1931-10-01 09:00 without knowing it
        Bob never learns "killer"
      ch2.md:6: premature knowledge: Bob says "will" at 1931-10-01 09:00 without knowing it
        Bob doesn't learn "will" until ch1.md:3, at 1931-10-03 21:00
      4 problems in 2 scenes.
      """)
  })
}

test "a solution is unfair if its clues are printed later, or never" with scenarios {
  chapter = """
    @scene 1931-10-03 21:00
    @present Ann
    @deduces Ann: killer
    @scene 1931-10-01 09:00
    @present Ann
    @witness boots
    @hidden witness will
    """
  with_book(cast, [chapter], () => {
    expect_output("check cast.md ch1.md", 1, """
      ch1.md:3: unfair revelation: "killer" relies on "boots", "will", which the reader hasn't seen
        the reader isn't shown "boots" until ch1.md:6
        the reader is never shown "will"
      1 problem in 2 scenes.
      """)
  })
}

const marsh_end = """
  @character Vera
  @character Ash
  @character Mrs Pike
  @clue wet boots
  @clue new will
  @clue torn ticket
  @fact in the boathouse
  @fact ash did it
  """

const by_every_clue = "@deduction ash did it: wet boots, new will, torn ticket, in the boathouse"

test "a detective can't pull a clue out of her pocket as she explains" with scenarios {
  study = """
    @scene 1931-10-04 09:00 The study
    @present Vera
    @hidden witness new will, torn ticket, in the boathouse, wet boots
    @present Mrs Pike
    @says Vera: wet boots
    """
  gathering = """
    @scene 1931-10-04 18:00 The gathering
    @present Vera, Ash, Mrs Pike
    @says Vera to Ash: new will
    @says Vera: in the boathouse, new will
    @deduces Vera: ash did it
    @says Vera: torn ticket, ash did it
    """
  declarations = "{marsh_end}\n{by_every_clue}"
  with_book(declarations, [study, gathering], () => {
    expect_output("check cast.md ch1.md ch2.md", 1, """
      ch2.md:5: unfair revelation: "ash did it" relies on "new will", "torn ticket", which the reader hasn't seen
        the reader only has "new will" from Vera in this scene, at ch2.md:3
        the reader isn't shown "torn ticket" until ch2.md:6
      1 problem in 2 scenes.
      """)
  })
}

test "her clue counts once it's seen, said by someone else or within reach" with scenarios {
  deductions = "{by_every_clue}\n@fact lawyer called\n@deduction new will: lawyer called"
  study = """
    @scene 1931-10-04 09:00 The study
    @present Vera
    @hidden witness new will, torn ticket, in the boathouse, wet boots
    @witness lawyer called
    """
  gathering = """
    @scene 1931-10-04 18:00 The gathering
    @present Vera, Ash, Mrs Pike
    @says Vera: wet boots, new will, torn ticket, in the boathouse
    "Sopping, they were," said Mrs Pike.
    @says Mrs Pike: wet boots
    Vera laid the ticket on the table.
    @witness torn ticket
    @deduces Vera: ash did it
    """
  declarations = "{marsh_end}\n{deductions}"
  with_book(declarations, [study, gathering], () => {
    expect_output("check cast.md ch1.md ch2.md", 0, "No problems in 2 scenes.")
  })
}

test "her clues count for someone else, and don't make their way her nearest" with scenarios {
  deductions = "@deduction ash did it: wet boots, new will\n@deduction ash did it: torn ticket"
  study = """
    @offstage 1931-10-04 09:00 The study
    @present Vera
    @witness wet boots, new will
    @deduces Vera: ash did it
    """
  gathering = """
    @scene 1931-10-04 18:00 The gathering
    @present Vera, Mrs Pike
    @says Vera: wet boots, new will, ash did it
    @deduces Mrs Pike: ash did it
    """
  declarations = "{marsh_end}\n{deductions}"
  with_book(declarations, [study, gathering], () => {
    expect_output("check cast.md ch1.md ch2.md", 1, """
      ch2.md:3: unfair revelation: "ash did it" relies on "torn ticket", which the reader hasn't seen
        the reader is never shown "torn ticket"
      1 problem in 2 scenes.
      """)
  })
}

test "an unused clue is reported once, where the reader first sees it" with scenarios {
  chapter = """
    @fact red herring
    @scene 1931-10-03 21:00
    @present Ann
    @hidden witness boots, will
    @witness red herring, boots
    @says Ann: boots
    """
  with_book(cast, [chapter], () => {
    expect_output("check cast.md ch1.md", 1, """
      ch1.md:5: unused clue: "boots" is planted here, and nothing is ever deduced from it
      1 problem in 1 scene.
      """)
  })
}

test "a clue isn't used just because it leads back to itself" with scenarios {
  chapter = """
    @deduction boots: killer
    @scene 1931-10-03 21:00
    @present Ann, Bob
    @witness Ann: boots
    @says Ann: boots
    """
  with_book(cast, [chapter], () => {
    expect_output("check cast.md ch1.md", 1, """
      ch1.md:4: unused clue: "boots" is planted here, and nothing is ever deduced from it
      1 problem in 1 scene.
      """)
  })
}

const flashback = """
  @scene 1931-10-01 09:00
  @present Ann, Bob
  @hidden witness Bob: will
  @lies Bob: will
  @acts Ann: will
  """

test "knows lists a character's facts up to a time, and the lies that still stand" with scenarios {
  with_book(cast, [fair_chapter, flashback], () => {
    expect_output("knows ann cast.md ch1.md ch2.md --at '1931-10-03 20:59'", 0, """
      As of 1931-10-03 20:59, Ann knows 0 facts.
      Ann has been lied to about these, and doesn't know the truth:
        1931-10-01 09:00  ch2.md:4  lied about by Bob  will
      """)
    expect_output("knows ann cast.md ch1.md ch2.md --at '1931-10-03 21:00'", 0, """
      As of 1931-10-03 21:00, Ann knows 3 facts.
        1931-10-03 21:00  ch1.md:5  told by Bob     boots: The boots were wet
        1931-10-03 21:00  ch1.md:5  told by Bob     will
        1931-10-03 21:00  ch1.md:6  deduced by Ann  killer: Bob did it
      """)
    expect_output("knows Bob cast.md ch1.md ch2.md", 0, """
      By the end, Bob knows 2 facts.
        1931-10-01 09:00  ch2.md:3  witnessed by Bob  will
        1931-10-03 21:00  ch1.md:3  witnessed by Bob  boots: The boots were wet
      """)
    expect_refusal("knows Cy cast.md ch1.md", "whoknew: no @character declares \"Cy\"")
    expect run_command("knows Ann cast.md ch1.md --at teatime").exit_code == 2
  })
}

test "a name can be pasted from the manuscript with its no-break space" with scenarios {
  with_book(cast, ["@character Mme\u{a0}Roux"], () => {
    expect_output("knows 'Mme\u{a0}Roux' ch1.md", 0, "By the end, Mme Roux knows 0 facts.")
  })
}

const typeset_cast = """
  @character O’Brien
  @character İpek
  @character Işık
  @fact Ash's boots
  @fact boathouse
  """

test "a name is found whichever editor typed it, and printed as it's declared" with scenarios {
  one = """
    @scene 1934-03-03 09:00
    @present O'Brien, ipek, IŞIK
    @witness ipek: Ash’s boots
    @says IPEK to O'Brien: ash‘s boots
    @witness O'Bri\u{200b}en, IŞIK: boat\u{ad}house
    """
  with_book(typeset_cast, [one], () => {
    expect_output("knows \"o'brien\" cast.md ch1.md", 0, """
      By the end, O’Brien knows 2 facts.
        1934-03-03 09:00  ch1.md:4  told by İpek                Ash's boots
        1934-03-03 09:00  ch1.md:5  witnessed by O’Brien, Işık  boathouse
      """)
    expect_output(
      "trace 'ASH’S BO\u{ad}OTS' cast.md",
      0,
      "Ash's boots\nThe reader is never shown it.",
    )
  })
}

test "a name with another apostrophe is a repeat, and one with another accent isn't"
    with scenarios {
  one = "@character Zoe\n@character Zoë\n@character O'Brien\n@scene 1934-03-03 09:00\n"
  with_book(typeset_cast, [one], () => {
    expect_refusal(
      "check cast.md ch1.md",
      "ch1.md:3: error: \"O'Brien\" is already declared, at cast.md:1",
    )
  })
}

test "knows leaves out a lie that was told to someone else" with scenarios {
  chapter = """
    @character Cy
    @scene 1931-10-03 21:00
    @present Ann, Bob, Cy
    @witness Bob: will
    @lies Bob to Cy: will
    """
  with_book(cast, [chapter], () => {
    expect_output("knows Ann cast.md ch1.md", 0, "By the end, Ann knows 0 facts.")
    expect_output("knows Cy cast.md ch1.md", 0, """
      By the end, Cy knows 0 facts.
      Cy has been lied to about these, and doesn't know the truth:
        1931-10-03 21:00  ch1.md:5  lied about by Bob  will
      """)
  })
}

test "trace follows a fact in story order, and reader lists facts in page order" with scenarios {
  with_book(cast, [fair_chapter, flashback], () => {
    expect_output("trace will cast.md ch1.md ch2.md", 0, """
      will
        1931-10-01 09:00  ch2.md:3  witnessed by Bob (new to Bob; hidden from the reader)
        1931-10-01 09:00  ch2.md:4  lied about by Bob to Ann
        1931-10-01 09:00  ch2.md:5  acted on by Ann (premature)
        1931-10-03 21:00  ch1.md:3  witnessed by Bob
        1931-10-03 21:00  ch1.md:5  told by Bob to Ann (new to Ann)
      The reader is first shown it at ch1.md:3.
      """)
    expect_output(
      "trace killer cast.md ch2.md",
      0,
      "killer: Bob did it\nThe reader is never shown it.",
    )
    expect_output("reader cast.md ch2.md ch1.md", 0, """
      The reader is shown 3 facts.
        1931-10-03 21:00  ch1.md:3  witnessed by Bob  boots: The boots were wet
        1931-10-03 21:00  ch1.md:3  witnessed by Bob  will
        1931-10-03 21:00  ch1.md:6  deduced by Ann    killer: Bob did it
      """)
    expect_refusal("trace knife cast.md ch1.md", "whoknew: no @fact or @clue declares \"knife\"")
  })
}

const alibi_cast = """
  @character Hale
  @character Dunn
  @character Julian
  @character Maid
  @fact at the house: Julian was at the house at ten
  @clue no trains
  @clue quarrel
  @falsehood on the train: Julian caught the 9.15
  @falsehood cora did it
  @refutes at the house: on the train, cora did it
  @refutes no trains: on the train
  @deduction cora did it: quarrel, on the train
  @offstage 1934-03-02 22:00 The murder
  @present Julian
  @witness at the house
  """

const alibi_told = """
  @scene 1934-03-03 08:00 The hall
  @present Julian, Maid
  @lies Julian: on the train
  @scene 1934-03-03 10:00 The kitchen
  @present Hale, Dunn, Maid
  @says Maid: on the train
  @witness quarrel
  @deduces Dunn: cora did it
  """

const alibi_broken = """
  @scene 1934-03-03 12:00 The station
  @present Dunn
  @witness no trains
  @scene 1934-03-03 14:00 The inn
  @present Dunn, Hale
  @acts Dunn: on the train
  @says Dunn: cora did it
  @deduces Dunn: cora did it
  @deduces Hale: cora did it
  """

test "a lie needs a refuting fact, and the maid who repeats it only needs to have heard it"
    with scenarios {
  one = """
    @refutes at the house: on the train
    @offstage 1934-03-03 08:00
    @present Dunn, Maid
    @lies Dunn: on the train
    @says Maid: on the train
    @witness no trains
    """
  with_book(alibi_cast, [one], () => {
    expect_output("check cast.md ch1.md", 1, """
      ch1.md:4: premature knowledge: Dunn lies about "on the train" at 1934-03-03 08:00 without knowing it's false
        Dunn never learns "at the house"
        Dunn doesn't learn "no trains" until ch1.md:6, at 1934-03-03 08:00
      1 problem in 2 scenes.
      """)
  })
}

test "a stale belief's note gives the first refuting fact that's known in its scene"
    with scenarios {
  one = """
    @offstage 1934-03-03 12:00
    @present Dunn
    @witness at the house
    @offstage 1934-03-03 12:00
    @present Dunn, Hale
    @witness no trains
    @acts Dunn: on the train
    @witness Hale: at the house
    @says Hale: on the train
    """
  with_book(alibi_cast, [one], () => {
    expect_output("check cast.md ch1.md", 1, """
      ch1.md:7: stale belief: Dunn relies on "on the train" at 1934-03-03 12:00, knowing it's false
        Dunn learns "no trains" at ch1.md:6, at 1934-03-03 12:00
      ch1.md:9: stale belief: Hale relies on "on the train" at 1934-03-03 12:00, knowing it's false
        Hale learns "no trains" at ch1.md:6, at 1934-03-03 12:00
      2 problems in 3 scenes.
      """)
  })
}

test "an unexposed falsehood is reported at its first showing, after any other problem there"
    with scenarios {
  one = """
    @scene 1934-03-03 08:00 The hall
    @present Maid, Dunn
    @acts Dunn: on the train
    @lies Maid: on the train
    @says Dunn: on the train
    @deduces Dunn: cora did it
    """
  two = """
    @offstage 1934-03-03 12:00 The station
    @present Maid
    @witness no trains
    @says Maid: on the train
    """
  with_book(alibi_cast, [one, two], () => {
    expect_output("check cast.md ch1.md ch2.md", 1, """
      ch1.md:3: premature knowledge: Dunn acts on "on the train" at 1934-03-03 08:00 without knowing it
        Dunn doesn't learn "on the train" until ch1.md:4, at 1934-03-03 08:00
      ch1.md:4: premature knowledge: Maid lies about "on the train" at 1934-03-03 08:00 without knowing it's false
        Maid never learns "at the house"
        Maid doesn't learn "no trains" until ch2.md:3, at 1934-03-03 12:00
      ch1.md:4: unexposed falsehood: the reader is shown "on the train" here, and never anything that refutes it
      ch1.md:6: premature knowledge: Dunn deduces "cora did it" at 1934-03-03 08:00 without knowing "quarrel"
        Dunn never learns "quarrel"
      ch1.md:6: unexposed falsehood: the reader is shown "cora did it" here, and never anything that refutes it
      ch2.md:4: stale belief: Maid relies on "on the train" at 1934-03-03 12:00, knowing it's false
        Maid learns "no trains" at ch2.md:3, at 1934-03-03 12:00
      6 problems in 3 scenes.
      """)
  })
}

test "the sergeant relies on an alibi that he has already broken" with scenarios {
  with_book(alibi_cast, [alibi_told, alibi_broken], () => {
    expect_output("check cast.md ch1.md ch2.md", 1, """
      ch1.md:8: unexposed falsehood: the reader is shown "cora did it" here, and never anything that refutes it
      ch2.md:6: stale belief: Dunn relies on "on the train" at 1934-03-03 14:00, knowing it's false
        Dunn learns "no trains" at ch2.md:3, at 1934-03-03 12:00
      ch2.md:8: stale belief: Dunn relies on "on the train" at 1934-03-03 14:00, knowing it's false
        Dunn learns "no trains" at ch2.md:3, at 1934-03-03 12:00
      3 problems in 5 scenes.
      """)
  })
}

test "a falsehood may be exposed on an earlier page, and believed in a simultaneous scene"
    with scenarios {
  one = """
    @scene 1934-03-05 20:00 Julian confesses
    @present Dunn, Julian
    @says Julian: at the house
    @scene 1934-03-03 10:00 The station
    @present Dunn
    @witness no trains
    """
  two = """
    @scene 1934-03-02 21:15 Flashback: a man in Julian's coat
    @present Dunn, Maid
    @witness on the train
    @hidden witness Dunn: quarrel
    @scene 1934-03-03 10:00 The telephone
    @present Dunn, Hale
    @deduces Dunn: cora did it
    @says Dunn: on the train, cora did it
    @acts Hale: on the train
    """
  with_book(alibi_cast, [one, two], () => {
    expect_output("check cast.md ch1.md ch2.md", 0, """
      No problems in 5 scenes.
      """)
  })
}

test "knows lists the falsehoods that are still believed, between the facts and the lies"
    with scenarios {
  two = """
    @scene 1934-03-03 12:00 The station
    @present Dunn, Julian
    @lies Julian: at the house, on the train
    @witness no trains
    @scene 1934-03-05 20:00 The confession
    @present Dunn, Julian
    @says Julian: at the house
    """
  with_book(alibi_cast, [alibi_told, two], () => {
    expect_output("knows Dunn cast.md ch1.md ch2.md --at '1934-03-03 12:00'", 0, """
      As of 1934-03-03 12:00, Dunn knows 2 facts.
        1934-03-03 10:00  ch1.md:7  witnessed by Hale, Dunn, Maid  quarrel
        1934-03-03 12:00  ch2.md:4  witnessed by Dunn, Julian      no trains
      Dunn believes these, which are false:
        1934-03-03 10:00  ch1.md:8  deduced by Dunn  cora did it
      Dunn has been lied to about these, and doesn't know the truth:
        1934-03-03 12:00  ch2.md:3  lied about by Julian  at the house: Julian was at the house at ten
      """)
  })
}

test "reader lists falsehoods after the facts" with scenarios {
  with_book(alibi_cast, [alibi_told, alibi_broken], () => {
    expect_output("reader cast.md ch1.md ch2.md", 0, """
      The reader is shown 2 facts.
        1934-03-03 10:00  ch1.md:7  witnessed by Hale, Dunn, Maid  quarrel
        1934-03-03 12:00  ch2.md:3  witnessed by Dunn              no trains
      The reader is shown these, which are false:
        1934-03-03 08:00  ch1.md:3  lied about by Julian  on the train: Julian caught the 9.15
        1934-03-03 10:00  ch1.md:8  deduced by Dunn       cora did it
      """)
  })
}

test "trace follows a falsehood, and says how long each believer keeps it" with scenarios {
  two = """
    @scene 1934-03-03 12:00 The station
    @present Dunn
    @witness no trains
    @scene 1934-03-03 14:00 The inn
    @present Dunn, Hale
    @acts Dunn: on the train
    @present Julian
    @hidden says Hale to Julian: on the train
    @says Dunn to Hale: no trains
    """
  with_book(alibi_cast, [alibi_told, two], () => {
    expect_output("trace 'On The Train' cast.md ch2.md ch1.md", 0, """
      on the train: Julian caught the 9.15
        1934-03-03 08:00  ch1.md:3  lied about by Julian to Maid (new to Maid)
        1934-03-03 10:00  ch1.md:6  told by Maid to Hale, Dunn (new to Hale, Dunn)
        1934-03-03 14:00  ch2.md:6  acted on by Dunn (stale)
        1934-03-03 14:00  ch2.md:8  told by Hale to Julian (hidden from the reader)
      The reader is first shown it at ch1.md:3.
      Maid still believes it at the end.
      Hale believes it until ch2.md:9, at 1934-03-03 14:00.
      Dunn believes it until ch2.md:3, at 1934-03-03 12:00.
      """)
  })
}

test "a fact can't be deduced from a falsehood" with scenarios {
  one = "# One\n@fact julian is innocent\n@deduction julian is innocent: quarrel, on the train\n"
  with_book(alibi_cast, [one], () => {
    expect_refusal(
      "check cast.md ch1.md",
      "ch1.md:3: error: \"on the train\" is a falsehood, so no fact can be deduced from it",
    )
  })
}

test "a falsehood that nothing refutes is refused" with scenarios {
  with_book(alibi_cast, ["# One\n@falsehood suicide: She took her own life\n"], () => {
    expect_refusal("check cast.md ch1.md", "ch1.md:2: error: no @refutes disproves \"suicide\"")
  })
}

const inquest_cast = """
  @character Hale
  @character Dunn
  @character Maid
  @fact body
  @fact new will
  """

test "check prints the full time of a scene that's timed by a gap" with scenarios {
  one = """
    # One
    @scene 1934-03-03 09:00 The study
    @present Hale, Maid
    @witness body
    Hale shut the door behind him.

    * * *

    @scene +10m The hall
    @present Hale, Dunn
    @says Hale: body
    @acts Dunn: new will
    @scene +90m
    @present Dunn
    @witness new will
    """
  with_book(inquest_cast, [one], () => {
    expect_output("check cast.md ch1.md", 1, """
      ch1.md:12: premature knowledge: Dunn acts on "new will" at 1934-03-03 09:10 without knowing it
        Dunn doesn't learn "new will" until ch1.md:15, at 1934-03-03 10:40
      1 problem in 3 scenes.
      """)
  })
}

test "trace follows gaps into a new year and over a leap day" with scenarios {
  one = """
    @scene 1931-12-31 23:50
    @present Maid
    @witness body
    @offstage +15m
    @present Maid, Dunn
    @says Maid: body
    @scene +58d23h55m PM results
    @present Dunn, Hale
    @says Dunn: body
    @scene +1d2h
    @present Hale
    @acts Hale: body
    """
  with_book(inquest_cast, [one], () => {
    expect_output("trace body cast.md ch1.md", 0, """
      body
        1931-12-31 23:50  ch1.md:3   witnessed by Maid (new to Maid)
        1932-01-01 00:05  ch1.md:6   told by Maid to Dunn (new to Dunn; hidden from the reader)
        1932-02-29 00:00  ch1.md:9   told by Dunn to Hale (new to Hale)
        1932-03-01 02:00  ch1.md:12  acted on by Hale
      The reader is first shown it at ch1.md:3.
      """)
  })
}

test "+0m is simultaneous, and a gap after a flashback stays in the past" with scenarios {
  one = """
    # One
    @scene 1934-03-03 09:00
    @present Hale
    @witness body
    @scene +0m Meanwhile
    @present Hale, Dunn
    @says Hale: body
    """
  two = """
    # Two
    @scene 1934-03-04 09:00
    @present Maid
    @scene 1934-03-01 20:00 A flashback
    @present Maid
    @witness new will
    @scene +1h
    @present Maid, Dunn
    @says Maid: new will
    @acts Dunn: body
    """
  with_book(inquest_cast, [one, two], () => {
    expect_output("check cast.md ch1.md ch2.md", 1, """
      ch1.md:7: premature knowledge: Hale says "body" at 1934-03-03 09:00 without knowing it
        Hale doesn't learn "body" until ch1.md:4, at 1934-03-03 09:00
      ch2.md:10: premature knowledge: Dunn acts on "body" at 1934-03-01 21:00 without knowing it
        Dunn doesn't learn "body" until ch1.md:7, at 1934-03-03 09:00
      2 problems in 5 scenes.
      """)
  })
}

test "--at stops among scenes that are timed by gaps, but isn't a gap itself" with scenarios {
  one = """
    @falsehood on the train
    @fact no trains
    @refutes no trains: on the train
    @scene 1934-03-03 09:00
    @present Dunn
    @witness body
    @scene +2h30m
    @present Dunn, Maid
    @witness on the train
    @scene +1m
    @present Dunn
    @witness no trains
    """
  with_book(inquest_cast, [one], () => {
    expect_output("knows Dunn cast.md ch1.md --at '1934-03-03 11:30'", 0, """
      As of 1934-03-03 11:30, Dunn knows 1 fact.
        1934-03-03 09:00  ch1.md:6  witnessed by Dunn  body
      Dunn believes these, which are false:
        1934-03-03 11:30  ch1.md:9  witnessed by Dunn, Maid  on the train
      """)
    expect run_command("knows Dunn cast.md ch1.md --at +10m").exit_code == 2
  })
}

const no_scene_before = "this gap has no scene to count from. The first scene in a file or after a heading needs its full time"

test "a book can't open with a gap" with scenarios {
  with_book("", ["{inquest_cast}\n@scene +10m The hall\n@present Hale\n@witness body\n"], () => {
    expect_refusal("check ch1.md", "ch1.md:6: error: {no_scene_before}")
  })
}

test "moving a chapter that opens with a gap can't change what anyone knows" with scenarios {
  one = "@deduction new will: body\n@scene 1934-03-03 09:00\n"
  two = "@scene +10m\n@present Dunn\n@deduces Dunn: new will\n"
  three = "@scene 1934-03-03 18:00\n@present Dunn\n@witness body\n"
  with_book(inquest_cast, [one, two, three], () => {
    order = each("ch1.md ch2.md ch3.md", "ch1.md ch3.md ch2.md")
    expect_refusal("knows Dunn cast.md {order}", "ch2.md:1: error: {no_scene_before}")
  })
}

test "a gap can't count from above a plain CHAPTER TWO" with scenarios {
  one = """
    CHAPTER ONE
    @scene 1934-03-03 09:00
    @present Hale
    @witness body
    CHAPTER TWO
    @scene +1h
    @present Hale, Dunn
    @says Hale: body
    CHAPTER THREE
    @scene 1934-03-04 09:00
    @present Dunn
    @acts Dunn: body
    """
  with_book(inquest_cast, [one], () => {
    expect_refusal(
      "check cast.md ch1.md",
      "ch1.md:6: error: this gap can't count from above line 5, which begins with \"chapter\". A chapter's first scene needs its full time",
    )
  })
}

test "a chapter line doesn't end a scene, and lookalikes stay prose" with scenarios {
  one = """
    **Chapter 1**
    @scene 1934-03-03 09:00 30 Acacia Road
    @present Hale
    "Chapter and verse," said Hale.
    @witness body
    **Chapter 2**
    @scene 1934-03-03 10:00
    @present Dunn
    Chapters of accidents followed.
    The chapter house was cold. Write to dunn@acts.example, \\@acts, or @sayso.
    @acts Dunn: body
    @scene +1h30m Flat 221b
    @present Hale, Dunn
    @says Hale: body
    """
  with_book(inquest_cast, [one], () => {
    expect_output("check cast.md ch1.md", 1, """
      ch1.md:11: premature knowledge: Dunn acts on "body" at 1934-03-03 10:00 without knowing it
        Dunn doesn't learn "body" until ch1.md:14, at 1934-03-03 11:30
      1 problem in 3 scenes.
      """)
  })
}

test "a malformed gap is refused at its line" with scenarios {
  one =
    "@scene 1934-03-03 09:00\n@present Hale\n@witness body\n@scene +1h\n@scene +30m1h The hall\n"
  with_book(inquest_cast, [one], () => {
    expect_refusal(
      "check cast.md ch1.md",
      "ch1.md:5: error: expected a gap such as +10m or +1d2h30m, with d, h and m in that order and no spaces",
    )
  })
}

const digit_in_title = "a gap's title can't have a digit before its first letter. Write the gap with no spaces, as in +1h30m, or give a full time. If that's the title, reword it"

test "+1h 30m isn't taken for an hour and a title" with scenarios {
  one = """
    @scene 1934-03-03 09:00
    @present Hale
    @witness body
    @scene +1h 30 Acacia Road
    @scene +1h 30m The hall
    """
  with_book(inquest_cast, [one], () => {
    expect_refusal(
      "check cast.md ch1.md",
      "ch1.md:4: error: {digit_in_title}\nch1.md:5: error: {digit_in_title}",
    )
  })
}

test "+1d 09:00 isn't taken for a day and a title" with scenarios {
  one = """
    @scene 1934-03-03 21:00
    @present Hale
    @witness body
    @scene +1d 09:00 Breakfast
    @present Hale
    @acts Hale: body
    """
  with_book(inquest_cast, [one], () => {
    expect_refusal("check cast.md ch1.md", "ch1.md:4: error: {digit_in_title}")
  })
}

test "half an hour that's lost in a title can't hide a premature act" with scenarios {
  one = """
    @scene 1934-03-03 09:00
    @scene +1h {each("30m—the hall", "30min", "+30m")}
    @present Hale
    @witness body
    @scene 1934-03-03 10:15
    @present Hale
    @acts Hale: body
    """
  with_book(inquest_cast, [one], () => {
    expect_refusal("check cast.md ch1.md", "ch1.md:2: error: {digit_in_title}")
  })
}

test "a gap can't pass the end of 9999" with scenarios {
  with_book(inquest_cast, ["@scene 9999-12-31 23:00\n@scene +59m\n@scene +1m\n"], () => {
    expect_refusal("reader cast.md ch1.md", "ch1.md:3: error: this gap would pass 9999-12-31 23:59")
  })
}

test "a manuscript that can't be read gets no verdict" with scenarios {
  with_book(cast, ["@scene 1931-10-03 21:00\n@acts Bob: will\n@present A\u{1b}n"], () => {
    expect_refusal(
      "check cast.md ch1.md",
      """
        ch1.md:2: error: Bob isn't present
        ch1.md:3: error: no @character declares "A\u{fffd}n"
        """,
    )
    expect_refusal("check cast.md ch2.md", "whoknew: \"ch2.md\": no such file or folder")
    write_file("ch2.md", [0xff, 0xfe])
    expect_refusal("check cast.md ch2.md", "whoknew: \"ch2.md\": it isn't UTF-8 text")
  })
}

test "one mistyped name in @present brings no false errors, and hides no others" with scenarios {
  one = """
    @scene 1934-03-03 09:00
    @present Hael, Dunn
    @witness body
    @acts Dunn: body
    @says Hale to Dunn: body
    @acts Hale: bdoy
    @scene +1h
    @present Hale
    @acts Dunn: body
    """
  with_book(inquest_cast, [one], () => {
    expect_refusal(
      "check cast.md ch1.md",
      """
        ch1.md:2: error: no @character declares "Hael"
        ch1.md:6: error: no @fact or @clue declares "bdoy"
        ch1.md:9: error: Dunn isn't present
        """,
    )
  })
}

test "a tag after a word processor's line break is followed" with scenarios {
  chapter = "@scene 1931-10-03 21:00\u{2028}@present Ann\nShe blushed.\u{2028}@acts Ann: will"
  with_book(cast, [chapter], () => {
    expect_output("check cast.md ch1.md", 1, """
      ch1.md:2: premature knowledge: Ann acts on "will" at 1931-10-03 21:00 without knowing it
        Ann never learns "will"
      1 problem in 1 scene.
      """)
  })
}

test "a tag inside a line isn't lost" with scenarios {
  advice = "is inside a line. Give the tag its own line, or write \\@ if it's prose"
  with_book(cast, ["# One\n@scene 1931-10-04 09:00 Hall @present Bob @acts Bob: will\n"], () => {
    expect_refusal("check cast.md ch1.md", "ch1.md:2: error: @present {advice}")
    write_file(
      "ch1.md",
      "@scene 1931-10-04 09:00 Hall\n@present Bob\nThe letter ran:\n<!-- @Witness will -->\n",
    )
    expect_refusal("knows Bob cast.md ch1.md", "ch1.md:4: error: @Witness {advice}")
  })
}

test "a tag in bold, italics or backticks isn't lost" with scenarios {
  tag = each("**@acts**", "*@acts*", "_@acts_", "`@acts`", "> @acts:")
  with_book(inquest_cast, ["@scene 1934-03-03 09:00\n@present Dunn\n{tag} Dunn: body\n"], () => {
    expect_refusal(
      "check cast.md ch1.md",
      "ch1.md:3: error: @acts is inside a line. Give the tag its own line, or write \\@ if it's prose",
    )
  })
}

test "an address or an escaped tag is prose, and a tag on its own line counts in a comment"
    with scenarios {
  chapter = """
    @scene 1931-10-04 09:00 Hall
    @present Bob
    Write to bob@witness now, or to @witnesses anonymous.
    > \\@witness will
    **
    ~ ~ ~
    <!--
    @acts Bob: will
    -->
    """
  with_book(cast, [chapter], () => {
    expect_output("check cast.md ch1.md", 1, """
      ch1.md:8: premature knowledge: Bob acts on "will" at 1931-10-04 09:00 without knowing it
        Bob never learns "will"
      1 problem in 1 scene.
      """)
  })
}

test "a chapter in UTF-16 with no byte-order mark isn't taken for prose" with scenarios {
  with_book(cast, [], () => {
    var wide = List<u8>()
    for byte in "# One\n{fair_chapter}".bytes { wide.put_le16(byte) }
    write_file("ch1.md", wide)
    expect run_command("check cast.md ch1.md").exit_code == 2
  })
}

test "a scene at 11:00 PM isn't put in the morning" with scenarios {
  chapter = """
    @scene 1931-10-03 11:00 PM The murder
    @present Ann
    @witness killer
    @scene 1931-10-03 14:00 Lunch
    @present Ann
    @acts Ann: killer
    """
  with_book(cast, [chapter], () => {
    expect_refusal(
      "check cast.md ch1.md",
      "ch1.md:1: error: use the 24-hour clock, as in 21:00 for 9 pm. If that's the title, reword it",
    )
  })
}

test "a chapter with an underlined title can't borrow the scene before it" with scenarios {
  with_ann = "One\n===\n@scene 1931-10-03 09:00\n@present Ann\n\n"
  with_bob = "Two\n===\n@scene 1931-10-03 21:00\n@present Bob\n\n"
  untimed = "Three\n=====\n@witness will\n\n"
  with_book(cast, [each(with_ann + with_bob, with_bob + with_ann) + untimed], () => {
    expect_refusal(
      "knows Ann cast.md ch1.md",
      "ch1.md:13: error: this tag needs a @scene above it. A heading or a file's end closes a scene, as does * * *",
    )
  })
}

test "a scene doesn't run on past * * *" with scenarios {
  chapter = """
    @scene 1931-10-04 09:00 Hall
    @present Ann, Bob
    They had breakfast.

    * * *

    @present Bob
    @witness will

    @scene 1931-10-04 12:00 Garden
    @present Ann
    @acts Ann: will
    """
  with_book(cast, [chapter], () => {
    result = run_command("check cast.md ch1.md")
    expect result.exit_code == 2 and result.stdout == ""
    expect result.stderr.starts_with("ch1.md:7: error: this tag needs a @scene above it.")
  })
}

test "a file that's named twice isn't read twice" with scenarios {
  with_book(cast, ["@scene 1931-10-04 09:00 Hall\n@present Bob\n@acts Bob: will\n"], () => {
    expect_refusal("check cast.md ch1.md ch1.md", "whoknew: \"ch1.md\" is named twice")
  })
}

test "every command refuses just the lists that spell a file's name twice" with scenarios {
  command = each("check", "knows Ann", "trace will", "reader")
  files = List.filled_by(3, _ => each("ch1.md", "./ch1.md", "Ch1.md"))
  with_book(cast, [""], () => {
    write_file("Ch1.md", "")
    arguments = "{command} {files[0]} cast.md {files[1]} {files[2]}"
    match files.first_where(file => files.count(other => other == file) > 1) {
      some(file) => expect_refusal(arguments, "whoknew: \"{file}\" is named twice")
      none => expect run_command(arguments).exit_code == 0
    }
  })
}

test "the command line is checked" with scenarios {
  with_book(cast, [], () => {
    expect run_command("check").exit_code == 2
    expect run_command("--help").stdout.contains("usage")
  })
}

test "a reader that goes away ends the tool with 141" with scenarios {
  with_book(cast, [fair_chapter], () => {
    process = start_command("check cast.md ch1.md")
    process.close_output()
    expect process.wait_for_exit(1m) == 141
  })
}

const example_cast: Str = embed "../example/cast.md"
const example_one: Str = embed "../example/ch1.md"
const example_two: Str = embed "../example/ch2.md"

test "the README's example" with scenarios {
  with_book(example_cast, [example_one, example_two], () => {
    expect_output("check cast.md ch1.md ch2.md", 1, """
      ch1.md:10: unused clue: "torn ticket" is planted here, and nothing is ever deduced from it
      ch1.md:13: premature knowledge: Mrs Pike says "in the boathouse" at 1931-10-04 09:00 without knowing it
        Mrs Pike never learns "in the boathouse"
      ch2.md:16: unfair revelation: "ash did it" relies on "new will", which the reader hasn't seen
        the reader is never shown "new will"
      3 problems in 4 scenes.
      """)
  })
}

test "Vrea for Vera in the README's example is one error" with scenarios {
  mistyped = example_one.replace("@present Vera", "@present Vrea")
  with_book(example_cast, [mistyped, example_two], () => {
    expect_refusal(
      "check cast.md ch1.md ch2.md",
      "ch1.md:4: error: no @character declares \"Vrea\"",
    )
  })
}

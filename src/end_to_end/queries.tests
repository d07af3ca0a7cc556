// What `knows`, `trace` and `reader` print.
import server/scenarios { run_command }
import ../main { expect_output, expect_refusal, with_book }
import ./books { alibi_broken, alibi_cast, alibi_told, cast, fair_chapter }

const flashback = """
  @scene 1931-10-01 09:00
  @present Ann, Bob
  @hidden witness Bob: will
  @lies Bob: will
  @acts Ann: will
  """

test "knows lists a character's facts up to a time, and the lies that still stand" with scenarios {
  with_book(cast, [fair_chapter, flashback], () => {
    expect_output("knows ann cast.md ch1.md ch2.md --at '1931-10-03 20:59'", 0, """
      As of 1931-10-03 20:59, Ann knows 0 facts.
      Ann has been lied to about these, and doesn't know the truth:
        1931-10-01 09:00  ch2.md:4  lied about by Bob  will
      """)
    expect_output("knows ann cast.md ch1.md ch2.md --at '1931-10-03 21:00'", 0, """
      As of 1931-10-03 21:00, Ann knows 3 facts.
        1931-10-03 21:00  ch1.md:5  told by Bob     boots: The boots were wet
        1931-10-03 21:00  ch1.md:5  told by Bob     will
        1931-10-03 21:00  ch1.md:6  deduced by Ann  killer: Bob did it
      """)
    expect_output("knows Bob cast.md ch1.md ch2.md", 0, """
      By the end, Bob knows 2 facts.
        1931-10-01 09:00  ch2.md:3  witnessed by Bob  will
        1931-10-03 21:00  ch1.md:3  witnessed by Bob  boots: The boots were wet
      """)
    expect_refusal("knows Cy cast.md ch1.md", "whoknew: no @character declares \"Cy\"")
    expect run_command("knows Ann cast.md ch1.md --at teatime").exit_code == 2
  })
}

test "knows leaves out a lie that was told to someone else" with scenarios {
  chapter = """
    @character Cy
    @scene 1931-10-03 21:00
    @present Ann, Bob, Cy
    @witness Bob: will
    @lies Bob to Cy: will
    """
  with_book(cast, [chapter], () => {
    expect_output("knows Ann cast.md ch1.md", 0, "By the end, Ann knows 0 facts.")
    expect_output("knows Cy cast.md ch1.md", 0, """
      By the end, Cy knows 0 facts.
      Cy has been lied to about these, and doesn't know the truth:
        1931-10-03 21:00  ch1.md:5  lied about by Bob  will
      """)
  })
}

test "knows lists the falsehoods that are still believed, between the facts and the lies"
    with scenarios {
  two = """
    @scene 1934-03-03 12:00 The station
    @present Dunn, Julian
    @lies Julian: at the house, on the train
    @witness no trains
    @scene 1934-03-05 20:00 The confession
    @present Dunn, Julian
    @says Julian: at the house
    """
  with_book(alibi_cast, [alibi_told, two], () => {
    expect_output("knows Dunn cast.md ch1.md ch2.md --at '1934-03-03 12:00'", 0, """
      As of 1934-03-03 12:00, Dunn knows 2 facts.
        1934-03-03 10:00  ch1.md:7  witnessed by Hale, Dunn, Maid  quarrel
        1934-03-03 12:00  ch2.md:4  witnessed by Dunn, Julian      no trains
      Dunn believes these, which are false:
        1934-03-03 10:00  ch1.md:8  deduced by Dunn  cora did it
      Dunn has been lied to about these, and doesn't know the truth:
        1934-03-03 12:00  ch2.md:3  lied about by Julian  at the house: Julian was at the house at ten
      """)
  })
}

test "trace follows a fact in story order, and reader lists facts in page order" with scenarios {
  with_book(cast, [fair_chapter, flashback], () => {
    expect_output("trace will cast.md ch1.md ch2.md", 0, """
      will
        1931-10-01 09:00  ch2.md:3  witnessed by Bob (new to Bob; hidden from the reader)
        1931-10-01 09:00  ch2.md:4  lied about by Bob to Ann
        1931-10-01 09:00  ch2.md:5  acted on by Ann (premature)
        1931-10-03 21:00  ch1.md:3  witnessed by Bob
        1931-10-03 21:00  ch1.md:5  told by Bob to Ann (new to Ann)
      The reader is first shown it at ch1.md:3.
      """)
    expect_output(
      "trace killer cast.md ch2.md",
      0,
      "killer: Bob did it\nThe reader is never shown it.",
    )
    expect_output("reader cast.md ch2.md ch1.md", 0, """
      The reader is shown 3 facts.
        1931-10-03 21:00  ch1.md:3  witnessed by Bob  boots: The boots were wet
        1931-10-03 21:00  ch1.md:3  witnessed by Bob  will
        1931-10-03 21:00  ch1.md:6  deduced by Ann    killer: Bob did it
      """)
    expect_refusal("trace knife cast.md ch1.md", "whoknew: no @fact or @clue declares \"knife\"")
  })
}

test "trace puts simultaneous scenes in the order of their files' names" with scenarios {
  declarations = "@character Hale\n@character Dunn\n@character Maid\n@fact body: In the study\n"
  one = "@offstage 1934-03-03 09:00\n@present Maid\n@witness body\n"
  two = """
    @scene 1934-03-03 10:00
    @present Hale, Dunn, Maid
    @lies Maid to Hale: body
    @acts Hale: body
    @scene 1934-03-03 09:00
    @present Maid
    @hidden witness body
    """
  with_book(declarations, [one, two], () => {
    expect_output("trace body cast.md ch2.md ch1.md", 0, """
      body: In the study
        1934-03-03 09:00  ch1.md:3  witnessed by Maid (new to Maid; hidden from the reader)
        1934-03-03 09:00  ch2.md:7  witnessed by Maid (new to Maid; hidden from the reader)
        1934-03-03 10:00  ch2.md:3  lied about by Maid to Hale
        1934-03-03 10:00  ch2.md:4  acted on by Hale (premature)
      The reader is never shown it.
      """)
  })
}

test "trace follows a falsehood, and says how long each believer keeps it" with scenarios {
  two = """
    @scene 1934-03-03 12:00 The station
    @present Dunn
    @witness no trains
    @scene 1934-03-03 14:00 The inn
    @present Dunn, Hale
    @acts Dunn: on the train
    @present Julian
    @hidden says Hale to Julian: on the train
    @says Dunn to Hale: no trains
    """
  with_book(alibi_cast, [alibi_told, two], () => {
    expect_output("trace 'On The Train' cast.md ch2.md ch1.md", 0, """
      on the train: Julian caught the 9.15
        1934-03-03 08:00  ch1.md:3  lied about by Julian to Maid (new to Maid)
        1934-03-03 10:00  ch1.md:6  told by Maid to Hale, Dunn (new to Hale, Dunn)
        1934-03-03 14:00  ch2.md:6  acted on by Dunn (stale)
        1934-03-03 14:00  ch2.md:8  told by Hale to Julian (hidden from the reader)
      The reader is first shown it at ch1.md:3.
      Maid still believes it at the end.
      Hale believes it until ch2.md:9, at 1934-03-03 14:00.
      Dunn believes it until ch2.md:3, at 1934-03-03 12:00.
      """)
  })
}

test "reader lists falsehoods after the facts" with scenarios {
  with_book(alibi_cast, [alibi_told, alibi_broken], () => {
    expect_output("reader cast.md ch1.md ch2.md", 0, """
      The reader is shown 2 facts.
        1934-03-03 10:00  ch1.md:7  witnessed by Hale, Dunn, Maid  quarrel
        1934-03-03 12:00  ch2.md:3  witnessed by Dunn              no trains
      The reader is shown these, which are false:
        1934-03-03 08:00  ch1.md:3  lied about by Julian  on the train: Julian caught the 9.15
        1934-03-03 10:00  ch1.md:8  deduced by Dunn       cora did it
      """)
  })
}

// Which lines of an accepted book are tags, and which are prose.
import server/scenarios
import ../main { expect_output, with_book }
import ./books { cast, inquest_cast }

test "a tag after a word processor's line break is followed" with scenarios {
  chapter = "@scene 1931-10-03 21:00\u{2028}@present Ann\nShe blushed.\u{2028}@acts Ann: will"
  with_book(cast, [chapter], () => {
    expect_output("check cast.md ch1.md", 1, """
      ch1.md:2: premature knowledge: Ann acts on "will" at 1931-10-03 21:00 without knowing it
        Ann never learns "will"
      1 problem in 1 scene.
      """)
  })
}

test "every kind of line break starts a line, and only LF and CR are counted" with scenarios {
  declarations = "@character Hale\n@character Dunn\n@character Maid\n@fact body\n@fact will\n"
  chapter = "\u{feff}@scene 1934-03-03 09:00\r\n@present Hale\rRain.\u{2028}@witness body\u{c}@narrates will\n"
  with_book(declarations, [chapter], () => {
    expect_output("reader cast.md ch1.md", 0, """
      The reader is shown 2 facts.
        1934-03-03 09:00  ch1.md:3  witnessed by Hale  body
        1934-03-03 09:00  ch1.md:3  narrated           will
      """)
  })
}

test "an address or an escaped tag is prose, and a tag on its own line counts in a comment"
    with scenarios {
  chapter = """
    @scene 1931-10-04 09:00 Hall
    @present Bob
    Write to bob@witness now, or to @witnesses anonymous.
    > \\@witness will
    **
    ~ ~ ~
    <!--
    @acts Bob: will
    -->
    """
  with_book(cast, [chapter], () => {
    expect_output("check cast.md ch1.md", 1, """
      ch1.md:8: premature knowledge: Bob acts on "will" at 1931-10-04 09:00 without knowing it
        Bob never learns "will"
      1 problem in 1 scene.
      """)
  })
}

test "a chapter line doesn't end a scene, and lookalikes stay prose" with scenarios {
  one = """
    **Chapter 1**
    @scene 1934-03-03 09:00 30 Acacia Road
    @present Hale
    "Chapter and verse," said Hale.
    @witness body
    **Chapter 2**
    @scene 1934-03-03 10:00
    @present Dunn
    Chapters of accidents followed.
    The chapter house was cold. Write to dunn@acts.example, \\@acts, or @sayso.
    @acts Dunn: body
    @scene +1h30m Flat 221b
    @present Hale, Dunn
    @says Hale: body
    """
  with_book(inquest_cast, [one], () => {
    expect_output("check cast.md ch1.md", 1, """
      ch1.md:11: premature knowledge: Dunn acts on "body" at 1934-03-03 10:00 without knowing it
        Dunn doesn't learn "body" until ch1.md:14, at 1934-03-03 11:30
      1 problem in 3 scenes.
      """)
  })
}

// Which spellings are the same name, in tags and on the command line.
import server/scenarios
import ../main { expect_output, expect_refusal, with_book }
import ./books { cast }

test "a name can be pasted from the manuscript with its no-break space" with scenarios {
  with_book(cast, ["@character Mme\u{a0}Roux"], () => {
    expect_output("knows 'Mme\u{a0}Roux' ch1.md", 0, "By the end, Mme Roux knows 0 facts.")
  })
}

const typeset_cast = """
  @character O’Brien
  @character İpek
  @character Işık
  @fact Ash's boots
  @fact boathouse
  """

test "a name is found whichever editor typed it, and printed as it's declared" with scenarios {
  one = """
    @scene 1934-03-03 09:00
    @present O'Brien, ipek, IŞIK
    @witness ipek: Ash’s boots
    @says IPEK to O'Brien: ash‘s boots
    @witness O'Bri\u{200b}en, IŞIK: boat\u{ad}house
    """
  with_book(typeset_cast, [one], () => {
    expect_output("knows \"o'brien\" cast.md ch1.md", 0, """
      By the end, O’Brien knows 2 facts.
        1934-03-03 09:00  ch1.md:4  told by İpek                Ash's boots
        1934-03-03 09:00  ch1.md:5  witnessed by O’Brien, Işık  boathouse
      """)
    expect_output(
      "trace 'ASH’S BO\u{ad}OTS' cast.md",
      0,
      "Ash's boots\nThe reader is never shown it.",
    )
  })
}

test "a name with another apostrophe is a repeat, and one with another accent isn't"
    with scenarios {
  one = "@character Zoe\n@character Zoë\n@character O'Brien\n@scene 1934-03-03 09:00\n"
  with_book(typeset_cast, [one], () => {
    expect_refusal(
      "check cast.md ch1.md",
      "ch1.md:3: error: \"O'Brien\" is already declared, at cast.md:1",
    )
  })
}

// Books that get no verdict.
import server/scenarios { run_command, write_file }
import ../main { expect_refusal, with_book }
import ./books { alibi_cast, cast, fair_chapter, inquest_cast, trains_cast }

// Files that can't be read

test "a manuscript that can't be read gets no verdict" with scenarios {
  with_book(cast, ["@scene 1931-10-03 21:00\n@acts Bob: will\n@present A\u{1b}n"], () => {
    expect_refusal(
      "check cast.md ch1.md",
      """
        ch1.md:2: error: Bob isn't present
        ch1.md:3: error: no @character declares "A\u{fffd}n"
        """,
    )
    expect_refusal("check cast.md ch2.md", "whoknew: \"ch2.md\": no such file or folder")
    write_file("ch2.md", [0xff, 0xfe])
    expect_refusal("check cast.md ch2.md", "whoknew: \"ch2.md\": it isn't UTF-8 text")
  })
}

test "a chapter in UTF-16 with no byte-order mark isn't taken for prose" with scenarios {
  with_book(cast, [], () => {
    var wide = List<u8>()
    for byte in "# One\n{fair_chapter}".bytes { wide.put_le16(byte) }
    write_file("ch1.md", wide)
    expect run_command("check cast.md ch1.md").exit_code == 2
  })
}

// Tags inside a line

test "a tag inside a line isn't lost" with scenarios {
  advice = "is inside a line. Give the tag its own line, or write \\@ if it's prose"
  with_book(cast, ["# One\n@scene 1931-10-04 09:00 Hall @present Bob @acts Bob: will\n"], () => {
    expect_refusal("check cast.md ch1.md", "ch1.md:2: error: @present {advice}")
    write_file(
      "ch1.md",
      "@scene 1931-10-04 09:00 Hall\n@present Bob\nThe letter ran:\n<!-- @Witness will -->\n",
    )
    expect_refusal("knows Bob cast.md ch1.md", "ch1.md:4: error: @Witness {advice}")
  })
}

test "a tag in bold, italics or backticks isn't lost" with scenarios {
  tag = each("**@acts**", "*@acts*", "_@acts_", "`@acts`", "> @acts:")
  with_book(inquest_cast, ["@scene 1934-03-03 09:00\n@present Dunn\n{tag} Dunn: body\n"], () => {
    expect_refusal(
      "check cast.md ch1.md",
      "ch1.md:3: error: @acts is inside a line. Give the tag its own line, or write \\@ if it's prose",
    )
  })
}

// Times and gaps

const use_24_hours = "use the 24-hour clock, as in 21:00 for 9 pm. If that's the title, reword it"

test "a scene at 11:00 PM isn't put in the morning" with scenarios {
  chapter = """
    @scene 1931-10-03 11:00 PM The murder
    @present Ann
    @witness killer
    @scene 1931-10-03 14:00 Lunch
    @present Ann
    @acts Ann: killer
    """
  with_book(cast, [chapter], () => {
    expect_refusal("check cast.md ch1.md", "ch1.md:1: error: {use_24_hours}")
  })
}

test "a pm is only refused where it would change the hour" with scenarios {
  one = "@scene 1934-03-03 21:00 pm\n@scene 1934-03-03 11:00 PM The murder\n"
  with_book(inquest_cast, [one], () => {
    expect_refusal("check cast.md ch1.md", "ch1.md:2: error: {use_24_hours}")
  })
}

test "a malformed gap is refused at its line" with scenarios {
  one =
    "@scene 1934-03-03 09:00\n@present Hale\n@witness body\n@scene +1h\n@scene +30m1h The hall\n"
  with_book(inquest_cast, [one], () => {
    expect_refusal(
      "check cast.md ch1.md",
      "ch1.md:5: error: expected a gap such as +10m or +1d2h30m, with d, h and m in that order and no spaces",
    )
  })
}

const digit_in_title = "a gap's title can't have a digit before its first letter. Write the gap with no spaces, as in +1h30m, or give a full time. If that's the title, reword it"

test "+1h 30m isn't taken for an hour and a title" with scenarios {
  one = """
    @scene 1934-03-03 09:00
    @present Hale
    @witness body
    @scene +1h 30 Acacia Road
    @scene +1h 30m The hall
    """
  with_book(inquest_cast, [one], () => {
    expect_refusal(
      "check cast.md ch1.md",
      "ch1.md:4: error: {digit_in_title}\nch1.md:5: error: {digit_in_title}",
    )
  })
}

test "+1d 09:00 isn't taken for a day and a title" with scenarios {
  one = """
    @scene 1934-03-03 21:00
    @present Hale
    @witness body
    @scene +1d 09:00 Breakfast
    @present Hale
    @acts Hale: body
    """
  with_book(inquest_cast, [one], () => {
    expect_refusal("check cast.md ch1.md", "ch1.md:4: error: {digit_in_title}")
  })
}

test "half an hour that's lost in a title can't hide a premature act" with scenarios {
  one = """
    @scene 1934-03-03 09:00
    @scene +1h {each("30m—the hall", "30min", "+30m")}
    @present Hale
    @witness body
    @scene 1934-03-03 10:15
    @present Hale
    @acts Hale: body
    """
  with_book(inquest_cast, [one], () => {
    expect_refusal("check cast.md ch1.md", "ch1.md:2: error: {digit_in_title}")
  })
}

test "a gap can't pass the end of 9999" with scenarios {
  with_book(inquest_cast, ["@scene 9999-12-31 23:00\n@scene +59m\n@scene +1m\n"], () => {
    expect_refusal("reader cast.md ch1.md", "ch1.md:3: error: this gap would pass 9999-12-31 23:59")
  })
}

const no_scene_before = "this gap has no scene to count from. The first scene in a file or after a heading needs its full time"

test "a book can't open with a gap" with scenarios {
  with_book("", ["{inquest_cast}\n@scene +10m The hall\n@present Hale\n@witness body\n"], () => {
    expect_refusal("check ch1.md", "ch1.md:6: error: {no_scene_before}")
  })
}

test "moving a chapter that opens with a gap can't change what anyone knows" with scenarios {
  one = "@deduction new will: body\n@scene 1934-03-03 09:00\n"
  two = "@scene +10m\n@present Dunn\n@deduces Dunn: new will\n"
  three = "@scene 1934-03-03 18:00\n@present Dunn\n@witness body\n"
  with_book(inquest_cast, [one, two, three], () => {
    order = each("ch1.md ch2.md ch3.md", "ch1.md ch3.md ch2.md")
    expect_refusal("knows Dunn cast.md {order}", "ch2.md:1: error: {no_scene_before}")
  })
}

test "a gap can't count from above a plain CHAPTER TWO" with scenarios {
  one = """
    CHAPTER ONE
    @scene 1934-03-03 09:00
    @present Hale
    @witness body
    CHAPTER TWO
    @scene +1h
    @present Hale, Dunn
    @says Hale: body
    CHAPTER THREE
    @scene 1934-03-04 09:00
    @present Dunn
    @acts Dunn: body
    """
  with_book(inquest_cast, [one], () => {
    expect_refusal(
      "check cast.md ch1.md",
      "ch1.md:6: error: this gap can't count from above line 5, which begins with \"chapter\". A chapter's first scene needs its full time",
    )
  })
}

// Scenes, and who is in them

const outside_scene =
  "this tag needs a @scene above it. A heading or a file's end closes a scene, as does * * *"

test "an underlined title ends a scene" with scenarios {
  one = "@scene 1934-03-03 09:00\n@present Hale\n\nThe inquest\n===\n@witness body\n"
  with_book(inquest_cast, [one], () => {
    expect_refusal("check cast.md ch1.md", "ch1.md:6: error: {outside_scene}")
  })
}

test "a chapter with an underlined title can't borrow the scene before it" with scenarios {
  with_ann = "One\n===\n@scene 1931-10-03 09:00\n@present Ann\n\n"
  with_bob = "Two\n===\n@scene 1931-10-03 21:00\n@present Bob\n\n"
  untimed = "Three\n=====\n@witness will\n\n"
  with_book(cast, [each(with_ann + with_bob, with_bob + with_ann) + untimed], () => {
    expect_refusal("knows Ann cast.md ch1.md", "ch1.md:13: error: {outside_scene}")
  })
}

test "a scene doesn't run on past * * *" with scenarios {
  chapter = """
    @scene 1931-10-04 09:00 Hall
    @present Ann, Bob
    They had breakfast.

    * * *

    @present Bob
    @witness will

    @scene 1931-10-04 12:00 Garden
    @present Ann
    @acts Ann: will
    """
  with_book(cast, [chapter], () => {
    result = run_command("check cast.md ch1.md")
    expect result.exit_code == 2 and result.stdout == ""
    expect result.stderr.starts_with("ch1.md:7: error: this tag needs a @scene above it.")
  })
}

test "one mistyped name in @present brings no false errors, and hides no others" with scenarios {
  one = """
    @scene 1934-03-03 09:00
    @present Hael, Dunn
    @witness body
    @acts Dunn: body
    @says Hale to Dunn: body
    @acts Hale: bdoy
    @scene +1h
    @present Hale
    @acts Dunn: body
    """
  with_book(inquest_cast, [one], () => {
    expect_refusal(
      "check cast.md ch1.md",
      """
        ch1.md:2: error: no @character declares "Hael"
        ch1.md:6: error: no @fact or @clue declares "bdoy"
        ch1.md:9: error: Dunn isn't present
        """,
    )
  })
}

// Falsehoods

test "a fact can't be deduced from a falsehood" with scenarios {
  one = "# One\n@fact julian is innocent\n@deduction julian is innocent: quarrel, on the train\n"
  with_book(alibi_cast, [one], () => {
    expect_refusal(
      "check cast.md ch1.md",
      "ch1.md:3: error: \"on the train\" is a falsehood, so no fact can be deduced from it",
    )
  })
}

test "a falsehood that nothing refutes is refused" with scenarios {
  with_book(alibi_cast, ["# One\n@falsehood suicide: She took her own life\n"], () => {
    expect_refusal("check cast.md ch1.md", "ch1.md:2: error: no @refutes disproves \"suicide\"")
  })
}

test "an absence is reported by itself, before a narrated falsehood or an undeclared deduction"
    with scenarios {
  one = """
    @scene 1934-03-03 09:00
    @narrates alibi
    @present Hale
    @deduces Hale: no trains
    @acts Dunn: no trains
    """
  with_book(trains_cast, [one], () => {
    expect_refusal("check cast.md ch1.md", "ch1.md:5: error: Dunn isn't present")
  })
}

// The reports on books whose scenes are timed by gaps.
import server/scenarios { run_command }
import ../main { expect_output, with_book }
import ./books { inquest_cast }

test "check prints the full time of a scene that's timed by a gap" with scenarios {
  one = """
    # One
    @scene 1934-03-03 09:00 The study
    @present Hale, Maid
    @witness body
    Hale shut the door behind him.

    * * *

    @scene +10m The hall
    @present Hale, Dunn
    @says Hale: body
    @acts Dunn: new will
    @scene +90m
    @present Dunn
    @witness new will
    """
  with_book(inquest_cast, [one], () => {
    expect_output("check cast.md ch1.md", 1, """
      ch1.md:12: premature knowledge: Dunn acts on "new will" at 1934-03-03 09:10 without knowing it
        Dunn doesn't learn "new will" until ch1.md:15, at 1934-03-03 10:40
      1 problem in 3 scenes.
      """)
  })
}

test "trace follows gaps into a new year and over a leap day" with scenarios {
  one = """
    @scene 1931-12-31 23:50
    @present Maid
    @witness body
    @offstage +15m
    @present Maid, Dunn
    @says Maid: body
    @scene +58d23h55m PM results
    @present Dunn, Hale
    @says Dunn: body
    @scene +1d2h
    @present Hale
    @acts Hale: body
    """
  with_book(inquest_cast, [one], () => {
    expect_output("trace body cast.md ch1.md", 0, """
      body
        1931-12-31 23:50  ch1.md:3   witnessed by Maid (new to Maid)
        1932-01-01 00:05  ch1.md:6   told by Maid to Dunn (new to Dunn; hidden from the reader)
        1932-02-29 00:00  ch1.md:9   told by Dunn to Hale (new to Hale)
        1932-03-01 02:00  ch1.md:12  acted on by Hale
      The reader is first shown it at ch1.md:3.
      """)
  })
}

test "+0m is simultaneous, and a gap after a flashback stays in the past" with scenarios {
  one = """
    # One
    @scene 1934-03-03 09:00
    @present Hale
    @witness body
    @scene +0m Meanwhile
    @present Hale, Dunn
    @says Hale: body
    """
  two = """
    # Two
    @scene 1934-03-04 09:00
    @present Maid
    @scene 1934-03-01 20:00 A flashback
    @present Maid
    @witness new will
    @scene +1h
    @present Maid, Dunn
    @says Maid: new will
    @acts Dunn: body
    """
  with_book(inquest_cast, [one, two], () => {
    expect_output("check cast.md ch1.md ch2.md", 1, """
      ch1.md:7: premature knowledge: Hale says "body" at 1934-03-03 09:00 without knowing it
        Hale doesn't learn "body" until ch1.md:4, at 1934-03-03 09:00
      ch2.md:10: premature knowledge: Dunn acts on "body" at 1934-03-01 21:00 without knowing it
        Dunn doesn't learn "body" until ch1.md:7, at 1934-03-03 09:00
      2 problems in 5 scenes.
      """)
  })
}

test "--at stops among scenes that are timed by gaps, but isn't a gap itself" with scenarios {
  one = """
    @falsehood on the train
    @fact no trains
    @refutes no trains: on the train
    @scene 1934-03-03 09:00
    @present Dunn
    @witness body
    @scene +2h30m
    @present Dunn, Maid
    @witness on the train
    @scene +1m
    @present Dunn
    @witness no trains
    """
  with_book(inquest_cast, [one], () => {
    expect_output("knows Dunn cast.md ch1.md --at '1934-03-03 11:30'", 0, """
      As of 1934-03-03 11:30, Dunn knows 1 fact.
        1934-03-03 09:00  ch1.md:6  witnessed by Dunn  body
      Dunn believes these, which are false:
        1934-03-03 11:30  ch1.md:9  witnessed by Dunn, Maid  on the train
      """)
    expect run_command("knows Dunn cast.md ch1.md --at +10m").exit_code == 2
  })
}

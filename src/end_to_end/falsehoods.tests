// What `check` reports about falsehoods.
import server/scenarios
import ../main { expect_output, with_book }
import ./books { alibi_broken, alibi_cast, alibi_told, trains_cast }

test "a lie needs a refuting fact, and the maid who repeats it only needs to have heard it"
    with scenarios {
  one = """
    @refutes at the house: on the train
    @offstage 1934-03-03 08:00
    @present Dunn, Maid
    @lies Dunn: on the train
    @says Maid: on the train
    @witness no trains
    """
  with_book(alibi_cast, [one], () => {
    expect_output("check cast.md ch1.md", 1, """
      ch1.md:4: premature knowledge: Dunn lies about "on the train" at 1934-03-03 08:00 without knowing it's false
        Dunn never learns "at the house"
        Dunn doesn't learn "no trains" until ch1.md:6, at 1934-03-03 08:00
      1 problem in 2 scenes.
      """)
  })
}

test "a stale belief's note gives the first refuting fact that's known in its scene"
    with scenarios {
  one = """
    @offstage 1934-03-03 12:00
    @present Dunn
    @witness at the house
    @offstage 1934-03-03 12:00
    @present Dunn, Hale
    @witness no trains
    @acts Dunn: on the train
    @witness Hale: at the house
    @says Hale: on the train
    """
  with_book(alibi_cast, [one], () => {
    expect_output("check cast.md ch1.md", 1, """
      ch1.md:7: stale belief: Dunn relies on "on the train" at 1934-03-03 12:00, knowing it's false
        Dunn learns "no trains" at ch1.md:6, at 1934-03-03 12:00
      ch1.md:9: stale belief: Hale relies on "on the train" at 1934-03-03 12:00, knowing it's false
        Hale learns "no trains" at ch1.md:6, at 1934-03-03 12:00
      2 problems in 3 scenes.
      """)
  })
}

test "an unexposed falsehood is reported at its first showing, after any other problem there"
    with scenarios {
  one = """
    @scene 1934-03-03 08:00 The hall
    @present Maid, Dunn
    @acts Dunn: on the train
    @lies Maid: on the train
    @says Dunn: on the train
    @deduces Dunn: cora did it
    """
  two = """
    @offstage 1934-03-03 12:00 The station
    @present Maid
    @witness no trains
    @says Maid: on the train
    """
  with_book(alibi_cast, [one, two], () => {
    expect_output("check cast.md ch1.md ch2.md", 1, """
      ch1.md:3: premature knowledge: Dunn acts on "on the train" at 1934-03-03 08:00 without knowing it
        Dunn doesn't learn "on the train" until ch1.md:4, at 1934-03-03 08:00
      ch1.md:4: premature knowledge: Maid lies about "on the train" at 1934-03-03 08:00 without knowing it's false
        Maid never learns "at the house"
        Maid doesn't learn "no trains" until ch2.md:3, at 1934-03-03 12:00
      ch1.md:4: unexposed falsehood: the reader is shown "on the train" here, and never anything that refutes it
      ch1.md:6: premature knowledge: Dunn deduces "cora did it" at 1934-03-03 08:00 without knowing "quarrel"
        Dunn never learns "quarrel"
      ch1.md:6: unexposed falsehood: the reader is shown "cora did it" here, and never anything that refutes it
      ch2.md:4: stale belief: Maid relies on "on the train" at 1934-03-03 12:00, knowing it's false
        Maid learns "no trains" at ch2.md:3, at 1934-03-03 12:00
      6 problems in 3 scenes.
      """)
  })
}

test "the sergeant relies on an alibi that he has already broken" with scenarios {
  with_book(alibi_cast, [alibi_told, alibi_broken], () => {
    expect_output("check cast.md ch1.md ch2.md", 1, """
      ch1.md:8: unexposed falsehood: the reader is shown "cora did it" here, and never anything that refutes it
      ch2.md:6: stale belief: Dunn relies on "on the train" at 1934-03-03 14:00, knowing it's false
        Dunn learns "no trains" at ch2.md:3, at 1934-03-03 12:00
      ch2.md:8: stale belief: Dunn relies on "on the train" at 1934-03-03 14:00, knowing it's false
        Dunn learns "no trains" at ch2.md:3, at 1934-03-03 12:00
      3 problems in 5 scenes.
      """)
  })
}

test "a falsehood may be exposed on an earlier page, and believed in a simultaneous scene"
    with scenarios {
  one = """
    @scene 1934-03-05 20:00 Julian confesses
    @present Dunn, Julian
    @says Julian: at the house
    @scene 1934-03-03 10:00 The station
    @present Dunn
    @witness no trains
    """
  two = """
    @scene 1934-03-02 21:15 Flashback: a man in Julian's coat
    @present Dunn, Maid
    @witness on the train
    @hidden witness Dunn: quarrel
    @scene 1934-03-03 10:00 The telephone
    @present Dunn, Hale
    @deduces Dunn: cora did it
    @says Dunn: on the train, cora did it
    @acts Hale: on the train
    """
  with_book(alibi_cast, [one, two], () => {
    expect_output("check cast.md ch1.md ch2.md", 0, """
      No problems in 5 scenes.
      """)
  })
}

test "a lie's notes follow the @refutes tags, and a belief that's listed twice is stale twice"
    with scenarios {
  one = """
    @scene 1934-03-03 09:00
    @present Dunn, Maid
    @lies Maid: alibi
    @scene +1h
    @present Dunn, Maid
    @witness no trains
    @witness Dunn: at the house
    @acts Dunn: alibi, alibi
    """
  with_book(trains_cast, [one], () => {
    expect_output("check cast.md ch1.md", 1, """
      ch1.md:3: premature knowledge: Maid lies about "alibi" at 1934-03-03 09:00 without knowing it's false
        Maid never learns "at the house"
        Maid doesn't learn "no trains" until ch1.md:6, at 1934-03-03 10:00
      ch1.md:8: stale belief: Dunn relies on "alibi" at 1934-03-03 10:00, knowing it's false
        Dunn learns "no trains" at ch1.md:6, at 1934-03-03 10:00
      ch1.md:8: stale belief: Dunn relies on "alibi" at 1934-03-03 10:00, knowing it's false
        Dunn learns "no trains" at ch1.md:6, at 1934-03-03 10:00
      3 problems in 2 scenes.
      """)
  })
}

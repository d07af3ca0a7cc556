test "prose isn't a tag" {
  expect parse(each("", "She left.", "Write to ann@example.", "\\@ann: hello", "#1 suspect"))
    is none
}

expect parse("## Chapter 2") == :heading
expect parse("#\tChapter 2") == :heading
expect parse(" #\u{a0}") == :heading
expect parse("#") == :heading

test "declarations" {
  expect parse("@character Vera Lane") == :character("Vera Lane")
  expect parse("@fact will") == :fact("will", "", false)
  expect parse("@clue wet boots: Wet, at 9:15") == :fact("wet boots", "Wet, at 9:15", true)
  expect parse("@deduction killer: boots, motive") == :deduction("killer", ["boots", "motive"])
}

test "scenes" {
  nine = story_time.parse("1931-10-03 21:00") else panic("it's a valid time")
  expect parse("@scene 1931-10-03 21:00 The library: later") == :scene(nine, false)
  expect parse("@offstage 1931-10-03 21:00") == :scene(nine, true)
  expect parse("@present Ann, Bob") == :present(["Ann", "Bob"])
  expect parse("@leaves Bob") == :leaves(["Bob"])
}

test "events" {
  expect parse("@witness a, b") == :event(:witness(none), ["a", "b"], false)
  expect parse("@witness Ann: a") == :event(:witness(some(["Ann"])), ["a"], false)
  expect parse("@says Ann: key to safe") == :event(:says("Ann", none), ["key to safe"], false)
  expect parse("@lies Ann to Bob, Cy: a") == :event(:lies("Ann", some(["Bob", "Cy"])), ["a"], false)
  expect parse("@acts Ann: a") == :event(:acts("Ann"), ["a"], false)
  expect parse("@narrates a") == :event(:narrates, ["a"], false)
  expect parse("@hidden deduces Ann: a") == :event(:deduces("Ann"), ["a"], true)
}

test "spacing and a keyword's case don't matter" {
  expect parse("\u{a0} @Present\tVera \u{a0} Lane ,Bob ") == :present(["Vera Lane", "Bob"])
}

test "an unknown tag is refused" {
  expect parse("@witnes a") fails BadTag {
    message: "@witnes isn't a tag. If this line is prose, begin it with \\@",
  }

  expect parse("@") fails BadTag { .. }
}

test "a malformed tag is refused, with the form that it should have" {
  expect parse("@acts Ann") fails BadTag { message: "expected @acts NAME: FACT, ..." }
  line = each(
    "@character",
    "@character Ann, Bob",
    "@fact : a",
    "@deduction a",
    "@deduction a:",
    "@scene",
    "@scene 1931-10-03",
    "@scene 1931-10-03 21:00pm",
    "@present Ann,, Bob",
    "@witness",
    "@witness : a",
    "@says Ann to : a",
    "@says Ann, Bob: a",
    "@says Ann: a: b",
    "@hidden",
    "@hidden present Ann",
    "@hidden narrates a",
    "@hidden hidden acts Ann: a",
  )
  expect parse(line) fails BadTag { .. }
}

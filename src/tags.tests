test "declarations" {
  expect parse("@character Vera Lane") == :character("Vera Lane")
  expect parse("@fact will") == :fact("will", "", :fact)
  expect parse("@clue wet boots: Wet, at 9:15") == :fact("wet boots", "Wet, at 9:15", :clue)
  expect parse("@falsehood alibi: Out, at 9:15") == :fact("alibi", "Out, at 9:15", :falsehood)
  expect parse("@refutes boots: alibi, suicide") == :refutes("boots", ["alibi", "suicide"])
  expect parse("@deduction killer: boots, motive") == :deduction("killer", ["boots", "motive"])
}

test "scenes" {
  nine = story_time.parse("1931-10-03 21:00") else panic("it's a valid time")
  expect parse("@scene 1931-10-03 21:00 The library: later") == :scene(nine, false)
  expect parse("@offstage 1931-10-03 21:00") == :scene(nine, true)
  expect parse("@present Ann, Bob") == :present(["Ann", "Bob"])
  expect parse("@leaves Bob") == :leaves(["Bob"])
}

test "a scene may be timed by a gap, and then its title may begin with am or pm" {
  keyword = each("scene", "offstage")
  title = each("", " The hall: later", " PM results", " am", " p.m.")
  expect parse("@{keyword} +1d2h30m{title}") == :scene_after(Gap(1590), keyword == "offstage")
}

test "a gap's title can't begin with what would be more of the gap" {
  word = each("30m", "0m", "2h", "1d", "{"9".repeat(30)}m", "2h30m", "30m,", "30m:", "30m.")
  expect parse(
    "@{each("scene", "offstage")} +1d{each(" ", "\t\u{a0}")}{word}{each("", " Hall")}"
  ) fails BadTag { .. }
}

test "a title that begins with a number is refused after a gap, and not after a full time" {
  title = each("30 Acacia Road", "30M", "3D", "30min", "221b", "£5m ransom", "30m later")
  expect parse("@scene +1h {title}") fails BadTag { .. }
  expect parse("@scene 1931-10-03 21:00 {title}") is some(:scene(_, false))
}

test "words in a title never change a gap" {
  title = each("m", "After 30m", "Flat 221b", "and a half", "at night", "at 09:00")
  expect parse("@scene +1h {title}") == :scene_after(Gap(60), false)
}

test "no number that follows a gap is dropped, however it's written" (number: u16) {
  lead = each("", "+", "+ ", "- ", "(", "—", "& ", "**", "\u{200b}", "½ ")
  unit = each("", "m", "H", "min", " minutes", ":00", ".5h", "m—the hall", "m...later")
  expect is_refused("@scene +1d {lead}{number}{unit}")
}

test "a gap is refused just when its title has a digit before any letter" {
  pieces = List.filled_by(4, _ => each("0", "9", "m", "Ж", "書", " ", "+", "٣"))
  first = pieces.first_where(piece => piece is not " " | "+" | "٣")
  line = "@{each("scene", "offstage")} +1h {pieces.join("")}"
  expect (line, is_refused(line)) == (line, first is some("0" | "9"))
}

test "a gap that counts backward is refused as a gap, and a bad date as a date" {
  expect parse("@scene -10m The hall") fails BadTag {
    message: "expected a gap such as +10m or +1d2h30m, with d, h and m in that order and no spaces",
  }

  expect parse("@scene -0044-03-15 12:00") fails BadTag {
    message: "expected @scene YYYY-MM-DD HH:MM [TITLE]",
  }
}

test "a malformed gap is refused" {
  gap = each("+10", "+m", "+30m1h", "-10m", "10m", "+", "+ 10m", "+10M", "+10m:")
  expect parse("@{each("scene", "offstage")} {gap}{each("", " The hall")}") fails BadTag { .. }
}

test "a time on the 12-hour clock is read as it's meant, or else refused" {
  hour = each(0..24)
  mark = each("Xm", "XM", "x.m.", "X.M.", "x.m", "x. m.", "(xm)", "XM,", "xm:")
    .replace("x", if hour < 12 { "a" } else { "p" })
    .replace("X", if hour < 12 { "A" } else { "P" })
  on_dial = (hour + 11) % 12 + 1
  keyword = each("scene", "offstage")
  line = "@{keyword} 1931-10-03 {on_dial.zero_pad(2)}:30 {mark}{each("", " The library")}"
  meant = story_time.parse("1931-10-03 {hour.zero_pad(2)}:30") else panic("it's a valid time")
  if on_dial == hour {
    expect parse(line) == :scene(meant, keyword == "offstage")
  } else {
    expect parse(line) fails BadTag { .. }
  }
}

test "a title that only looks like am or pm is accepted" {
  rest = each(
    "21:00 pm",
    "21:00 Am I guilty?",
    "12:00 Amelia's room",
    "12:00 A murder",
    "09:00 PM's office",
    "09:00 PM’s office",
    "09:00 Before the PM",
  )
  expect parse("@scene 1931-10-03 {rest}") is some(:scene(_, false))
}

test "events" {
  expect parse("@witness a, b") == :event(:witness(none), ["a", "b"], false)
  expect parse("@witness Ann: a") == :event(:witness(some(["Ann"])), ["a"], false)
  expect parse("@says Ann: key to safe") == :event(:says("Ann", none), ["key to safe"], false)
  expect parse("@lies Ann to Bob, Cy: a") == :event(:lies("Ann", some(["Bob", "Cy"])), ["a"], false)
  expect parse("@acts Ann: a") == :event(:acts("Ann"), ["a"], false)
  expect parse("@narrates a") == :event(:narrates, ["a"], false)
  expect parse("@hidden deduces Ann: a") == :event(:deduces("Ann"), ["a"], true)
}

test "spacing and a keyword's case don't matter" {
  expect parse("\u{a0} @Present\tVera \u{a0} Lane ,Bob ") == :present(["Vera Lane", "Bob"])
}

test "every tag's word is refused inside every kind of line, unless it's switched off" {
  word = each(Keyword.all).name
  spelled: Text = each(word, word.upper_ascii(), word[..1].upper_ascii() + word[1..])
  before = each(
    "> ",
    "-",
    "<!--",
    "# One ",
    "She left. ",
    "a@b @",
    "\\@says ",
    "@clue will: ",
    "\u{feff}@offstage 1931-10-03 21:00\t",
  )
  after = each("", " ", "\tAnn: will", "\u{a0}will -->")
  expect parse("{before}@{spelled}{after}") fails BadTag { .. }
  _ = parse("{before}\\@{spelled}{after}")
}

pub fn is_refused(line: Str) -> Bool {
  _ = parse(line) catch _ { return true }
  false
}

test "a name with nothing that counts is as malformed as a blank one" {
  name = each("", "\u{ad}", "\u{200b} \u{feff}")
  expect is_refused(each("@character {name}", "@clue {name}: Wet", "@present Ann, {name}"))
}

test "an unknown tag is refused" {
  expect parse("@witnes a") fails BadTag {
    message: "@witnes isn't a tag. If this line is prose, begin it with \\@",
  }

  expect parse("@") fails BadTag { .. }
}

test "a malformed tag is refused, with the form that it should have" {
  expect parse("@acts Ann") fails BadTag { message: "expected @acts NAME: FACT, ..." }
  line = each(
    "@character",
    "@character Ann, Bob",
    "@fact : a",
    "@deduction a",
    "@deduction a:",
    "@falsehood",
    "@falsehood a, b",
    "@refutes a",
    "@refutes a:",
    "@refutes a, b: c",
    "@hidden refutes a: b",
    "@scene",
    "@scene 1931-10-03",
    "@scene 1931-10-03 21:00pm",
    "@present Ann,, Bob",
    "@witness",
    "@witness : a",
    "@says Ann to : a",
    "@says Ann, Bob: a",
    "@says Ann: a: b",
    "@hidden",
    "@hidden present Ann",
    "@hidden narrates a",
    "@hidden hidden acts Ann: a",
  )
  expect parse(line) fails BadTag { .. }
}

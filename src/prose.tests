import ./tags { is_refused, parse }

test "prose isn't a tag" {
  expect parse(each("", "She left.", "Write to ann@example.", "\\@ann: hello", "#1 suspect"))
    is none
}

expect parse("## Chapter 2") == :heading
expect parse("#\tChapter 2") == :heading
expect parse(" #\u{a0}") == :heading
expect parse("#") == :heading

test "only a letter, a digit or a backslash before it makes a tag prose" {
  for code in 0..=0x10ffff {
    c = Char.of(u32(code)) else continue
    label = unicode.category(c).label
    is_prose = label.starts_with("L") or label == "Nd" or c == '\\'
    expect (code, is_refused("Rain.{c}@acts Ann: will")) == (code, not is_prose)
  }
}

test "a letter is still a letter with its accent written after it" {
  expect parse("Write to rene\u{301}@witness now") is none
  expect parse("Write to सीता@witness now") is none
}

test "only a letter or a digit after its word makes a tag prose" {
  for code in 0..=0x10ffff {
    c = Char.of(u32(code)) else continue
    label = unicode.category(c).label
    is_prose = label.starts_with("L") or label == "Nd"
    expect (code, is_refused("Rain. @acts{c}Ann: will")) == (code, not is_prose)
  }

  expect parse(each("Meet @ scene two", "Ask @ann now", "Ask @act now", "Signed, @")) is none
}

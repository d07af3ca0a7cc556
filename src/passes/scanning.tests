import random
import ../manuscript { events, mistakes, opening }
import ../novels

test "a byte-order mark and CR LF are accepted" {
  expect events("\u{feff}@scene 1931-10-03 21:00\r\n@narrates boots\r\n").size == 1
}

test "a lone CR or an invisible character doesn't turn a tag into prose" {
  text = "Rain.\r@scene 1931-10-03 21:00\r\n\u{feff}@narrates boots\n\u{200b} @narrates killer"
  expect events(text).map(event => event.place.line) == [3, 4]
}

test "no character that leaves no mark on the page can hide a tag" {
  for code in 0..=0x10ffff {
    c = Char.of(u32(code)) else continue
    is_unseen = unicode.is_default_ignorable(c)
      or unicode.category(c) is :control | :space_separator | :line_separator | :paragraph_separator
    if is_unseen {
      expect (code, events("{opening}{c}@narrates boots").size) == (code, 1)
    }
  }
}

test "a book whose tag is joined onto the line above is refused at that line" (seed: u32) {
  var rng = random.new(seed)
  var lines = novels.random_lines(edit rng, each(false, true))
  lines.insert(0, "# One")
  at = novels.pick_line(edit rng, lines, line => line.starts_with("@")) else return
  tag = lines.remove(at)
  is_blank = unicode.split_where(lines[at - 1], is_soft_break).last() == ""
  lines[at - 1] += if is_blank { "> {tag}" } else { " {tag}" }
  expect mistakes([lines.join("\n")]).map(mistake => Text(mistake.cut(' ').0)) == ["ch1:{at}:"]
}

test "a book with marks around a tag's word is refused at that line" (seed: u32) {
  var rng = random.new(seed)
  var lines = novels.random_lines(edit rng, each(false, true))
  at = novels.pick_line(edit rng, lines, line => line.starts_with("@")) else return
  (open, close) = each(("**", "**"), ("_", "_"), ("`", "`"), ("<b>", "</b>"), ("> ", ":"))
  (word, rest) = lines[at].cut(' ')
  lines[at] = "{open}{word}{close} {rest else ""}"
  expect mistakes([lines.join("\n")]).map(mistake => Text(mistake.cut(' ').0)) == ["ch1:{at + 1}:"]
}

test "a broken scene tag is reported once, and not at each of its events" {
  expect mistakes(["@scene teatime\n@present Ann\n@witness boots"])
    == ["ch1:1: expected @scene YYYY-MM-DD HH:MM [TITLE]"]
}

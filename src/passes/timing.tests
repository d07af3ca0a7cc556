import random
import unicode
import ../manuscript { events, mistakes, opening, read_chapters }
import ../novels

fn times(texts: [Str]) -> List<Text> {
  read_chapters(texts).story.scenes.map(scene => "{scene.time}")
}

test "a gap counts from the scene that's printed before it, whatever kind that is" {
  text = opening + """
    @offstage +10m
    @scene +0m
    @scene 1931-10-01 09:00 A flashback
    @scene +1d
    """
  expect times([text]) == [
    "1931-10-03 21:00", "1931-10-03 21:10", "1931-10-03 21:10", "1931-10-01 09:00",
    "1931-10-02 09:00",
  ]
}

test "prose, a break or a declaration before a gap makes no difference" {
  between = each("Rain.", "* * *", "Rain.\n* * *", "Rain.\n\n---", "___\n___", "@fact will")
  expect times(["{opening}{between}\n@scene +10m"]) == ["1931-10-03 21:00", "1931-10-03 21:10"]
}

test "a row under a break isn't a heading, so a gap counts across both" {
  rows = "{each("* * *", "---", "___")}\n{each("---", "===")}"
  expect times(["{opening}{rows}\n@scene +10m"]) == ["1931-10-03 21:00", "1931-10-03 21:10"]
}

test "a scene that's timed by a gap starts empty, and may be offstage" {
  expect mistakes([opening + "@scene +1m\n@acts Ann: boots"]) == ["ch1:4: Ann isn't present"]
  text = opening + "@offstage +1m\n@present Ann\n@witness boots\n@scene +1m\n@narrates boots"
  expect events(text).map(event => event.is_hidden) == [true, false]
}

test "a gap can't count from another chapter, which may be moved" {
  expect mistakes(["@scene +10m"]) == ["ch1:1: {BadGap.no_scene_before}"]
  expect mistakes([opening, "@offstage +10m"]) == ["ch2:1: {BadGap.no_scene_before}"]
  heading = each("# Two\n", "\n### Two", "Two\n===", "Two\n---")
  expect mistakes(["{opening}{heading}\n@scene +10m"]) == ["ch1:5: {BadGap.no_scene_before}"]
}

fn random_chapter_line(edit rng: random.Rng) -> Text {
  before = ["", "**", "_", "> ", "\u{feff}  ", "#", "~ ~ ", "“", "'", "❦\u{fe0f}\u{a0}", "<!-- "]
  after = ["", " 2", "\tTwo**", ".", ": The hall", "—Two", "_2", "\u{a0}II", "’ 2", "** 2"]
  var line: Text = before[rng.below(before.size)]
  for letter in "chapter".chars {
    line.push_char(if rng.chance(0.5) { unicode.upper_char(letter) } else { letter })
    if rng.chance(0.05) {
      line += if rng.chance(0.5) { "**" } else { "\u{ad}" }
    }
  }

  line + after[rng.below(after.size)]
}

fn random_chapter(edit rng: random.Rng) -> Text {
  var lines = [random_chapter_line(edit rng)] + List<Text>()
  for _ in 0..=rng.below(3) {
    if rng.chance(0.3) { lines.push(["Rain.", "", "* * *"][rng.below(3)]) }
    time = if rng.chance(0.3) { "+{rng.below(99)}h" } else { novels.clock(rng.below(10)) }
    lines.push("@{if rng.chance(0.3) { "offstage" } else { "scene" }} {time}")
  }

  lines.join("\n")
}

fn times_if_accepted(text: Str) -> List<Text>? {
  some(times([text])) catch _ { none }
}

test "a chapter that opens with a chapter line has the times that it has by itself" (seed: u32) {
  var rng = random.new(seed)
  chapters = List.filled_by(1 + rng.below(4), _ => random_chapter(edit rng))
  alone = chapters.filter_map(chapter => times_if_accepted(chapter))
  expect times_if_accepted(chapters.join("\n"))
    == if alone.size == chapters.size { some(alone.flat_map(own => own)) } else { none }
}

test "a chapter line stops a gap wherever it stands, and doesn't end a scene" (seed: u32) {
  var rng = random.new(seed)
  text = "{opening}{random_chapter_line(edit rng)}\n@acts Ann: boots\n"
  expect mistakes([text]).is_empty()
  expect mistakes([text + "@scene +1h\n@scene +1h"]).map(mistake => Text(mistake.cut(' ').0))
    == ["ch1:5:"]
}

test "a refused gap is only blamed on a chapter line if that's what stopped it" {
  expect mistakes(["Chapter 1\n@scene +1h\nChapter 2\n\nChapter 3\n@scene +1h"])
    == ["ch1:2: {BadGap.no_scene_before}", "ch1:6: {BadGap.below_chapter_line(5)}"]
  heading = each("# Two\nChapter 2", "Chapter 2\n# Two", "Chapter 2\n===", "\n# Chapter 2")
  expect mistakes(["{opening}{heading}\n@scene +1h"]) == ["ch1:5: {BadGap.no_scene_before}"]
}

test "a gap counts across any other plain title" {
  title = each(
    "Chapters",
    "Chapter's end",
    "Chapter2",
    "Chapte",
    "Chap ter",
    "C\u{327}hapter 2",
    "The chapter house",
    "2. Chapter",
    "PART TWO",
    "***Two***",
    "@fact chapter",
  )
  expect times(["{opening}{title}\n@scene +10m"]) == ["1931-10-03 21:00", "1931-10-03 21:10"]
}

test "a refused gap is reported once, and not at its events or the gaps that count from it" {
  text = """
    @scene +1m
    @present Ann
    @scene +1m
    @scene 9999-12-31 23:59
    @scene +1m
    @scene +1m
    # Two
    @scene +1m
    """
  expect mistakes([text]) == [
    "ch1:1: {BadGap.no_scene_before}",
    "ch1:5: {BadGap.too_long}",
    "ch1:8: {BadGap.no_scene_before}",
  ]
}

test "a gap is too long however many digits it has" {
  gap = "+{"9".repeat(each(10..=25))}{each("d", "h", "m")}"
  expect mistakes(["{opening}@scene {gap}"]) == ["ch1:3: {BadGap.too_long}"]
}

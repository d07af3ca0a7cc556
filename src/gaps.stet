// How long after the scene before it a scene happens, as in +1d2h30m.
import unicode
import ./story_time { StoryTime }

// In minutes.
pub type Gap = distinct Int where 0 <= it

// Why a gap is refused.
pub type BadGap =
  | malformed
  | digit_in_title
  | too_long
  | no_scene_before
  | below_chapter_line(line: Int)

pub BadGap is Shown {
  fn text(self) -> Text {
    match self {
      :malformed =>
        "expected a gap such as +10m or +1d2h30m, with d, h and m in that order and no spaces"
      :digit_in_title => "a gap's title can't have a digit before its first letter. Write the gap with no spaces, as in +1h30m, or give a full time. If that's the title, reword it"
      :too_long => "this gap would pass 9999-12-31 23:59"
      :no_scene_before => "this gap has no scene to count from. The first scene in a file or after a heading needs its full time"
      :below_chapter_line(line) => "this gap can't count from above line {line}, which begins with \"chapter\". A chapter's first scene needs its full time"
    }
  }
}

// A gap's parts come in this order.
table Unit | letter: Str | minutes: Int {
  day      | "d"         | 24 * 60
  hour     | "h"         | 60
  minute   | "m"         | 1
}

data Part { digits: Text, unit: Unit }

const digits = ascii_set("0123456789")

// The body is what follows @scene or @offstage. No gap counts backward, but -10m is taken for one
// so that its error says how to write a gap, and not how to write a date.
pub fn is_meant_as_gap(body: Str) -> Bool {
  (word, _) = body.cut(' ')
  word.starts_with("+") or (word.strip_prefix("-") is some(rest) and parts(rest) is not none)
}

// Reads the gap that begins such a body. The rest is the scene's title.
pub fn leading_gap(body: Str) -> Gap {
  (word, title) = body.cut(' ')
  if title is some(text) and has_digit_before_letters(text) { fail BadGap.digit_in_title }
  parse(word) else fail BadGap.malformed
}

// Such a digit may have been meant as part of the time, even after a symbol, as in +1h +30m.
fn has_digit_before_letters(title: Str) -> Bool {
  (lead, _) = unicode.split_prefix_where(title, c => not unicode.is_letter(c))
  lead.chars.any(c => c is '0'..='9')
}

// Returns none if it's malformed. Fails if it has more minutes than an Int can count, which is far
// more than the calendar has.
fn parse(word: Str) -> Gap? {
  var total = 0
  for part in try parts(try word.strip_prefix("+")) {
    count = part.digits.parse_digits(10) else fail BadGap.too_long
    minutes = count.checked_mul(part.unit.minutes) else fail BadGap.too_long
    total = total.checked_add(minutes) else fail BadGap.too_long
  }

  Gap(total)
}

// Returns none unless the text is one or more parts, in order.
fn parts(text: Str) -> List<Part>? {
  var found = List<Part>(), rest = text
  for unit in Unit.all {
    end = rest.skip(0, digits)
    if end > 0 and rest[end..].strip_prefix(unit.letter) is some(after) {
      found.push(Part { digits: rest[..end], unit })
      rest = after
    }
  }

  if found.is_empty() or not rest.is_empty() { none } else { found }
}

// Returns none if that would pass 9999-12-31 23:59.
pub fn Gap.after(self, start: StoryTime) -> StoryTime? {
  StoryTime.of(try Int(start).checked_add(Int(self)))
}

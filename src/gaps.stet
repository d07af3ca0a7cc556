// How long after the scene before it a scene happens, as in +1d2h30m.
import ./story_time { StoryTime }

// In minutes.
pub type Gap = distinct Int where 0 <= it

// A gap with more minutes than an Int can count, and so far more than the calendar has.
pub data TooLong {}

// A gap's parts come in this order.
table Unit | letter: Str | minutes: Int {
  day      | "d"         | 24 * 60
  hour     | "h"         | 60
  minute   | "m"         | 1
}

data Part { digits: Text, unit: Unit }

const digits = ascii_set("0123456789")

// Returns none if it's malformed.
pub fn parse(word: Str) -> Gap? {
  var total = 0
  for part in try parts(try word.strip_prefix("+")) {
    count = part.digits.parse_digits(10) else fail TooLong {}
    minutes = count.checked_mul(part.unit.minutes) else fail TooLong {}
    total = total.checked_add(minutes) else fail TooLong {}
  }

  Gap(total)
}

// It would be a gap if it had a + before it.
pub fn is_parts(text: Str) -> Bool { parts(text) is not none }

// Returns none unless the text is one or more parts, in order.
fn parts(text: Str) -> List<Part>? {
  var found = List<Part>(), rest = text
  for unit in Unit.all {
    end = rest.skip(0, digits)
    if end > 0 and rest[end..].strip_prefix(unit.letter) is some(after) {
      found.push(Part { digits: rest[..end], unit })
      rest = after
    }
  }

  if found.is_empty() or not rest.is_empty() { none } else { found }
}

// Returns none if that would pass 9999-12-31 23:59.
pub fn Gap.after(self, start: StoryTime) -> StoryTime? {
  StoryTime.of(try Int(start).checked_add(Int(self)))
}

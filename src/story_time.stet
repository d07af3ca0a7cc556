// When a scene happens in the story, as opposed to where it's printed in the book.
import time

const minutes_per_day = 24 * 60
const first_day = -719_528  // 0000-01-01, in days since 1970
const last_day = 2_932_896  // 9999-12-31

// Minutes since the start of year 0.
pub type StoryTime = distinct Int where 0 <= it < (last_day - first_day + 1) * minutes_per_day

pub StoryTime is Shown, FromText {
  misfit = "must be a date and a time, such as 1931-10-03 21:00"

  fn text(self) -> Text {
    date = time.Date.from_day_number(first_day + Int(self) / minutes_per_day)
    "{date} {@hour().zero_pad(2)}:{(Int(self) % 60).zero_pad(2)}"
  }

  fn read(text: Str) -> StoryTime? { parse(text) }
}

pub fn StoryTime.hour(self) -> Int { Int(self) % minutes_per_day / 60 }

// Reads a time such as "1931-10-03 21:00".
pub fn parse(text: Str) -> StoryTime? {
  (date_text, some(clock_text)) = text.cut(' ') else return none
  if clock_text.size != "HH:MM".size { return none }
  date = try time.Date.parse(date_text)
  clock = try time.TimeOfDay.parse(clock_text)
  StoryTime((date.day_number() - first_day) * minutes_per_day + clock.hour * 60 + clock.minute)
}

test "a time reads back as it's printed" (when: StoryTime) { expect parse("{when}") == when }

test "times are in the calendar's order" {
  texts: List<Text> = [
    "0000-01-01 00:00", "1931-12-31 23:59", "1932-01-01 00:00", "9999-12-31 23:59",
  ]
  times = texts.filter_map(text => parse(text))
  expect times.is_sorted() and times.map(when => "{when}") == texts
}

test "anything else is refused" {
  text = each("", "1931-10-03", "1931-02-29 10:00", "1931-10-03 24:00", "1931-10-03 21:00:30")
  expect parse(text) is none
}

fn time_after(start: Str, gap: Str) -> Text? {
  time = story_time.parse(start) else panic("it's a valid time")
  "{try (parse(gap) else panic("it's a valid gap")).after(time)}"
}

test "a gap is the sum of its parts, and any of them may be left out" (
  days: u32?,
  hours: u32?,
  minutes: u32?,
) {
  var word = "+", total = 0
  for (count, letter, size) in [(days, "d", 1440), (hours, "h", 60), (minutes, "m", 1)] {
    number = count else continue
    word += "{number}{letter}"
    total += Int(number) * size
  }

  expect parse(word) == if word == "+" { none } else { some(Gap(total)) }
}

test "parts come in order, each once at most" {
  letters = List.filled_by(each(1..=4), _ => each("d", "h", "m"))
  word = "+" + letters.map(letter => "1{letter}").join("")
  is_valid = ["d", "h", "m", "dh", "dm", "hm", "dhm"].has(letters.join(""))
  expect (parse(word) is not none) == is_valid
}

test "anything else is malformed" {
  word = each(
    "",
    "+",
    "+10",
    "+m",
    "+1hm",
    "+1h30",
    "-10m",
    "10m",
    "++10m",
    "+-10m",
    "+1h+30m",
    "+1h 30m",
    "+10M",
    "+1.5h",
    "+1_000m",
    "+10s",
    "+10min",
    "+10m,",
    "+١m",
    "+99999999999999999999d1",
  )
  expect parse(word) is none
}

test "a number may have any count of digits" {
  expect parse("+{"0".repeat(100)}90m") == Gap(90)
  word = each(
    "+{"9".repeat(100)}m",
    "+18446744073709551617m",
    "+9223372036854775807d",
    "+1h9223372036854775807m",
  )
  expect parse(word) fails BadGap.too_long
}

test "a gap carries over midnight, month and year by the calendar" {
  expect time_after("1934-03-03 09:00", "+0m") == "1934-03-03 09:00"
  expect time_after("1934-03-03 23:00", "+90m") == "1934-03-04 00:30"
  expect time_after("1931-12-31 23:50", "+15m") == "1932-01-01 00:05"
  expect time_after("1932-02-28 12:00", "+1d") == "1932-02-29 12:00"
  expect time_after("1900-02-28 12:00", "+1d") == "1900-03-01 12:00"
  expect time_after("2000-02-28 12:00", "+24h") == "2000-02-29 12:00"
}

test "a gap may reach the end of 9999, but not pass it" {
  expect time_after("0000-01-01 00:00", "+3652424d23h59m") == "9999-12-31 23:59"
  expect time_after("0000-01-01 00:00", "+3652425d") is none
  expect time_after("9999-12-31 23:59", each("+1m", "+9223372036854775807m")) is none
}

import random

test "a name is found however its words are spaced" {
  (declared, asked) =
    (each(" ", "\u{a0}"), each(" ", "  ", "\t", "\u{a0}", "\u{202f}", " \u{3000}"))
  place = Place { file: "cast", line: 1 }
  var names = Names.new()
  names.declare_character("Mme{declared}Roux", place)
  names.declare_fact("wet{declared}boots", place)
  expect names.find_character("mme{asked}roux") == Character("Mme{declared}Roux")
  expect names.find_fact("Wet{asked}Boots{asked}") == Fact("wet{declared}boots")
  expect names.find_character("MmeRoux") is none
  expect names.declare_fact("wet{asked}boots", place) fails BadName { .. }
}

// Each row has the ways to type one character.
const alphabet: List<List<Text>> = [
  ["'", "‘", "’"],
  ["\"", "“", "”"],
  ["`"],
  ["i", "I", "ı", "İ", "I\u{307}", "i\u{307}", "I\u{200d}\u{307}"],
  ["í", "Í", "ı\u{301}", "İ\u{301}"],
  ["ị", "Ị", "İ\u{323}", "Ị\u{307}"],
  ["î", "Î"],
  ["z", "Z"],
  ["ż", "Ż", "z\u{307}"],
  ["e", "E"],
  ["ë", "Ë", "e\u{308}", "E\u{ad}\u{308}"],
  ["a b", "A \u{200b} B", "a\u{2060}\u{a0}b"],
  ["ab", "A\u{200b}B"],
]

fn typed(edit rng: random.Rng, rows: [Int]) -> Text {
  var name = ""
  for row in rows {
    name += alphabet[row][rng.below(alphabet[row].size)]
    if rng.chance(0.2) {
      name += ["\u{ad}", "\u{200b}", "\u{200f}", "\u{fe0f}"][rng.below(4)]
    }
  }

  name
}

test "two names are the same just when they're the same characters, however typed" (seed: u32) {
  var rng = random.new(seed)
  rows = List.filled_by(1 + rng.below(4), _ => rng.below(alphabet.size))
  var other_rows = copy rows
  if rng.chance(0.5) { other_rows[rng.below(rows.size)] = rng.below(alphabet.size) }
  (declared, asked) = (typed(edit rng, rows), typed(edit rng, other_rows))
  place = Place { file: "cast", line: 1 }
  var names = Names.new()
  names.declare_character(declared, place)
  names.declare_fact(declared, place)
  if rows == other_rows {
    expect names.find_character(asked) == Character(declared)
    expect names.find_fact(asked) == Fact(declared)
    expect names.declare_character(asked, place) fails BadName { .. }
    expect names.declare_fact(asked, place) fails BadName { .. }
  } else {
    expect names.find_character(asked) is none and names.find_fact(asked) is none
    names.declare_character(asked, place)
    names.declare_fact(asked, place)
  }
}

test "every character in a name counts, unless it's default ignorable" {
  var names = Names.new()
  names.declare_character("Hale", Place { file: "cast", line: 1 })
  for code in 0..=0x10ffff {
    c = Char.of(u32(code)) else continue
    if unicode.category(c) is :unassigned | :private_use and not unicode.is_default_ignorable(c) {
      continue
    }

    is_found = names.find_character("Ha{c}le") is not none
    expect (code, is_found) == (code, unicode.is_default_ignorable(c))
  }
}

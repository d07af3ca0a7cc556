test "a name is found however its words are spaced" {
  (declared, asked) =
    (each(" ", "\u{a0}"), each(" ", "  ", "\t", "\u{a0}", "\u{202f}", " \u{3000}"))
  place = Place { file: "cast", line: 1 }
  var names = Names.new()
  names.declare_character("Mme{declared}Roux", place)
  names.declare_fact("wet{declared}boots", place)
  expect names.find_character("mme{asked}roux") == Character("Mme{declared}Roux")
  expect names.find_fact("Wet{asked}Boots{asked}") == Fact("wet{declared}boots")
  expect names.find_character("MmeRoux") is none
  expect names.declare_fact("wet{asked}boots", place) fails BadName { .. }
}

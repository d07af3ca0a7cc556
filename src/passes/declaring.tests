import ../manuscript { mistakes }

test "a name is declared once, and can't be mistaken for a speaker and a listener" {
  expect mistakes(["@fact Boots"]) == ["cast:4: \"boots\" is already declared, at ch1:1"]
  expect mistakes(["@character Maid {each("to", "To", "TO", "t\u{ad}o")} Ann"])
    == ["ch1:1: a name can't have the word \"to\", which @says puts before listeners"]
}

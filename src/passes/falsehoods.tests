import ../manuscript { mistakes, opening, read_chapters }

const alibi = "@falsehood alibi\n@refutes boots: alibi\n"

test "a falsehood's refuters are kept once each, in the order of their tags, wherever those are" {
  one = opening + "@refutes Killer: ALIBI, suicide, alibi\n@witness boots"
  two = alibi + "@refutes killer: alibi\n@falsehood suicide: He jumped"
  refuters = read_chapters([one, two]).story.refuters
  expect refuters.keys() == [Fact("alibi"), Fact("suicide")]
  expect refuters["alibi"] == [Fact("killer"), Fact("boots")]
  expect refuters["suicide"] == [Fact("killer")]
}

test "a falsehood has a name of its own, and something has to refute it" {
  expect mistakes(["@falsehood Boots"]) == ["cast:4: \"boots\" is already declared, at ch1:1"]
  expect mistakes([alibi + "@falsehood suicide"]) == ["ch1:3: no @refutes disproves \"suicide\""]
}

test "a falsehood can't stand in for a fact, nor a fact for a falsehood" {
  text = opening + """
    @refutes suicide: alibi
    @refutes boots: suicide, killer
    @refutes boot: suicide
    @refutes boots: suicid
    @narrates boots, alibi
    @deduction killer: boots, alibi
    @deduction boots: alibi
    @deduction suicide: boots, alibi
    """
  expect mistakes([text, alibi + "@falsehood suicide"]) == [
    "ch1:3: \"suicide\" is a falsehood, so it can't refute anything",
    "ch1:4: \"killer\" isn't a falsehood, so it can't be refuted",
    "ch1:5: no @fact or @clue declares \"boot\"",
    "ch1:6: no @fact or @clue declares \"suicid\"",
    "ch1:7: \"alibi\" is a falsehood, so it can't be narrated",
    "ch1:8: \"alibi\" is a falsehood, so no fact can be deduced from it",
    "ch1:9: \"alibi\" is a falsehood, so no fact can be deduced from it",
  ]
}

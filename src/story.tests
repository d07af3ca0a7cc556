// Returns what someone who has just these facts lacks, given these ways to deduce the killer.
fn lacked(ways: [Clues], known: [Fact]) -> Text {
  story = Story {
    deductions: Map.of_pairs([(Fact("killer"), copy ways)]),
    clues: Set(),
    scenes: [],
  }

  story.missing_clues("killer", clue => known.has(clue)).map(clue => "{clue}").join(" ")
}

test "the missing clues are those of the way that lacks the fewest, even if it's the longest" {
  ways: List<Clues> = [["a", "b"], ["c", "d", "e"], ["f", "g"]]
  expect lacked(ways, ["c", "e"]) == "d"
  expect lacked(ways, ["g"]) == "f"
  expect lacked(ways, ["a", "f", "g"]) == ""
}

test "of ways that lack as many, the first is named" {
  expect lacked([["a", "b", "c"], ["d", "e"], ["f", "g"]], []) == "d e"
}

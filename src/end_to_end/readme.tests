// The examples in README.md.
import server/scenarios
import ../main { expect_output, expect_refusal, with_book }

const example_cast: Str = embed "../../example/cast.md"
const example_one: Str = embed "../../example/ch1.md"
const example_two: Str = embed "../../example/ch2.md"

test "the README's example" with scenarios {
  with_book(example_cast, [example_one, example_two], () => {
    expect_output("check cast.md ch1.md ch2.md", 1, """
      ch1.md:10: unused clue: "torn ticket" is planted here, and nothing is ever deduced from it
      ch1.md:13: premature knowledge: Mrs Pike says "in the boathouse" at 1931-10-04 09:00 without knowing it
        Mrs Pike never learns "in the boathouse"
      ch2.md:16: unfair revelation: "ash did it" relies on "new will", which the reader hasn't seen
        the reader is never shown "new will"
      3 problems in 4 scenes.
      """)
  })
}

test "Vrea for Vera in the README's example is one error" with scenarios {
  mistyped = example_one.replace("@present Vera", "@present Vrea")
  with_book(example_cast, [mistyped, example_two], () => {
    expect_refusal(
      "check cast.md ch1.md ch2.md",
      "ch1.md:4: error: no @character declares \"Vrea\"",
    )
  })
}

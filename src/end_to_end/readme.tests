// The examples in README.md, which are run on the files in example/.
import server/scenarios { run_command, write_file }
import ../main { expect_output, expect_refusal, with_book }

const readme: Str = embed "../../README.md"
const example_first: Str = embed "../../example/first.md"
const example_alibi: Str = embed "../../example/alibi.md"
const example_cast: Str = embed "../../example/cast.md"
const example_one: Str = embed "../../example/ch1.md"
const example_two: Str = embed "../../example/ch2.md"

fn indented(text: Str) -> Text {
  text.lines().map(line => if line.is_empty() { "\n" } else { "    {line}\n" }).join("")
}

test "the README shows its passages just as they are in example/" {
  expect readme.contains("\n\n{indented(each(example_first, example_alibi))}\n")
}

test "each command in the README prints what's shown under it" with scenarios {
  sessions = readme.split_text("    $ ../tmp/whoknew ").list()[1..]
  expect sessions.size == 6
  with_book(example_cast, [example_one, example_two], () => {
    write_file("first.md", example_first)
    write_file("alibi.md", example_alibi)
    for session in sessions {
      (arguments, below) = session.cut('\n')
      (shown, _) = (below else "").cut_text("\n\n")
      expect indented(run_command(arguments).stdout) == "{shown}\n"
    }
  })
}

test "the README's longer story has three problems" with scenarios {
  with_book(example_cast, [example_one, example_two], () => {
    expect_output("check cast.md ch1.md ch2.md", 1, """
      ch1.md:10: unused clue: "torn ticket" is planted here, and nothing is ever deduced from it
      ch1.md:13: premature knowledge: Mrs Pike says "in the boathouse" at 1931-10-04 09:00 without knowing it
        Mrs Pike never learns "in the boathouse"
      ch2.md:16: unfair revelation: "ash did it" relies on "new will", which the reader hasn't seen
        the reader is never shown "new will"
      3 problems in 4 scenes.
      """)
  })
}

test "Vrea for Vera in the README's example is one error" with scenarios {
  mistyped = example_one.replace("@present Vera", "@present Vrea")
  with_book(example_cast, [mistyped, example_two], () => {
    expect_refusal(
      "check cast.md ch1.md ch2.md",
      "ch1.md:4: error: no @character declares \"Vrea\"",
    )
  })
}

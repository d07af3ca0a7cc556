// These tests run the real main on a simulated machine.
import server/scenarios { CommandResult, run_command, start_command, write_file }

const cast = """
  @character Ann
  @character Bob
  @clue boots: The boots were wet
  @clue will
  @fact killer: Bob did it
  @deduction killer: boots, will
  """

const fair_chapter = """
  @scene 1931-10-03 21:00
  @present Ann, Bob
  @witness Bob: boots, will
  @lies Bob: boots
  @says Bob: boots, will
  @deduces Ann: killer
  """

// Runs a test's commands on a machine that has the files "cast" and "one".
fn with_chapter(chapter: Str, scene: fn()) {
  scenarios.run(main, autostart: false, files: [("cast", cast), ("one", chapter)], scene)
}

fn expect_output(arguments: Str, exit_code: u8, stdout: Str) {
  expect run_command(arguments) == CommandResult { exit_code, stdout: "{stdout}\n" }
}

fn expect_refusal(arguments: Str, stderr: Str) {
  expect run_command(arguments) == CommandResult { exit_code: 2, stderr: "{stderr}\n" }
}

test "a sound book passes" with scenarios {
  with_chapter(fair_chapter, () => expect_output("check cast one", 0, "No problems in 1 scene."))
}

test "a flashback can't use what an earlier chapter learned" with scenarios {
  with_chapter(fair_chapter, () => {
    write_file(
      "two",
      """
        @scene 1931-10-01 09:00
        @present Ann, Bob
        @deduces Ann: killer
        @acts Ann: boots
        @lies Bob: killer
        @says Bob: will
        """,
    )
    expect_output("check cast one two", 1, """
      two:3: premature knowledge: Ann deduces "killer" at 1931-10-01 09:00 without knowing "boots", "will"
        Ann doesn't learn "boots" until one:5, at 1931-10-03 21:00
        Ann doesn't learn "will" until two:6, at 1931-10-01 09:00
      two:4: premature knowledge: Ann acts on "boots" at 1931-10-01 09:00 without knowing it
        Ann doesn't learn "boots" until one:5, at 1931-10-03 21:00
      two:5: premature knowledge: Bob lies about "killer" at 1931-10-01 09:00 without knowing it
        Bob never learns "killer"
      two:6: premature knowledge: Bob says "will" at 1931-10-01 09:00 without knowing it
        Bob doesn't learn "will" until one:3, at 1931-10-03 21:00
      4 problems in 2 scenes.
      """)
  })
}

test "a solution is unfair if its clues are printed later, or never" with scenarios {
  chapter = """
    @scene 1931-10-03 21:00
    @present Ann
    @deduces Ann: killer
    @scene 1931-10-01 09:00
    @present Ann
    @witness boots
    @hidden witness will
    """
  with_chapter(chapter, () => expect_output("check cast one", 1, """
    one:3: unfair revelation: "killer" relies on "boots", "will", which the reader hasn't seen
      the reader isn't shown "boots" until one:6
      the reader is never shown "will"
    1 problem in 2 scenes.
    """))
}

test "an unused clue is reported once, where the reader first sees it" with scenarios {
  chapter = """
    @fact red herring
    @scene 1931-10-03 21:00
    @present Ann
    @hidden witness boots, will
    @witness red herring, boots
    @says Ann: boots
    """
  with_chapter(chapter, () => expect_output("check cast one", 1, """
    one:5: unused clue: "boots" is planted here, and nothing is ever deduced from it
    1 problem in 1 scene.
    """))
}

test "a manuscript that can't be read gets no verdict" with scenarios {
  with_chapter("@scene 1931-10-03 21:00\n@present A\u{1b}n\n@acts Bob: will", () => {
    expect_refusal(
      "check cast one",
      """
        one:2: error: no @character declares "A\u{fffd}n"
        one:3: error: Bob isn't present
        """,
    )
    expect_refusal("check cast two", "whoknew: \"two\": no such file or folder")
    write_file("two", [0xff, 0xfe])
    expect_refusal("check cast two", "whoknew: \"two\": it isn't UTF-8 text")
  })
}

test "the command line is checked" with scenarios {
  with_chapter("", () => {
    expect run_command("check").exit_code == 2
    expect run_command("--help").stdout.contains("usage")
  })
}

test "a reader that goes away ends the tool with 141" with scenarios {
  with_chapter(fair_chapter, () => {
    process = start_command("check cast one")
    process.close_output()
    expect process.wait_for_exit(1m) == 141
  })
}

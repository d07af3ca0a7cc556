// Tests the command line, by running the real main on a simulated machine. The tests in end_to_end/
// run whole books through it in the same way.
import server/scenarios { CommandResult, run_command, start_command, write_file }
import ./end_to_end/books { cast, fair_chapter }

// Runs a test's commands on a machine that has cast.md, and the chapters as ch1.md, ch2.md…
pub fn with_book(declarations: Str, chapters: [Str], commands: fn()) {
  scenarios.run(main, autostart: false, () => {
    write_file("cast.md", declarations)
    for index, chapter in chapters { write_file("ch{index + 1}.md", chapter) }
    commands()
  })
}

pub fn expect_output(arguments: Str, exit_code: u8, stdout: Str) {
  expect run_command(arguments) == CommandResult { exit_code, stdout: "{stdout}\n" }
}

pub fn expect_refusal(arguments: Str, stderr: Str) {
  expect run_command(arguments) == CommandResult { exit_code: 2, stderr: "{stderr}\n" }
}

test "the command line is checked" with scenarios {
  with_book(cast, [], () => {
    expect run_command("check").exit_code == 2
    expect run_command("--help").stdout.contains("usage")
  })
}

test "a file that's named twice isn't read twice" with scenarios {
  with_book(cast, ["@scene 1931-10-04 09:00 Hall\n@present Bob\n@acts Bob: will\n"], () => {
    expect_refusal("check cast.md ch1.md ch1.md", "whoknew: \"ch1.md\" is named twice")
  })
}

test "every command refuses just the lists that spell a file's name twice" with scenarios {
  command = each("check", "knows Ann", "trace will", "reader")
  files = List.filled_by(3, _ => each("ch1.md", "./ch1.md", "Ch1.md"))
  with_book(cast, [""], () => {
    write_file("Ch1.md", "")
    arguments = "{command} {files[0]} cast.md {files[1]} {files[2]}"
    match files.first_where(file => files.count(other => other == file) > 1) {
      some(file) => expect_refusal(arguments, "whoknew: \"{file}\" is named twice")
      none => expect run_command(arguments).exit_code == 0
    }
  })
}

test "a reader that goes away ends the tool with 141" with scenarios {
  with_book(cast, [fair_chapter], () => {
    process = start_command("check cast.md ch1.md")
    process.close_output()
    expect process.wait_for_exit(1m) == 141
  })
}

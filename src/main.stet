// whoknew COMMAND FILE...
//
// Reads a tagged manuscript, and prints a report on it. Only this module uses ports.
import cli
import io
import printf
import ./findings
import ./manuscript { Book }
import ./names
import ./passes/scanning { File }
import ./queries
import ./refusal
import ./story { Story }
import ./story_time { StoryTime }
import ./verdict

const program = "whoknew"
const found_problems: u8 = 1
const bad_input: u8 = 2
const lost_output: u8 = 3

// Follows facts from character to character through a novel. Give its files in page order.
type Command =
  | check(files: Files)  // report slips in who knows what, unfair revelations and loose ends
  | knows(name: Text, files: Files, Until)  // list what a character knows, and how they learned it
  | trace(fact: Text, files: Files)  // follow a fact or falsehood from character to character
  | reader(files: Files)  // list what the reader is shown, in page order

data Until {
  at: StoryTime?,  // stop after the scenes at this time, such as "1931-10-03 21:00"
}

type Files = List<cli.File> where it.size > 0

Command is cli.Cli
Until is cli.Cli { at as "--at TIME" }

data Report { lines: List<Text>, exit_code: u8 = 0 }
data NamedTwice { name: Text }

fn read_book(files: [cli.File]) -> Book {
  // No file's name is given twice for a book that gets an answer.
  claim if succeeds { files.all_distinct(file => file.text()) }

  var named = Set<Text>()
  for file in files {
    if named.has(file.text()) { fail NamedTwice { name: file.text() } }
    named.add(file.text())
  }

  manuscript.read(files.map(file => File { name: file.text(), text: io.read_text(file.path()) }))
}

fn check(story: Story) -> Report {
  claim result.lines == findings.report(story, findings.find(story))
  claim result.exit_code
    == if verdict.problems(story, story.pages().size).size == 0 { 0 } else { 1 }

  found = findings.find(story)
  Report {
    lines: findings.report(story, found),
    exit_code: if found.is_empty() { 0 } else { found_problems },
  }
}

fn run(command: Command) -> Report {
  match command {
    :check(files) => check(read_book(files).story)
    :knows(name, files, until) => {
      book = read_book(files)
      Report { lines: queries.knows(book, book.names.character(name), until.at) }
    }
    :trace(name, files) => {
      book = read_book(files)
      Report { lines: queries.trace(book, book.names.fact(name)) }
    }
    :reader(files) => Report { lines: queries.reader(read_book(files)) }
  }
}

// A manuscript may come from someone else, so its text mustn't be able to control the terminal.
fn printable(lines: [Text]) -> Text {
  lines.map(line => printf.replace_control_chars(line)).join("\n")
}

fn refuse(lines: [Text]) -> u8 {
  io.print_error(printable(lines))
  bad_input
}

fn main() -> u8 {
  command = cli.read<Command>(program) catch e { return cli.report(e) }
  report = run(command) catch e {
    return refuse(match e {
      io.Error(error) => ["{program}: {error}"]
      NamedTwice(file) => ["{program}: \"{file.name}\" is named twice"]
      names.BadName(bad) => ["{program}: {bad.message}"]
      refusal.Invalid(invalid) => invalid.mistakes.map(it => "{it.place}: error: {it.message}")
    })
  }

  io.with_stdout(add => add("{printable(report.lines)}\n")) catch e {
    io.print_error("{program}: the output is incomplete: {e}")
    return lost_output
  }

  report.exit_code
}

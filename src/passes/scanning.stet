// Finds the tags in a manuscript's files, and lists them in page order.
import unicode
import ../prose
import ../refusal { Mistake, refuse_any }
import ../story { Place }
import ../tags { Tagged }

pub data File { name: Text, text: Text }

data Line { number: Int, text: Text }

pub fn find_tags(files: [File]) -> List<Tagged> {
  claim if succeeds {
    every file in files { has_tags(result, file.name, file.lines()) }
  }

  var found = List<Tagged>(), mistakes = List<Mistake>()
  for file in files { found += tags_on(file.name, file.lines(), edit mistakes) }

  refuse_any(mistakes)
  found
}

// A soft break starts a line too, but with the same number, since editors only count LF and CR.
fn File.lines(self) -> List<Line> {
  var lines = List<Line>()
  with_plain_breaks = @text.replace("\r\n", "\n").replace("\r", "\n")
  for index, numbered in with_plain_breaks.lines() {
    for text in unicode.split_where(numbered, is_soft_break) {
      lines.push(Line { number: index + 1, text })
    }
  }

  lines
}

// Word processors put these at the end of a line, a paragraph or a page.
fn is_soft_break(c: Char) -> Bool { c is '\u{b}' | '\u{c}' | '\u{85}' | '\u{2028}' | '\u{2029}' }

// Each of these lines is prose, or else its tag is in the list.
spec fn has_tags(tagged: [Tagged], file: Text, lines: [Line]) -> Bool {
  every line in lines {
    tags.parse(line.text) returns parsed
      and (parsed is none or any (place, tag) in tagged {
        parsed == tag and place.file == file and place.line == line.number
      })
  }
}

fn tags_on(file: Text, lines: [Line], edit mistakes: List<Mistake>) -> List<Tagged> {
  claim if mistakes.is_empty() { (old mistakes).is_empty() and has_tags(result, file, lines) }
  claim result.last() is some((_, :end_of_file))

  var found = List<Tagged>()
  for at, line in lines {
    place = Place { file, line: line.number }
    parsed = tags.parse(line.text) catch e {
      mistakes.push(Mistake { place, message: e.message })
      continue
    }

    if parsed is some(tag) { found.push((place, tag)) }
    if at > 0 and prose.underlines(line.text, lines[at - 1].text) { found.push((place, :heading)) }
  }

  // A scene never runs on into the next file, which may be a different one tomorrow.
  found.push((Place { file, line: lines.last()?.number else 0 }, :end_of_file))
  found
}

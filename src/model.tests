// Compares the reports on random manuscripts with a slow model of the README's rules. The model
// calls none of the program's code.
import random
import tasks
import ./findings
import ./manuscript { Book, File }
import ./novels { Line, Rule, Scene, clock, facts, hours, is_clue, people, random_novel }
import ./queries
import ./story_time

// Both lists are in page order.
data Model { rules: List<Rule>, scenes: List<Scene> }

fn Model.new(novel: novels.Novel) -> Model {
  Model {
    rules: novel.chapters.flat_map(chapter => chapter.rules),
    scenes: novel.chapters.flat_map(chapter => chapter.scenes),
  }
}

fn Model.follows(self, fact: Int, known: Set<Int>) -> Bool {
  @rules.any(rule => rule.fact == fact and rule.clues.all(clue => known.has(clue)))
}

// What someone knows after these lines of a scene at this hour.
fn Model.known(self, who: Int, hour: Int, lines: [Line]) -> Set<Int> {
  var known = Set<Int>()
  for scene in @scenes {
    if scene.hour < hour { known.add_all(@known(who, scene.hour, scene.lines)) }
  }

  for line in lines {
    is_given = line.verb is :witness | :says and line.hearers.has(who)
    is_deduced = line.verb == :deduces and line.actor == who and @follows(line.fact, known)
    if is_given or is_deduced { known.add(line.fact) }
  }

  known
}

fn Model.within_reach(self, shown: Set<Int>) -> Set<Int> {
  var reached = copy shown
  for _ in 0..facts {
    for fact in 0..facts {
      if @follows(fact, reached) { reached.add(fact) }
    }
  }

  reached
}

fn Model.is_used(self, fact: Int, steps_left: Int) -> Bool {
  steps_left > 0 and @rules.any(rule => {
    is_concluded = @scenes.any(scene => scene.lines.any(line => {
      line.fact == rule.fact and (line.verb == :deduces or (line.verb == :says and line.is_seen))
    }))

    rule.clues.has(fact) and (is_concluded or @is_used(rule.fact, steps_left - 1))
  })
}

fn Model.problems(self) -> List<Text> {
  var problems = List<Text>(), shown = Set<Int>()
  for scene in @scenes {
    for at, line in scene.lines {
      known = @known(line.actor, scene.hour, scene.lines[..at])
      if (line.verb is :says | :lies | :acts and not known.has(line.fact))
          or (line.verb == :deduces and not @follows(line.fact, known)) {
        problems.push("{line.place} premature knowledge")
      }

      if not line.is_seen or line.verb is :lies | :acts { continue }
      is_new = not shown.has(line.fact)
      is_announced = line.verb == :says and is_new and @rules.any(rule => rule.fact == line.fact)
      if (line.verb == :deduces or is_announced) and not @follows(line.fact, @within_reach(shown)) {
        problems.push("{line.place} unfair revelation")
      }

      if is_new and is_clue(line.fact) and not @is_used(line.fact, facts) {
        problems.push("{line.place} unused clue")
      }

      shown.add(line.fact)
    }
  }

  problems
}

fn knows_report(book: Book, who: Int, hour: Int) -> List<Text> {
  queries.knows(book, book.names.character("P{who}"), story_time.parse(clock(hour)))
}

test "check finds the problems that the model does" (seed: u32) {
  var rng = random.new(seed)
  novel = random_novel(edit rng)
  found = findings.find(manuscript.read(novel.files()))
  expect found.map(finding => "{finding.place} {finding.kind.label}") == Model(novel).problems()
}

test "knows lists what the model does, in any order of chapters" (seed: u32) {
  var rng = random.new(seed)
  novel = random_novel(edit rng)
  var files = novel.files()
  book = manuscript.read(files)
  rng.shuffle(edit files)
  reordered = manuscript.read(files)
  hour = rng.below(hours)
  for who in 0..people {
    report = knows_report(book, who, hour)
    learned = report[1..].filter(line => not line.contains("lied"))
    expect learned.map(line => Text(line.last_bytes(2))).sorted()
      == Model(novel).known(who, hour + 1, []).map(fact => "f{fact}").sorted()
    expect knows_report(reordered, who, hour) == report
  }
}

test "a damaged manuscript is checked or refused, with no crash or hang" (
  seed: u32,
  position: u16,
  inserted: Text,
) {
  var rng = random.new(seed)
  whole = random_novel(edit rng).files().map(file => file.text).join("\n")
  at = Int(position) % whole.size
  text = whole[..at] + inserted + whole[min(at + rng.below(4), whole.size)..]
  _ = tasks.isolated(limits: tasks.Limits { cpu: :total(1s), memory: 1 << 28 }, () => {
    book = manuscript.read([File { name: "book", text }]) catch _ { return 0 }
    findings.find(book).size
  })
}

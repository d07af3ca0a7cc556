// Writes random manuscripts, and compares the reports on them with a slow model of the README's
// rules. The model calls none of the program's code.
import random
import tasks
import ./findings
import ./manuscript { Book, File }
import ./queries
import ./story_time

// There are few of each, so that tags often meet and scenes are often simultaneous.
const people = 3
const facts = 6
const hours = 4

type Verb = witness | says | lies | deduces | acts | narrates

data Rule { fact: Int, clues: List<Int> }
data Line { verb: Verb, actor: Int, hearers: List<Int>, fact: Int, is_seen: Bool, number: Int }
data Chapter { name: Text, hour: Int, lines: List<Line>, text: Text }
data Novel { rules: List<Rule>, chapters: List<Chapter> }

fn random_novel(edit rng: random.Rng) -> Novel {
  var novel = Novel { rules: [], chapters: [] }
  for _ in 0..rng.below(8) {
    fact = rng.below(facts)
    var clues = List<Int>()
    for _ in 0..=rng.below(3) { clues.push((fact + 1 + rng.below(facts - 1)) % facts) }
    novel.rules.push(Rule { fact, clues })
  }

  for index in 0..rng.below(8) {
    novel.chapters.push(random_chapter(edit rng, novel.rules, "ch{index}"))
  }

  novel
}

fn random_chapter(edit rng: random.Rng, rules: [Rule], name: Str) -> Chapter {
  hour = rng.below(hours)
  is_offstage = rng.below(5) == 0
  var tags: List<Text> = ["@{if is_offstage { "offstage" } else { "scene" }} 1931-10-03 0{hour}:00"]
  var present = List<Int>(), lines = List<Line>()
  for _ in 0..rng.below(12) {
    actor = rng.below(people)
    if not present.has(actor) {
      present.push(actor)
      tags.push("@present P{actor}")
    }

    verb = Verb.all[rng.below(if is_offstage { 5 } else { 6 })]
    fact = rng.below(facts)
    if verb == :deduces and not rules.any(rule => rule.fact == fact) { continue }  // It's refused.
    others = present.filter(who => who != actor)
    is_private = rng.below(2) == 0 and not others.is_empty()
    is_hidden = verb != :narrates and rng.below(5) == 0
    (subject, hearers): (Text, List<Int>) = match verb {
      :witness if is_private => ("P{actor}:", [actor])
      :witness => ("", present)
      :says | :lies if is_private => ("P{actor} to P{others[0]}:", [others[0]])
      :says | :lies => ("P{actor}:", others)
      :deduces | :acts => ("P{actor}:", [])
      :narrates => ("", [])
    }

    tags.push("@{if is_hidden { "hidden " } else { "" }}{verb.name} {subject} f{fact}")
    is_seen = not is_hidden and not is_offstage
    lines.push(Line { verb, actor, hearers, fact, is_seen, number: tags.size })
    if rng.below(4) == 0 {
      present.retain(who => who != actor)
      tags.push("@leaves P{actor}")
    }
  }

  Chapter { name, hour, lines, text: tags.join("\n") }
}

// The facts with even numbers are clues.
fn Novel.files(self) -> List<File> {
  var tags = List<Text>()
  for who in 0..people { tags.push("@character P{who}") }
  for fact in 0..facts {
    tags.push(if fact % 2 == 0 { "@clue f{fact}" } else { "@fact f{fact}" })
  }

  for rule in @rules {
    tags.push("@deduction f{rule.fact}: {rule.clues.map(clue => "f{clue}").join(", ")}")
  }

  @chapters.map(chapter => File { name: chapter.name, text: chapter.text })
    + [File { name: "cast", text: tags.join("\n") }]
}

fn Novel.follows(self, fact: Int, known: Set<Int>) -> Bool {
  @rules.any(rule => rule.fact == fact and rule.clues.all(clue => known.has(clue)))
}

// What someone knows after these lines of a scene at this hour.
fn Novel.known(self, who: Int, hour: Int, lines: [Line]) -> Set<Int> {
  var known = Set<Int>()
  for chapter in @chapters {
    if chapter.hour < hour { known.add_all(@known(who, chapter.hour, chapter.lines)) }
  }

  for line in lines {
    is_given = line.verb is :witness | :says and line.hearers.has(who)
    is_deduced = line.verb == :deduces and line.actor == who and @follows(line.fact, known)
    if is_given or is_deduced { known.add(line.fact) }
  }

  known
}

fn Novel.within_reach(self, shown: Set<Int>) -> Set<Int> {
  var reached = copy shown
  for _ in 0..facts {
    for fact in 0..facts {
      if @follows(fact, reached) { reached.add(fact) }
    }
  }

  reached
}

fn Novel.is_used(self, fact: Int, steps_left: Int) -> Bool {
  steps_left > 0 and @rules.any(rule => {
    is_concluded = @chapters.any(chapter => chapter.lines.any(line => {
      line.fact == rule.fact and (line.verb == :deduces or (line.verb == :says and line.is_seen))
    }))

    rule.clues.has(fact) and (is_concluded or @is_used(rule.fact, steps_left - 1))
  })
}

fn Novel.problems(self) -> List<Text> {
  var problems = List<Text>(), shown = Set<Int>()
  for chapter in @chapters {
    for at, line in chapter.lines {
      place = "{chapter.name}:{line.number}"
      known = @known(line.actor, chapter.hour, chapter.lines[..at])
      if (line.verb is :says | :lies | :acts and not known.has(line.fact))
          or (line.verb == :deduces and not @follows(line.fact, known)) {
        problems.push("{place} premature knowledge")
      }

      if not line.is_seen or line.verb is :lies | :acts { continue }
      is_new = not shown.has(line.fact)
      is_announced = line.verb == :says and is_new and @rules.any(rule => rule.fact == line.fact)
      if (line.verb == :deduces or is_announced) and not @follows(line.fact, @within_reach(shown)) {
        problems.push("{place} unfair revelation")
      }

      if is_new and line.fact % 2 == 0 and not @is_used(line.fact, facts) {
        problems.push("{place} unused clue")
      }

      shown.add(line.fact)
    }
  }

  problems
}

fn knows_report(book: Book, who: Int, hour: Int) -> List<Text> {
  queries.knows(book, book.names.character("P{who}"), story_time.parse("1931-10-03 0{hour}:00"))
}

test "check finds the problems that the model does" (seed: u32) {
  var rng = random.new(seed)
  novel = random_novel(edit rng)
  found = findings.find(manuscript.read(novel.files()))
  expect found.map(finding => "{finding.place} {finding.kind.label}") == novel.problems()
}

test "knows lists what the model does, in any order of chapters" (seed: u32) {
  var rng = random.new(seed)
  novel = random_novel(edit rng)
  var files = novel.files()
  book = manuscript.read(files)
  rng.shuffle(edit files)
  reordered = manuscript.read(files)
  hour = rng.below(hours)
  for who in 0..people {
    report = knows_report(book, who, hour)
    learned = report[1..].filter(line => not line.contains("lied"))
    expect learned.map(line => Text(line.last_bytes(2))).sorted()
      == novel.known(who, hour + 1, []).map(fact => "f{fact}").sorted()
    expect knows_report(reordered, who, hour) == report
  }
}

test "a damaged manuscript is checked or refused, with no crash or hang" (
  seed: u32,
  position: u16,
  inserted: Text,
) {
  var rng = random.new(seed)
  whole = random_novel(edit rng).files().map(file => file.text).join("\n")
  at = Int(position) % whole.size
  text = whole[..at] + inserted + whole[min(at + rng.below(4), whole.size)..]
  _ = tasks.isolated(limits: tasks.Limits { cpu: :total(1s), memory: 1 << 28 }, () => {
    book = manuscript.read([File { name: "book", text }]) catch _ { return 0 }
    findings.find(book).size
  })
}

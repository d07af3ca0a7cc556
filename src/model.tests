// Compares the reports on random manuscripts with a slow model of the README's rules. The model
// calls none of the program's code.
import random
import tasks
import ./findings
import ./manuscript { Book }
import ./novels {
  Line, Refutation, Rule, Scene, clock, facts, falsehoods, hours, is_clue, is_false, people,
  random_novel, title,
}
import ./passes/scanning { File }
import ./queries
import ./story_time

// The lists are in page order.
data Model { rules: List<Rule>, refutations: List<Refutation>, scenes: List<Scene> }

fn Model.new(novel: novels.Novel) -> Model {
  Model {
    rules: novel.chapters.flat_map(chapter => chapter.rules),
    refutations: novel.chapters.flat_map(chapter => chapter.refutations),
    scenes: novel.chapters.flat_map(chapter => chapter.scenes),
  }
}

fn Model.follows(self, fact: Int, known: Set<Int>) -> Bool {
  @rules.any(rule => rule.fact == fact and rule.clues.all(clue => known.has(clue)))
}

fn Model.refuters(self, fact: Int) -> List<Int> {
  Set.of(@refutations.filter(it => it.refuted.has(fact)).map(it => it.fact)).keys()
}

fn Model.is_refuted(self, fact: Int, known: Set<Int>) -> Bool {
  @refutations.any(it => known.has(it.fact) and it.refuted.has(fact))
}

fn Model.drop_refuted(self, edit known: Set<Int>) {
  known = known.filter(fact => not @is_refuted(fact, known))
}

// What someone knows or believes after these lines of a scene at this hour.
fn Model.known(self, who: Int, hour: Int, lines: [Line]) -> Set<Int> {
  var known = Set<Int>()
  for scene in @scenes {
    if scene.hour < hour { known.add_all(@known(who, scene.hour, scene.lines)) }
  }

  @drop_refuted(edit known)
  for line in lines {
    is_given = line.hearers.has(who) and (line.verb != :lies or is_false(line.fact))
    is_deduced = line.verb == :deduces and line.actor == who and @follows(line.fact, known)
    if is_given or is_deduced {
      known.add(line.fact)
      @drop_refuted(edit known)
    }
  }

  known
}

fn Model.within_reach(self, shown: Set<Int>) -> Set<Int> {
  var reached = copy shown
  for _ in 0..facts {
    for fact in 0..facts {
      if @follows(fact, reached) { reached.add(fact) }
    }
  }

  reached
}

fn Model.leads_to(self, clue: Int, fact: Int, steps_left: Int) -> Bool {
  steps_left > 0 and @rules.any(rule => {
    rule.clues.has(clue) and (rule.fact == fact or @leads_to(rule.fact, fact, steps_left - 1))
  })
}

fn Model.is_used(self, clue: Int) -> Bool {
  @scenes.any(scene => scene.lines.any(line => {
    is_concluded = line.verb == :deduces or (line.verb == :says and line.is_seen)
    (is_concluded and line.fact != clue and @leads_to(clue, line.fact, facts + falsehoods))
      or (shows(line) and @refuters(line.fact).has(clue))
  }))
}

// The clues that are lacking from the first of the nearest ways to deduce a fact.
fn Model.lacked(self, fact: Int, known: Set<Int>) -> List<Int> {
  for count in 0..facts {
    for rule in @rules {
      lacked = rule.clues.filter(clue => not known.has(clue))
      if rule.fact == fact and lacked.size == count { return lacked }
    }
  }

  []
}

// Of the facts that have been shown, those that count when this person makes a revelation. The
// lines are those of the scene so far.
fn counted_for(revealer: Int, shown_before_scene: Set<Int>, lines: [Line]) -> Set<Int> {
  var seen = copy shown_before_scene
  for line in lines {
    is_own_word = line.verb == :says and line.actor == revealer and is_clue(line.fact)
    if shows(line) and not is_own_word { seen.add(line.fact) }
  }

  seen
}

fn shows(line: Line) -> Bool {
  line.is_seen and line.verb != :acts and (line.verb != :lies or is_false(line.fact))
}

// A line, and all that came of it.
data Entry {
  line: Line,
  hour: Int,
  learners: List<Int>,
  actor_knows: Set<Int>,
  actor_lacks: List<Int>,  // This is empty if the line is stale.
  stale: Int?,
  reader_lacks: List<Int>,
  shown_before: Set<Int>,
  is_first_showing: Bool,
}

fn Model.page_order(self) -> List<Entry> {
  var entries = List<Entry>(), shown = Set<Int>()
  for scene in @scenes {
    shown_before_scene = copy shown
    for at, line in scene.lines {
      learners = (line.hearers + [line.actor].filter(who => not line.hearers.has(who)))
        .filter(who => not @known(who, scene.hour, scene.lines[..at]).has(line.fact))
        .filter(who => @known(who, scene.hour, scene.lines[..at + 1]).has(line.fact))
      known = @known(line.actor, scene.hour, scene.lines[..at])
      var actor_lacks: List<Int> = match line.verb {
        :lies if is_false(line.fact) => if @is_refuted(line.fact, known) {
          []
        } else {
          @refuters(line.fact)
        }
        :says | :lies | :acts => [line.fact].filter(fact => not known.has(fact))
        :deduces => @lacked(line.fact, known)
        :witness | :narrates => []
      }

      relied_on: List<Int> = if line.verb is :says | :acts | :deduces {
        [line.fact] + actor_lacks
      } else {
        []
      }

      stale = relied_on.first_where(fact => @is_refuted(fact, known))
      if stale is not none { actor_lacks.clear() }
      is_shown = shows(line)
      is_first_showing = is_shown and not shown.has(line.fact)
      var reader_lacks = List<Int>()
      is_revealed =
        (line.verb == :deduces and is_shown) or (line.verb == :says and is_first_showing)
      if is_revealed and not is_false(line.fact) {
        seen = counted_for(line.actor, shown_before_scene, scene.lines[..at])
        reader_lacks = @lacked(line.fact, @within_reach(seen))
      }

      entries.push(Entry {
        line,
        hour: scene.hour,
        learners,
        actor_knows: known,
        actor_lacks,
        stale,
        reader_lacks,
        shown_before: shown,
        is_first_showing,
      })

      if is_shown { shown.add(line.fact) }
    }
  }

  entries
}

fn Model.story_order(self) -> List<Entry> {
  @page_order().sorted_by(entry => (entry.hour, entry.line.place.cut(':').0))
}

fn Model.check(self) -> List<Text> {
  var lines = List<Text>()
  entries = @page_order()
  for entry in entries {
    line = entry.line
    if not entry.actor_lacks.is_empty() { lines += premature(entry, entries) }
    if entry.stale is some(falsehood) { lines += @stale(entry, falsehood, entries) }
    if not entry.reader_lacks.is_empty() { lines += unfair(entry, entries) }
    if entry.is_first_showing and is_clue(line.fact) and not @is_used(line.fact) {
      lines.push(
        "{line.place}: unused clue: \"f{line.fact}\" is planted here, and nothing is ever deduced from it"
      )
    }

    is_exposed = @refuters(line.fact).any(fact => first_showing(entries, fact) is not none)
    if entry.is_first_showing and is_false(line.fact) and not is_exposed {
      lines.push(
        "{line.place}: unexposed falsehood: the reader is shown \"f{line.fact}\" here, and never anything that refutes it"
      )
    }
  }

  count = lines.count(line => not line.starts_with(" "))
  problems = if count == 0 { "No problems" } else { counted(count, "problem") }
  lines + ["{problems} in {counted(@scenes.size, "scene")}."]
}

fn premature(entry: Entry, entries: [Entry]) -> List<Text> {
  line = entry.line
  verb = match line.verb {
    :lies => "lies about"
    :acts => "acts on"
    else => line.verb.name
  }

  lack: Text = match line.verb {
    :deduces => quoted(entry.actor_lacks)
    :lies if is_false(line.fact) => "it's false"
    else => "it"
  }

  notes = entry.actor_lacks.map(fact => {
    lessons = entries.filter(other => other.line.fact == fact and other.learners.has(line.actor))
    match lessons.min_by(lesson => lesson.hour) {
      some(first) =>
        "  P{line.actor} doesn't learn \"f{fact}\" until {first.line.place}, at {clock(first.hour)}"
      none => "  P{line.actor} never learns \"f{fact}\""
    }
  })

  [
    "{line.place}: premature knowledge: P{line.actor} {verb} \"f{line.fact}\" at {clock(entry.hour)} without knowing {lack}",
  ] + notes
}

fn Model.stale(self, entry: Entry, falsehood: Int, entries: [Entry]) -> List<Text> {
  who = entry.line.actor
  known_refuters = @refuters(falsehood).filter(fact => entry.actor_knows.has(fact))
  lessons = entries.filter(other => known_refuters.has(other.line.fact) and other.learners.has(who))
  first = lessons.min_by(lesson => lesson.hour) else panic("they learned one of them")
  [
    "{entry.line.place}: stale belief: P{who} relies on \"f{falsehood}\" at {clock(entry.hour)}, knowing it's false",
    "  P{who} learns \"f{first.line.fact}\" at {first.line.place}, at {clock(first.hour)}",
  ]
}

fn unfair(entry: Entry, entries: [Entry]) -> List<Text> {
  notes = entry.reader_lacks.map(fact => match first_showing(entries, fact) {
    some(place) if entry.shown_before.has(fact) =>
      "  the reader only has \"f{fact}\" from P{entry.line.actor} in this scene, at {place}"
    some(place) => "  the reader isn't shown \"f{fact}\" until {place}"
    none => "  the reader is never shown \"f{fact}\""
  })

  [
    "{entry.line.place}: unfair revelation: \"f{entry.line.fact}\" relies on {quoted(entry.reader_lacks)}, which the reader hasn't seen",
  ] + notes
}

fn Model.knows(self, who: Int, until: Int?) -> List<Text> {
  last_hour = until else hours
  entries = @story_order().filter(entry => entry.hour <= last_hour)
  known = @known(who, last_hour + 1, [])
  var lessons = List<Entry>()
  for entry in entries {
    is_listed = lessons.any(lesson => lesson.line.fact == entry.line.fact)
    if entry.learners.has(who) and not is_listed { lessons.push(entry) }
  }

  when = if until is none { "By the end" } else { "As of {clock(last_hour)}" }
  var lines: List<Text> = [
    "{when}, P{who} knows {counted(known.count(fact => not is_false(fact)), "fact")}.",
  ]
  lines += fact_table(about_facts(lessons))
  beliefs = lessons.filter(entry => is_false(entry.line.fact) and known.has(entry.line.fact))
  if not beliefs.is_empty() {
    lines += ["P{who} believes these, which are false:"] + fact_table(beliefs)
  }

  lies = about_facts(entries).filter(entry => {
    entry.line.verb == :lies and entry.line.hearers.has(who) and not known.has(entry.line.fact)
  })

  if lies.is_empty() { return lines }
  lines + ["P{who} has been lied to about these, and doesn't know the truth:"] + fact_table(lies)
}

fn Model.reader(self) -> List<Text> {
  showings = @page_order().filter(entry => entry.is_first_showing)
  (truths, untruths) = (about_facts(showings), showings.filter(entry => is_false(entry.line.fact)))
  lines = ["The reader is shown {counted(truths.size, "fact")}."] + fact_table(truths)
  if untruths.is_empty() { return lines }
  lines + ["The reader is shown these, which are false:"] + fact_table(untruths)
}

fn about_facts(entries: [Entry]) -> List<Entry> {
  entries.filter(entry => not is_false(entry.line.fact))
}

fn Model.trace(self, fact: Int) -> List<Text> {
  all = @story_order()
  entries = all.filter(entry => entry.line.fact == fact)
  showing = match first_showing(entries, fact) {
    some(place) => "The reader is first shown it at {place}."
    none => "The reader is never shown it."
  }

  lines = [title(fact)] + aligned(entries.map(entry => trace_row(entry))) + [showing]
  if not is_false(fact) { return lines }
  refuting = all.filter(entry => @refuters(fact).has(entry.line.fact))
  lines + Set.of(entries.flat_map(entry => entry.learners)).map(who => {
    match refuting.first_where(entry => entry.learners.has(who)) {
      some(end) => "P{who} believes it until {end.line.place}, at {clock(end.hour)}."
      none => "P{who} still believes it at the end."
    }
  })
}

fn trace_row(entry: Entry) -> List<Text> {
  line = entry.line
  var what = source(line), remarks = List<Text>()
  if line.verb != :witness and not line.hearers.is_empty() { what += " to {listed(line.hearers)}" }
  if not entry.learners.is_empty() { remarks.push("new to {listed(entry.learners)}") }
  if not entry.actor_lacks.is_empty() { remarks.push("premature") }
  if entry.stale is not none { remarks.push("stale") }
  if not line.is_seen { remarks.push("hidden from the reader") }
  if not remarks.is_empty() { what += " ({remarks.join("; ")})" }
  [clock(entry.hour), line.place, what]
}

fn first_showing(entries: [Entry], fact: Int) -> Text? {
  entries.first_where(entry => entry.is_first_showing and entry.line.fact == fact)?.line.place
}

fn fact_table(entries: [Entry]) -> List<Text> { aligned(entries.map(entry => fact_row(entry))) }

fn fact_row(entry: Entry) -> List<Text> {
  [clock(entry.hour), entry.line.place, source(entry.line), title(entry.line.fact)]
}

fn source(line: Line) -> Text {
  match line.verb {
    :witness => "witnessed by {listed(line.hearers)}"
    :says => "told by P{line.actor}"
    :lies => "lied about by P{line.actor}"
    :deduces => "deduced by P{line.actor}"
    :acts => "acted on by P{line.actor}"
    :narrates => "narrated"
  }
}

fn aligned(rows: [List<Text>]) -> List<Text> {
  rows.map(row => {
    var line = ""
    for column, cell in row {
      line += "  {cell.pad_end(rows.map(other => other[column].size).max() else 0)}"
    }

    Text(line.trim_end())
  })
}

fn counted(count: Int, noun: Str) -> Text {
  if count == 1 { "1 {noun}" } else { "{count} {noun}s" }
}

fn listed(some_people: [Int]) -> Text { some_people.map(who => "P{who}").join(", ") }

fn quoted(some_facts: [Int]) -> Text { some_facts.map(fact => "\"f{fact}\"").join(", ") }

fn knows_report(book: Book, who: Int, until: Int?) -> List<Text> {
  time = if until is some(hour) { story_time.parse(clock(hour)) } else { none }
  queries.knows(book, book.names.character("P{who}"), time)
}

test "check prints what the model does" (seed: u32) {
  var rng = random.new(seed)
  novel = random_novel(edit rng, each(false, true))
  book = manuscript.read(novel.files())
  expect findings.report(book.story, findings.find(book.story)) == Model(novel).check()
}

test "knows prints what the model does, in any order of chapters" (seed: u32) {
  var rng = random.new(seed)
  novel = random_novel(edit rng, each(false, true))
  var files = novel.files()
  book = manuscript.read(files)
  rng.shuffle(edit files)
  reordered = manuscript.read(files)
  until = if rng.chance(0.2) { none } else { some(rng.below(hours)) }
  for who in 0..people {
    report = knows_report(book, who, until)
    expect report == Model(novel).knows(who, until)
    expect knows_report(reordered, who, until) == report
  }
}

test "trace and reader print what the model does" (seed: u32) {
  var rng = random.new(seed)
  novel = random_novel(edit rng, each(false, true))
  book = manuscript.read(novel.files())
  fact = rng.below(novel.subjects)
  expect queries.trace(book, book.names.fact("f{fact}")) == Model(novel).trace(fact)
  expect queries.reader(book) == Model(novel).reader()
}

test "a damaged manuscript is checked or refused, with no crash or hang" (
  seed: u32,
  position: u16,
  inserted: Text,
) {
  var rng = random.new(seed)
  whole = random_novel(edit rng, each(false, true)).files().map(file => file.text).join("\n")
  before = whole.first_bytes(Int(position) % whole.size)
  text = before + inserted + whole.last_bytes(whole.size - before.size - rng.below(4))
  _ = tasks.isolated(limits: tasks.Limits { cpu: :total(1s), memory: 1 << 28 }, () => {
    book = manuscript.read([File { name: "book", text }]) catch _ { return 0 }
    findings.find(book.story).size
  })
}

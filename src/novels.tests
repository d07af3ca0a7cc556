// Writes random manuscripts that use every form of tag, and records what each tag means. Characters
// and facts are numbers here, and are called P0, P1… and f0, f1… in the text. Falsehoods are
// numbered after the facts.
import random { Rng }
import ./passes/scanning { File }

// There are few of each, so that tags often meet and scenes are often simultaneous. It takes four
// people for a speaker to name two listeners and leave someone out.
pub const people = 4
pub const facts = 6
pub const falsehoods = 3
pub const hours = 4

// Besides LF and CR, these are all that Unicode says must break a line.
pub const soft_breaks: List<Text> = ["\u{b}", "\u{c}", "\u{85}", "\u{2028}", "\u{2029}"]

pub type Verb = witness | says | lies | deduces | acts | narrates

pub data Rule { fact: Int, clues: List<Int> }
pub data Refutation { fact: Int, refuted: List<Int> }

// What one tag does to one of its facts.
pub data Line { verb: Verb, actor: Int, hearers: List<Int>, fact: Int, is_seen: Bool, place: Text }

pub data Scene { hour: Int, lines: List<Line> }

pub data Chapter {
  name: Text,
  line_ending: Text = "\n",
  text: List<Text> = [],  // Each item is a numbered line, which may have soft breaks in it.
  rules: List<Rule> = [],
  refutations: List<Refutation> = [],
  scenes: List<Scene> = [],
}

// `subjects` counts its facts and its falsehoods.
pub data Novel { chapters: List<Chapter>, subjects: Int }

data Declaration { tag: Text, rule: Rule? = none, refutation: Refutation? = none }

type Writer {
  rng: Rng,
  subjects: Int,
  rules: List<Rule>,
  undeclared: List<Declaration>,
  chapter: Chapter = Chapter { name: "" },
  present: List<Int> = [],
  last_hour: Int? = none,  // That of the scene before, if a gap may count from it.
}

pub fn is_clue(fact: Int) -> Bool { fact % 2 == 0 and not is_false(fact) }

pub fn is_false(fact: Int) -> Bool { fact >= facts }

pub fn title(fact: Int) -> Text {
  if fact < 3 or fact == facts { "f{fact}" } else { "f{fact}: Seen, at 9:0{fact}" }
}

pub fn clock(hour: Int) -> Text { "1931-10-03 0{hour}:00" }

pub fn Novel.files(self) -> List<File> {
  @chapters.map(chapter => File {
    name: chapter.name,
    text: chapter.text.join(chapter.line_ending),
  })
}

pub fn random_novel(edit rng: Rng, has_falsehoods: Bool) -> Novel {
  subjects = if has_falsehoods { facts + falsehoods } else { facts }
  var undeclared = random_declarations(edit rng)
  if has_falsehoods { undeclared += random_falsehoods(edit rng) }
  rng.shuffle(edit undeclared)
  rules = undeclared.filter_map(declaration => declaration.rule)
  var writer = Writer { rng: random.new(rng.next()), subjects, rules, undeclared }
  var chapters = List<Chapter>()
  last = rng.below(5)
  for index in 0..=last {
    line_ending: Text = ["\n", "\r\n", "\r"][rng.below(3)]
    writer.chapter = Chapter { name: "ch{index}", line_ending }
    writer.last_hour = none
    for _ in 0..rng.below(4) { writer.write_scene() }
    while index == last and not writer.undeclared.is_empty() { writer.declare() }
    chapters.push(writer.chapter)
  }

  rng.shuffle(edit chapters)
  Novel { chapters, subjects }
}

// The numbered lines of a whole novel, as if it were in one file.
pub fn random_lines(edit rng: Rng, has_falsehoods: Bool) -> List<Text> {
  random_novel(edit rng, has_falsehoods).chapters.flat_map(chapter => chapter.text)
}

// Returns the position of one of the lines that are wanted, or none if there aren't any.
pub fn pick_line(edit rng: Rng, lines: [Text], is_wanted: fn(Str) -> Bool) -> Int? {
  wanted = List.filled_by(lines.size, at => at).filter(at => is_wanted(lines[at]))
  rng.choice(wanted)
}

fn random_declarations(edit rng: Rng) -> List<Declaration> {
  var all = List.filled_by(people, who => Declaration { tag: "@character P{who}" })
  for fact in 0..facts {
    all.push(Declaration { tag: "@{if is_clue(fact) { "clue" } else { "fact" }} {title(fact)}" })
  }

  for _ in 0..rng.below(8) {
    fact = rng.below(facts)
    var clues = List<Int>()
    for _ in 0..=rng.below(3) { clues.push((fact + 1 + rng.below(facts - 1)) % facts) }
    all.push(deduction(fact, clues))
  }

  all
}

fn random_falsehoods(edit rng: Rng) -> List<Declaration> {
  var all = List<Declaration>()
  for falsehood in facts..facts + falsehoods {
    all.push(Declaration { tag: "@falsehood {title(falsehood)}" })
    for _ in 0..=rng.below(2) {
      fact = rng.below(facts)
      refuted: List<Int> = [falsehood] + List.filled_by(rng.below(2), _ => any_falsehood(edit rng))
      all.push(Declaration {
        tag: "@refutes f{fact}: {fact_list(refuted)}",
        refutation: Refutation { fact, refuted },
      })
    }

    for _ in 0..rng.below(3) {
      clues = List.filled_by(1 + rng.below(3), _ => {
        if rng.chance(0.5) { any_falsehood(edit rng) } else { rng.below(facts) }
      })

      if not clues.has(falsehood) { all.push(deduction(falsehood, clues)) }
    }
  }

  all
}

fn any_falsehood(edit rng: Rng) -> Int { facts + rng.below(falsehoods) }

fn deduction(fact: Int, clues: [Int]) -> Declaration {
  Declaration {
    tag: "@deduction f{fact}: {fact_list(clues)}",
    rule: Rule { fact, clues: Set.of(clues).keys() },
  }
}

fn fact_list(some_facts: [Int]) -> Text { some_facts.map(fact => "f{fact}").join(", ") }

// Declarations and prose may come before any line, even in the middle of a scene.
fn Writer.write(edit self, line: Str) {
  if @rng.chance(0.3) { @declare() }
  if @rng.chance(0.2) { @put(["", "#1 suspect", "\\@leaves P0"][@rng.below(3)]) }
  @put(line)
}

fn Writer.put(edit self, line: Str) {
  if @chapter.text.is_empty() or @rng.chance(0.8) { return @chapter.text.push(line) }
  soft_break = soft_breaks[@rng.below(soft_breaks.size)]
  @chapter.text[@chapter.text.size - 1] += soft_break + line
}

fn Writer.declare(edit self) {
  declaration = @undeclared.pop() else return
  @put(declaration.tag)
  if declaration.rule is some(rule) { @chapter.rules.push(rule) }
  if declaration.refutation is some(refutation) { @chapter.refutations.push(refutation) }
}

// Picks one to three, which may repeat.
fn Writer.some_of(edit self, choices: [Int]) -> List<Int> {
  var picked = List<Int>()
  for _ in 0..=@rng.below(3) { picked.push(choices[@rng.below(choices.size)]) }
  picked
}

// Names are in either case, and a few have a soft hyphen.
fn Writer.spell(edit self, letters: Str, numbers: [Int]) -> Text {
  numbers
    .map(number => {
      "{Char(letters[@rng.below(2)])}{if @rng.chance(0.05) { "\u{ad}" } else { "" }}{number}"
    })
    .join(", ")
}

// Gives a scene's time as a gap in half of the cases that allow one.
fn Writer.spell_time(edit self, hour: Int) -> Text {
  before = replace(edit @last_hour, hour) else return clock(hour)
  if before > hour or @rng.chance(0.5) { return clock(hour) }
  gap = hour - before
  forms: List<Text> = ["+{gap}h", "+{gap * 60}m", "+0d{gap / 2}h{(gap - gap / 2) * 60}m"]
  forms[@rng.below(forms.size)]
}

fn Writer.write_scene(edit self) {
  if @rng.chance(0.3) {
    is_heading = @rng.chance(0.5)
    @write(if is_heading { "## Later" } else { "* * *" })
    if is_heading { @last_hour = none }
  }

  hour = @rng.below(hours)
  is_offstage = @rng.chance(0.2)
  setting = if @rng.chance(0.5) { " The library: again" } else { "" }
  time = @spell_time(hour)
  @write("@{if is_offstage { "offstage" } else { "scene" }} {time}{setting}")
  @present.clear()
  var lines = List<Line>()
  for _ in 0..@rng.below(12) {
    if @present.is_empty() or @rng.chance(0.4) {
      arriving = @some_of(List.filled_by(people, who => who))
      @write("@present {@spell("Pp", arriving)}")
      for who in arriving { @present.push_unique(who) }
    }

    if @rng.chance(0.05) {
      @write("Chapter and verse, she said.")
      @last_hour = none
    }

    is_explanation = not @rules.is_empty() and @rng.chance(0.3)
    lines += if is_explanation { @write_explanation(is_offstage) } else { @write_any(is_offstage) }
    if @rng.chance(0.25) {
      leaving = @some_of(@present)
      @write("@leaves {@spell("Pp", leaving)}")
      @present.retain(who => not leaving.has(who))
    }
  }

  @chapter.scenes.push(Scene { hour, lines })
}

fn Writer.someone(edit self) -> Int { @present[@rng.below(@present.size)] }

// A detective goes through the clues of a deduction, with some help, and then reveals its fact.
fn Writer.write_explanation(edit self, is_offstage: Bool) -> List<Line> {
  rule = copy @rules[@rng.below(@rules.size)]
  detective = @someone()
  var lines = List<Line>()
  for clue in rule.clues {
    speaker = if @rng.chance(0.7) { detective } else { @someone() }
    lines += @write_event(:says, speaker, [clue], is_offstage)
  }

  verb: Verb = if @rng.chance(0.5) { :deduces } else { :says }
  lines + @write_event(verb, detective, [rule.fact], is_offstage)
}

fn Writer.write_any(edit self, is_offstage: Bool) -> List<Line> {
  verb = Verb.all[@rng.below(if is_offstage { 5 } else { 6 })]
  deducible = @rules.map(rule => rule.fact)
  count = if verb == :narrates { facts } else { @subjects }  // Nobody can narrate a falsehood.
  choices = if verb == :deduces { deducible } else { List.filled_by(count, fact => fact) }
  if choices.is_empty() { return [] }  // A @deduces would be refused.
  about = @some_of(choices)
  actor = @someone()
  @write_event(verb, actor, about, is_offstage)
}

fn Writer.write_event(
  edit self,
  verb: Verb,
  actor: Int,
  about: [Int],
  is_offstage: Bool,
) -> List<Line> {
  name = @spell("Pp", [actor])
  in_earshot = @present.filter(who => verb == :witness or who != actor)
  is_private = @rng.chance(0.5) and not in_earshot.is_empty()
  named = if is_private { @some_of(in_earshot) } else { in_earshot }
  subject: Text = match verb {
    :witness if is_private => "{@spell("Pp", named)}:"
    :witness | :narrates => ""
    :says | :lies if is_private => "{name} to {@spell("Pp", named)}:"
    :says | :lies | :deduces | :acts => "{name}:"
  }

  is_hidden = verb != :narrates and @rng.chance(0.2)
  @write("@{if is_hidden { "hidden " } else { "" }}{verb.name} {subject} {@spell("fF", about)}")
  about.map(fact => Line {
    verb,
    actor,
    hearers: if verb is :witness | :says | :lies { Set.of(named).keys() } else { [] },
    fact,
    is_seen: not is_hidden and not is_offstage,
    place: "{@chapter.name}:{@chapter.text.size}",
  })
}

// Finds a book's problems, and words them for its authors.
part proofs/findings

import ./fairness
import ./knowledge { Slip, Stale }
import ./payoffs
import ./story { Character, Fact, Place, Story }
import ./story_time { StoryTime }
import ./timeline { Step }
import ./verdict

pub table Kind | label: Str {
  premature    | "premature knowledge"
  stale        | "stale belief"
  unfair       | "unfair revelation"
  unused       | "unused clue"
  unexposed    | "unexposed falsehood"
}

pub data Finding { kind: Kind, place: Place, message: Text, notes: List<Text> }

// A step at which someone learns a fact.
data Lesson {
  time: StoryTime,
  place: Place,
  page_order: Int,  // This only breaks a tie, so that a note names the lesson that's printed first.
}

// The earliest step, in story order, at which each character learns each fact.
type Lessons = Map<(Character, Fact), Lesson>

// The findings are in page order.
pub fn find(story: Story) -> List<Finding> {
  claim verdict.are_reported(story, verdict.problems(story, story.pages().size), result)

  steps = timeline.in_page_order(story)
  lessons = first_lessons(steps)
  showings = first_showings(steps)
  unused_clues = payoffs.unused_clues(story)

  proof shown_facts(story, steps, showings)
  var findings = List<Finding>()
  for nth, step in steps {
    invariant verdict.are_reported(story, verdict.problems(story, nth), findings)

    prove timeline.is_step(story, nth, step)
    prove story.pages().get(nth) == step.event
    prove verdict.has_problem(story, nth, :premature) == step.outcome.is_premature()
    prove verdict.has_problem(story, nth, :stale) == step.outcome.is_stale()
    prove verdict.has_problem(story, nth, :unfair) == not step.reading.missing.is_empty()
    prove verdict.has_problem(story, nth, :unused)
      == (step.reading.is_first_showing and unused_clues.has(step.event.fact))
    prove verdict.has_problem(story, nth, :unexposed)
      == (step.reading.is_first_showing and is_unexposed(story, step.event.fact, showings))
    if step.outcome.slip is some(slip) { findings.push(slipped(step, slip, lessons)) }
    if not step.reading.missing.is_empty() { findings.push(unfair(step, showings)) }
    if step.reading.is_first_showing and unused_clues.has(step.event.fact) {
      findings.push(unused(step))
    }

    if step.reading.is_first_showing and is_unexposed(story, step.event.fact, showings) {
      findings.push(unexposed(step))
    }
  }

  findings
}

pub fn report(story: Story, findings: [Finding]) -> List<Text> {
  // Each finding gets its line, and the only others are its notes and the total.
  claim every finding in findings { result.has(headline(finding)) }
  claim result.size == findings.sum(finding => 1 + finding.notes.size) + 1

  var lines = List<Text>()
  for at, finding in findings {
    invariant every done in findings[..at] { lines.has(headline(done)) }
    invariant lines.size == findings[..at].sum(done => 1 + done.notes.size)

    lines.push(headline(finding))
    lines += finding.notes.map(note => "  {note}")
  }

  problems = if findings.is_empty() {
    "No problems"
  } else {
    findings.size.with_noun("problem", "problems")
  }

  lines + ["{problems} in {story.scenes.size.with_noun("scene", "scenes")}."]
}

fn headline(finding: Finding) -> Text { "{finding.place}: {finding.kind.label}: {finding.message}" }

// It's the time and place of a step that teaches them the fact, and no such step is earlier in the
// story. It's none only if there's no such step.
spec fn is_first_lesson(steps: [Step], who: Character, fact: Fact, lesson: Lesson?) -> Bool {
  Lesson { time, place, .. } = lesson
    else return every step in steps { not step.teaches(who, fact) }
  (any step in steps {
    step.teaches(who, fact) and step.time == time and step.event.place == place
  })
    and every step in steps {
      if step.teaches(who, fact) { time <= step.time }
    }
}

fn first_lessons(steps: [Step]) -> Lessons {
  claim every who: Character {
    every fact: Fact { is_first_lesson(steps, who, fact, result.get((who, fact))) }
  }

  var lessons: Lessons = Map()
  for at, step in steps {
    // The map is right for the steps so far. The next loop adds this one, a learner at a time.
    invariant every who: Character {
      every fact: Fact {
        is_first_lesson(steps[..at], who, fact, lessons.get((who, fact)))
      }
    }

    for nth, who in step.outcome.learners {
      invariant every other: Character {
        every fact: Fact {
          if fact == step.event.fact and step.outcome.learners[..nth].has(other) {
            is_first_lesson(steps[..at + 1], other, fact, lessons.get((other, fact)))
          } else {
            is_first_lesson(steps[..at], other, fact, lessons.get((other, fact)))
          }
        }
      }

      key = (who, step.event.fact)
      if lessons.get(key) is some(first) and first.time <= step.time { continue }
      lessons[key] = Lesson { time: step.time, place: step.event.place, page_order: at }
    }
  }

  lessons
}

fn first_showings(steps: [Step]) -> Map<Fact, Place> {
  claim every step in steps {
    if step.reading.is_first_showing { result.has(step.event.fact) }
  }

  claim every fact, place in result {
    any step in steps {
      step.reading.is_first_showing and step.event.fact == fact and step.event.place == place
    }
  }

  firsts = steps.filter(step => step.reading.is_first_showing)
  Map.of(firsts, step => (step.event.fact, step.event.place))
}

fn is_unexposed(story: Story, fact: Fact, showings: Map<Fact, Place>) -> Bool {
  story.is_false(fact) and not story.refuters_of(fact).any(refuter => showings.has(refuter))
}

fn slipped(step: Step, slip: Slip, lessons: Lessons) -> Finding {
  match slip {
    :missing(clues) if step.event.action is :deduce(_) =>
      premature(step, quoted(clues), clues, lessons)
    :missing(facts) => premature(step, "it", facts, lessons)
    :unwitting_lie(refuters) => premature(step, "it's false", refuters, lessons)
    :stale(belief) => stale(step, belief, lessons)
  }
}

// The message ends "without knowing" and then `lack`. Each fact that's `needed` gets a note.
fn premature(step: Step, lack: Str, needed: [Fact], lessons: Lessons) -> Finding {
  (who, verb) = match step.event.action {
    :say(who, _) => (who, "says")
    :lie(who, _) => (who, "lies about")
    :act(who) => (who, "acts on")
    :deduce(who) => (who, "deduces")
    :witness(_) | :narrate => panic("only an event with an actor can lack knowledge")
  }

  Finding {
    kind: :premature,
    place: step.event.place,
    message: "{who} {verb} \"{step.event.fact}\" at {step.time} without knowing {lack}",
    notes: needed.map(fact => match lessons.get((who, fact)) {
      some(first) => "{who} doesn't learn \"{fact}\" until {first.place}, at {first.time}"
      none => "{who} never learns \"{fact}\""
    }),
  }
}

fn stale(step: Step, belief: Stale, lessons: Lessons) -> Finding {
  who = belief.who
  learned = belief.refuters.map(fact => (fact, lessons[(who, fact)]))
  (refuter, first) = learned.min_by(((_, lesson)) => (lesson.time, lesson.page_order))
    else panic("it takes a refuting fact to see through a falsehood")
  Finding {
    kind: :stale,
    place: step.event.place,
    message: "{who} relies on \"{belief.falsehood}\" at {step.time}, knowing it's false",
    notes: ["{who} learns \"{refuter}\" at {first.place}, at {first.time}"],
  }
}

fn unfair(step: Step, showings: Map<Fact, Place>) -> Finding {
  revealer = match step.event.action {
    :say(who, _) | :deduce(who) => who
    :witness(_) | :narrate | :lie(_, _) | :act(_) => panic("a revelation is said or deduced")
  }

  Finding {
    kind: :unfair,
    place: step.event.place,
    message: "\"{step.event.fact}\" relies on {quoted(step.reading.missing)}, which the reader hasn't seen",
    notes: step.reading.missing.map(fact => match showings.get(fact) {
      some(place) if step.reading.only_said.has(fact) =>
        "the reader only has \"{fact}\" from {revealer} in this scene, at {place}"
      some(place) => "the reader isn't shown \"{fact}\" until {place}"
      none => "the reader is never shown \"{fact}\""
    }),
  }
}

fn unused(step: Step) -> Finding {
  Finding {
    kind: :unused,
    place: step.event.place,
    message: "\"{step.event.fact}\" is planted here, and nothing is ever deduced from it",
    notes: [],
  }
}

fn unexposed(step: Step) -> Finding {
  Finding {
    kind: :unexposed,
    place: step.event.place,
    message: "the reader is shown \"{step.event.fact}\" here, and never anything that refutes it",
    notes: [],
  }
}

fn quoted(facts: [Fact]) -> Text { facts.map(fact => "\"{fact}\"").join(", ") }

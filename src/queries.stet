// Answers an author's questions about one character, one fact or the reader.
part proofs/queries

import unicode
import ./knowing
import ./manuscript { Book }
import ./story { Action, Character, Event, Fact, Story }
import ./story_time { StoryTime }
import ./timeline { Step }

data Memory {
  facts: Map<Fact, Step>,    // What they know, and where they learned it.
  beliefs: Map<Fact, Step>,  // The falsehoods that they still believe, and where each began.
  lies: List<Step>,          // The lies that they've heard about facts that they don't know.
}

spec fn is_lie_to(event: Event, who: Character) -> Bool {
  event.action is :lie(_, listeners) and listeners.has(who)
}

fn recall(story: Story, who: Character, until: StoryTime?) -> Memory {
  claim every fact: Fact {
    result.facts.has(fact)
      == (not story.is_false(fact) and knowing.has_learned_by(story, until, who, fact))
  }

  claim every fact: Fact {
    result.beliefs.has(fact) == knowing.believes_by(story, until, who, fact)
  }

  claim every fact, step in result.facts {
    step.teaches(who, fact) and knowing.is_by(step.time, until)
  }

  claim every fact, step in result.beliefs {
    step.teaches(who, fact) and knowing.is_by(step.time, until)
  }

  claim every event: Event {
    (any step in result.lies { step.event == event })
      == (is_lie_to(event, who)
        and not story.is_false(event.fact)
        and not knowing.has_learned_by(story, until, who, event.fact)
        and happens_by(story, until, event))
  }

  // `learned` has both facts and falsehoods, even those that they no longer believe.
  var learned = Map<Fact, Step>(), lies = List<Step>()
  steps = timeline.in_story_order(story)
  for at, step in steps {
    invariant every fact: Fact {
      learned.has(fact) == is_taught(steps[..at], until, who, fact)
    }

    invariant every event: Event {
      (any lie in lies { lie.event == event })
        == (is_lie_to(event, who) and has_event(steps[..at], until, event))
    }

    if until is some(time) and step.time > time { continue }
    if step.outcome.learners.has(who) and not learned.has(step.event.fact) {
      learned[step.event.fact] = step
    }

    if step.event.action is :lie(_, listeners) and listeners.has(who) { lies.push(step) }
  }

  proof steps_tell_all(story, steps, until, who)
  lies.retain(step => not story.is_false(step.event.fact) and not learned.has(step.event.fact))
  prove every fact: Fact {
    learned.has(fact) == knowing.has_learned_by(story, until, who, fact)
  }

  prove every fact, step in learned { step.teaches(who, fact) and knowing.is_by(step.time, until) }
  facts = learned.filter((fact, _) => not story.is_false(fact))
  Memory { facts, beliefs: still_believed(story, learned), lies }
}

// Of all that someone has learned, the falsehoods that none of it refutes.
fn still_believed(story: Story, take learned: Map<Fact, Step>) -> Map<Fact, Step> {
  claim every fact: Fact {
    result.has(fact)
      == (story.is_false(fact)
        and (old learned).has(fact)
        and not any refuter in story.refuters_of(fact) { (old learned).has(refuter) })
  }

  claim every fact, step in result { (old learned).get(fact) == step }

  learned.filter((fact, _) => {
    story.is_false(fact) and not story.refuters_of(fact).any(refuter => learned.has(refuter))
  })
}

spec fn happens_by(story: Story, until: StoryTime?, event: Event) -> Bool {
  any scene in story.scenes { knowing.is_by(scene.time, until) and scene.events.has(event) }
}

// Lists what someone knows and believes once the scenes at `until` are over, or at the story's end.
pub fn knows(book: Book, who: Character, until: StoryTime?) -> List<Text> {
  Memory { facts, beliefs, lies } = recall(book.story, who, until)
  when = if until is some(time) { "As of {time}" } else { "By the end" }
  var lines: List<Text> = ["{when}, {who} knows {facts.size.with_noun("fact", "facts")}."]
  lines += columns(facts.map((_, step) => fact_row(book, step)))
  lines += section(book, "{who} believes these, which are false:", beliefs.values())
  lines + section(book, "{who} has been lied to about these, and doesn't know the truth:", lies)
}

// Lists each fact, and then each falsehood, where the reader is first shown it.
pub fn reader(book: Book) -> List<Text> {
  showings = timeline.in_page_order(book.story).filter(step => step.reading.is_first_showing)
  facts = showings.filter(step => not book.story.is_false(step.event.fact))
  falsehoods = showings.filter(step => book.story.is_false(step.event.fact))
  ["The reader is shown {facts.size.with_noun("fact", "facts")}."]
    + columns(facts.map(step => fact_row(book, step)))
    + section(book, "The reader is shown these, which are false:", falsehoods)
}

// Lists all that happens to a fact or a falsehood, in story order.
pub fn trace(book: Book, fact: Fact) -> List<Text> {
  all_steps = timeline.in_story_order(book.story)
  steps = all_steps.filter(step => step.event.fact == fact)
  showing = match steps.first_where(step => step.reading.is_first_showing) {
    some(step) => "The reader is first shown it at {step.event.place}."
    none => "The reader is never shown it."
  }

  lines = [title(book, fact)] + columns(steps.map(step => trace_row(step))) + [showing]
  if book.story.is_false(fact) {
    lines + belief_endings(book.story, all_steps, fact)
  } else {
    lines
  }
}

// Says how long each believer goes on believing a falsehood. The steps are in story order.
fn belief_endings(story: Story, steps: [Step], falsehood: Fact) -> List<Text> {
  refuters = Set.of(story.refuters_of(falsehood))
  var believers = Set<Character>(), endings = Map<Character, Text>()
  for step in steps {
    if step.event.fact == falsehood { believers.extend(step.outcome.learners) }
    if not refuters.has(step.event.fact) { continue }
    for who in step.outcome.learners {
      if not endings.has(who) { endings[who] = "{step.event.place}, at {step.time}" }
    }
  }

  believers.map(who => match endings.get(who) {
    some(ending) => "{who} believes it until {ending}."
    none => "{who} still believes it at the end."
  })
}

// A section with no rows is left out.
fn section(book: Book, heading: Text, steps: [Step]) -> List<Text> {
  if steps.is_empty() { [] } else { [heading] + columns(steps.map(step => fact_row(book, step))) }
}

fn fact_row(book: Book, step: Step) -> List<Text> {
  ["{step.time}", "{step.event.place}", source(step.event.action), title(book, step.event.fact)]
}

fn trace_row(step: Step) -> List<Text> {
  var remarks = List<Text>()
  if not step.outcome.learners.is_empty() { remarks.push("new to {listed(step.outcome.learners)}") }
  if step.outcome.is_premature() { remarks.push("premature") }
  if step.outcome.is_stale() { remarks.push("stale") }
  if step.event.is_hidden { remarks.push("hidden from the reader") }
  var what = source(step.event.action)
  if step.event.action is :say(_, listeners) | :lie(_, listeners) and not listeners.is_empty() {
    what += " to {listed(listeners)}"
  }

  if not remarks.is_empty() { what += " ({remarks.join("; ")})" }
  ["{step.time}", "{step.event.place}", what]
}

fn source(action: Action) -> Text {
  match action {
    :witness(witnesses) => "witnessed by {listed(witnesses)}"
    :say(speaker, _) => "told by {speaker}"
    :lie(speaker, _) => "lied about by {speaker}"
    :deduce(who) => "deduced by {who}"
    :act(who) => "acted on by {who}"
    :narrate => "narrated"
  }
}

fn title(book: Book, fact: Fact) -> Text {
  description = book.descriptions[fact]
  if description.is_empty() { "{fact}" } else { "{fact}: {description}" }
}

fn listed(people: [Character]) -> Text { people.map(who => "{who}").join(", ") }

fn columns(rows: [List<Text>]) -> List<Text> {
  unicode.format_table(rows, []).lines().map(line => "  {line}")
}

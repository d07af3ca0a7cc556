// A lemma for the steps that prove `find` right.
part of findings

// All that the reader is ever shown has a first showing.
proof fn shown_facts(story: Story, steps: [Step], showings: Map<Fact, Place>) {
  require timeline.are_steps(story, steps)
  require every fact: Fact {
    showings.has(fact)
      == any step in steps { step.reading.is_first_showing and step.event.fact == fact }
  }

  claim every fact: Fact {
    showings.has(fact) == fairness.was_shown(story, steps.size, fact)
  }
}

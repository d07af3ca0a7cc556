// Lemmas for the steps that prove `find` right.
part of findings

// All that the reader is ever shown has a first showing.
proof fn shown_facts(story: Story, steps: [Step], showings: Map<Fact, Place>) {
  require timeline.are_steps(story, steps)
  require every fact: Fact {
    showings.has(fact)
      == any step in steps { step.reading.is_first_showing and step.event.fact == fact }
  }

  claim every fact: Fact {
    showings.has(fact) == fairness.was_shown(story, steps.size, fact)
  } by {
    has_first_showing(story, steps, steps.size, fact)
  }
}

proof fn has_first_showing(story: Story, steps: [Step], done: Int, fact: Fact) {
  require timeline.are_steps(story, steps) and 0 <= done <= steps.size
  claim fairness.was_shown(story, done, fact) == any nth, step in steps {
    nth < done and step.reading.is_first_showing and step.event.fact == fact
  }

  decreases done

  if done > 0 {
    has_first_showing(story, steps, done - 1, fact)
    prove timeline.is_step(story, done - 1, steps[done - 1])
  }
}

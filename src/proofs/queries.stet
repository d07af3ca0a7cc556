// Terms and a lemma for the steps that prove `recall` right.
part of queries

spec fn is_taught(steps: [Step], until: StoryTime?, who: Character, fact: Fact) -> Bool {
  any step in steps { knowing.is_by(step.time, until) and step.teaches(who, fact) }
}

spec fn has_event(steps: [Step], until: StoryTime?, event: Event) -> Bool {
  any step in steps { knowing.is_by(step.time, until) and step.event == event }
}

proof fn steps_tell_all(story: Story, steps: [Step], until: StoryTime?, who: Character) {
  require timeline.covers(story, steps)
  claim every event: Event {
    has_event(steps, until, event) == happens_by(story, until, event)
  }

  claim every fact: Fact {
    is_taught(steps, until, who, fact) == knowing.has_learned_by(story, until, who, fact)
  } by {
    knowing.known_is_learned(story, until, who, fact)
  }
}

// What it means to play fair with the reader. The claims in reader.stet and payoffs.stet hold the
// code to these definitions, which never run. The events are always in page order.
import ./story { Event, Fact, Story }

pub spec fn shows(event: Event) -> Bool {
  not event.is_hidden and event.action is not :lie(_, _) and event.action is not :act(_)
}

// One of the first `done` events showed it to the reader.
pub spec fn was_shown(events: [Event], done: Int, fact: Fact) -> Bool {
  any at, event in events { at < done and event.fact == fact and shows(event) }
}

pub spec fn follows_from(story: Story, facts: Set<Fact>, fact: Fact) -> Bool {
  story.deductions.get(fact) is some(ways) and any clues in ways {
    every clue in clues { facts.has(clue) }
  }
}

// No deduction adds anything to these facts.
pub spec fn is_complete(story: Story, facts: Set<Fact>) -> Bool {
  every fact: Fact {
    if follows_from(story, facts, fact) { facts.has(fact) }
  }
}

// A reader might have these facts after `done` events, if they made every deduction open to them.
pub spec fn is_full_reading(story: Story, events: [Event], done: Int, facts: Set<Fact>) -> Bool {
  is_complete(story, facts) and every fact: Fact {
    if was_shown(events, done, fact) { facts.has(fact) }
  }
}

// It's a deduction on the page, or the reader's first word of something that has to be deduced.
pub spec fn is_revelation(story: Story, events: [Event], at: Int) -> Bool {
  event = events.get(at) else return false
  is_announcement = event.action is :say(_, _)
    and story.deductions.has(event.fact)
    and not was_shown(events, at, event.fact)
  not event.is_hidden and (event.action is :deduce(_) or is_announcement)
}

// A reader could have taken in every earlier page, deduced all that follows, and still not have
// the clues to this revelation.
pub spec fn is_unfair(story: Story, events: [Event], at: Int) -> Bool {
  event = events.get(at) else return false
  is_revelation(story, events, at) and any facts: Set<Fact> {
    is_full_reading(story, events, at, facts) and not follows_from(story, facts, event.fact)
  }
}

// These are the clues that the best of readers lacks at this event, by a way to deduce its fact
// that lacks no more than any other.
pub spec fn lacks(story: Story, events: [Event], at: Int, missing: [Fact]) -> Bool {
  event = events.get(at) else return false
  if story.deductions.get(event.fact) is some(ways) and ways.size > 0 {
    (any clues in ways {
      missing == clues.filter(clue => not is_within_reach(story, events, at, clue))
    })
      and every clues in ways {
        missing.size <= clues.count(clue => not is_within_reach(story, events, at, clue))
      }
  } else {
    missing == [event.fact]
  }
}

// It follows from what the first `done` events showed.
pub spec fn is_within_reach(story: Story, events: [Event], done: Int, fact: Fact) -> Bool {
  every facts: Set<Fact> {
    if is_full_reading(story, events, done, facts) { facts.has(fact) }
  }
}

pub spec fn is_clue_to(story: Story, clue: Fact, fact: Fact) -> Bool {
  story.deductions.get(fact) is some(ways) and any clues in ways { clues.has(clue) }
}

// Someone deduces its fact, or says it on the page.
pub spec fn concludes(event: Event) -> Bool {
  event.action is :deduce(_) or (event.action is :say(_, _) and shows(event))
}

// These facts include those that the clue is a clue to, those that they are clues to, and so on.
pub spec fn has_all_leads(story: Story, clue: Fact, facts: Set<Fact>) -> Bool {
  every from: Fact {
    every fact: Fact {
      if (from == clue or facts.has(from)) and is_clue_to(story, from, fact) { facts.has(fact) }
    }
  }
}

// A chain of declared deductions leads from the clue to the fact.
pub spec fn leads_to(story: Story, clue: Fact, fact: Fact) -> Bool {
  every facts: Set<Fact> {
    if has_all_leads(story, clue, facts) { facts.has(fact) }
  }
}

// It leads to one of the story's conclusions, other than itself.
pub spec fn is_used(story: Story, events: [Event], clue: Fact) -> Bool {
  any event in events {
    concludes(event) and event.fact != clue and leads_to(story, clue, event.fact)
  }
}

pub spec fn is_subset(part: Set<Fact>, whole: Set<Fact>) -> Bool {
  every fact: Fact {
    if part.has(fact) { whole.has(fact) }
  }
}

// What it means to play fair with the reader. The claims in reader.stet and payoffs.stet hold the
// code to these definitions, which never run. The events are always in page order.
import ./story { Character, Event, Fact, Story }
import ./timeline

// A lie about a fact shows nothing, but a lie that tells a falsehood shows that falsehood.
pub spec fn shows(story: Story, event: Event) -> Bool {
  not event.is_hidden
    and event.action is not :act(_)
    and (event.action is not :lie(_, _) or story.is_false(event.fact))
}

// One of the first `done` events showed it to the reader.
pub spec fn was_shown(story: Story, done: Int, fact: Fact) -> Bool {
  any at, event in story.pages() { at < done and event.fact == fact and shows(story, event) }
}

// The index of the scene that has the event at this position.
pub spec fn scene_of(story: Story, at: Int) -> Int? {
  timeline.spots(story.scenes, story.scenes.size).get(at)?.index
}

// Whoever deduces or says the event at this position.
pub spec fn revealer(story: Story, at: Int) -> Character? {
  event = try story.pages().get(at)
  if event.action is :deduce(who) | :say(who, _) { who } else { none }
}

// The nth event is a clue that the revealer at this position says, in that same scene.
pub spec fn is_own_word(story: Story, at: Int, nth: Int) -> Bool {
  event = story.pages().get(nth) else return false
  story.clues.has(event.fact)
    and event.action is :say(speaker, _)
    and revealer(story, at) == speaker
    and scene_of(story, nth) == scene_of(story, at)
}

// The fact counts as seen when the revelation at this position is judged.
pub spec fn counts(story: Story, at: Int, fact: Fact) -> Bool {
  any nth, event in story.pages() {
    nth < at and event.fact == fact and shows(story, event) and not is_own_word(story, at, nth)
  }
}

pub spec fn follows_from(story: Story, facts: Set<Fact>, fact: Fact) -> Bool {
  story.deductions.get(fact) is some(ways) and any clues in ways {
    every clue in clues { facts.has(clue) }
  }
}

// No deduction adds anything to these facts.
pub spec fn is_complete(story: Story, facts: Set<Fact>) -> Bool {
  every fact: Fact {
    if follows_from(story, facts, fact) { facts.has(fact) }
  }
}

// A reader might have these facts at this revelation, if they made every deduction from what
// counts.
pub spec fn is_full_reading(story: Story, at: Int, facts: Set<Fact>) -> Bool {
  is_complete(story, facts) and every fact: Fact {
    if counts(story, at, fact) { facts.has(fact) }
  }
}

// It's a deduction on the page, or the reader's first word of something that has to be deduced.
// A falsehood is never one.
pub spec fn is_revelation(story: Story, at: Int) -> Bool {
  event = story.pages().get(at) else return false
  is_announcement = event.action is :say(_, _)
    and story.deductions.has(event.fact)
    and not was_shown(story, at, event.fact)
  not event.is_hidden
    and not story.is_false(event.fact)
    and (event.action is :deduce(_) or is_announcement)
}

// A reader could have taken in all that counts from the earlier pages, deduced all that follows,
// and still not have the clues to this revelation.
pub spec fn is_unfair(story: Story, at: Int) -> Bool {
  event = story.pages().get(at) else return false
  is_revelation(story, at) and any facts: Set<Fact> {
    is_full_reading(story, at, facts) and not follows_from(story, facts, event.fact)
  }
}

// An author who has put each clue of some way before the reader's eyes, or in another scene that's
// printed earlier, is never accused, whatever anyone says.
pub proof fn planted_clues_are_enough(story: Story, at: Int, clues: [Fact]) {
  require story.pages().get(at) is some(event)
    and story.deductions.get(event.fact) is some(ways)
    and any way in ways { way == clues }
  require every clue in clues {
    any nth, event in story.pages() {
      nth < at
        and event.fact == clue
        and shows(story, event)
        and (event.action is :witness(_) or scene_of(story, nth) != scene_of(story, at))
    }
  }

  claim not is_unfair(story, at)
}

// These are the clues that the best of readers lacks at this event, by a way to deduce its fact
// that lacks no more than any other.
pub spec fn lacks(story: Story, at: Int, missing: [Fact]) -> Bool {
  event = story.pages().get(at) else return false
  if story.deductions.get(event.fact) is some(ways) and ways.size > 0 {
    (any clues in ways {
      missing == clues.filter(clue => not is_within_reach(story, at, clue))
    })
      and every clues in ways {
        missing.size <= clues.count(clue => not is_within_reach(story, at, clue))
      }
  } else {
    missing == [event.fact]
  }
}

// It follows from what counts for the revelation at this position.
pub spec fn is_within_reach(story: Story, at: Int, fact: Fact) -> Bool {
  every facts: Set<Fact> {
    if is_full_reading(story, at, facts) { facts.has(fact) }
  }
}

// Some page, earlier or later, shows a fact that refutes it.
pub spec fn is_exposed(story: Story, falsehood: Fact) -> Bool {
  any fact in story.refuters_of(falsehood) { was_shown(story, story.pages().size, fact) }
}

pub spec fn is_clue_to(story: Story, clue: Fact, fact: Fact) -> Bool {
  story.deductions.get(fact) is some(ways) and any clues in ways { clues.has(clue) }
}

// Someone deduces its fact, or says it on the page.
pub spec fn concludes(event: Event) -> Bool {
  event.action is :deduce(_) or (event.action is :say(_, _) and not event.is_hidden)
}

// These facts include those that the clue is a clue to, those that they are clues to, and so on.
pub spec fn has_all_leads(story: Story, clue: Fact, facts: Set<Fact>) -> Bool {
  every from: Fact {
    every fact: Fact {
      if (from == clue or facts.has(from)) and is_clue_to(story, from, fact) { facts.has(fact) }
    }
  }
}

// A chain of declared deductions leads from the clue to the fact.
pub spec fn leads_to(story: Story, clue: Fact, fact: Fact) -> Bool {
  every facts: Set<Fact> {
    if has_all_leads(story, clue, facts) { facts.has(fact) }
  }
}

// It leads to one of the story's conclusions, other than itself, or refutes a falsehood that the
// reader is shown.
pub spec fn is_used(story: Story, clue: Fact) -> Bool {
  any event in story.pages() {
    (concludes(event) and event.fact != clue and leads_to(story, clue, event.fact))
      or (shows(story, event) and story.refuters_of(event.fact).has(clue))
  }
}

pub spec fn is_subset(part: Set<Fact>, whole: Set<Fact>) -> Bool {
  every fact: Fact {
    if part.has(fact) { whole.has(fact) }
  }
}

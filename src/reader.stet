// Follows what the reader knows, in page order. Story times play no part here.
import ./fairness { is_subset }
import ./story { Event, Fact, Story }

// What one event does for the reader.
pub data Reading {
  is_first_showing: Bool,
  missing: List<Fact>,  // If it's an unfair revelation, these are the clues that the reader lacks.
}

pub spec fn is_right(story: Story, at: Int, reading: Reading) -> Bool {
  events = story.pages()
  event = events.get(at) else return false
  reading.is_first_showing
      == (fairness.shows(event) and not fairness.was_shown(events, at, event.fact))
    and (reading.missing.size > 0) == fairness.is_unfair(story, at)
    and (reading.missing.size == 0 or fairness.lacks(story, at, reading.missing))
}

// All that's been reached follows from the start.
spec fn is_forced(story: Story, start: Set<Fact>, reached: Set<Fact>) -> Bool {
  every facts: Set<Fact> {
    if fairness.is_complete(story, facts) and is_subset(start, facts) { is_subset(reached, facts) }
  }
}

// Returns a reading for each of the story's events, in page order.
pub fn follow(story: Story) -> List<Reading> {
  claim result.size == story.pages().size
  claim every at, reading in result { is_right(story, at, reading) }

  events = story.events()
  var shown = Set<Fact>(), within_reach = Set<Fact>(), readings = List<Reading>()
  for at, event in events {
    invariant readings.size == at
    invariant every done, reading in readings { is_right(story, done, reading) }
    invariant every fact: Fact { shown.has(fact) == fairness.was_shown(events, at, fact) }
    invariant is_subset(shown, within_reach)
    invariant is_forced(story, shown, within_reach)

    is_first_showing = shows_fact(event) and not shown.has(event.fact)
    var missing = List<Fact>()
    if is_revelation(story, event, is_first_showing) {
      work_out(story, edit within_reach)
      missing = story.missing_clues(event.fact, clue => within_reach.has(clue))
      prove fairness.is_full_reading(story, at, within_reach)
      prove missing.is_empty() == fairness.follows_from(story, within_reach, event.fact)
      prove every facts: Set<Fact> {
        if fairness.is_full_reading(story, at, facts) { is_subset(within_reach, facts) }
      }

      prove every clue: Fact {
        within_reach.has(clue) == fairness.is_within_reach(story, at, clue)
      }

      prove fairness.lacks(story, at, missing)
    }

    prove (missing.size > 0) == fairness.is_unfair(story, at)
    if is_first_showing {
      shown.add(event.fact)
      within_reach.add(event.fact)
    }

    readings.push(Reading { is_first_showing, missing })
  }

  readings
}

fn shows_fact(event: Event) -> Bool {
  match event.action {
    :witness(_) | :say(_, _) | :deduce(_) | :narrate => not event.is_hidden
    :lie(_, _) | :act(_) => false
  }
}

// A detective who deduces in private and announces it later is making a revelation too, and so is
// a culprit who confesses. What the reader sees at first hand rests on no clues.
fn is_revelation(story: Story, event: Event, is_first_showing: Bool) -> Bool {
  match event.action {
    :deduce(_) => not event.is_hidden
    :say(_, _) => is_first_showing and story.deductions.has(event.fact)
    :witness(_) | :narrate | :lie(_, _) | :act(_) => false
  }
}

// Adds all that follows from these facts, since a reader needs no tag to make a deduction.
fn work_out(story: Story, edit facts: Set<Fact>) {
  claim fairness.is_complete(story, facts) and is_subset(old facts, facts)
  claim is_forced(story, old facts, facts)

  loop {
    invariant is_subset(old facts, facts) and is_forced(story, old facts, facts)

    var has_grown = false
    for fact, ways in story.deductions {
      invariant is_subset(old facts, facts) and is_forced(story, old facts, facts)
      invariant has_grown or every other: Fact {
        if not _rest.has(other) and fairness.follows_from(story, facts, other) { facts.has(other) }
      }

      if not facts.has(fact) and ways.any(clues => clues.all(clue => facts.has(clue))) {
        facts.add(fact)
        has_grown = true
      }
    }

    if not has_grown { return }
  }
}

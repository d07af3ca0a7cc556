// Follows what the reader knows, in page order. Story times play no part here.
import ./story { Event, Fact, Story }

// What one event does for the reader.
pub data Reading {
  is_first_showing: Bool,
  missing: List<Fact>,  // If it's an unfair revelation, these are the clues that the reader lacks.
}

// Returns a reading for each of the events, which are in page order.
pub fn follow(story: Story, events: [Event]) -> List<Reading> {
  var shown = Set<Fact>(), within_reach = Set<Fact>(), readings = List<Reading>()
  for event in events {
    is_first_showing = shows_fact(event) and not shown.has(event.fact)
    var missing = List<Fact>()
    if is_revelation(story, event, is_first_showing) {
      work_out(story, edit within_reach)
      missing = story.missing_clues(event.fact, clue => within_reach.has(clue))
    }

    if is_first_showing {
      shown.add(event.fact)
      within_reach.add(event.fact)
    }

    readings.push(Reading { is_first_showing, missing })
  }

  readings
}

fn shows_fact(event: Event) -> Bool {
  match event.action {
    :witness(_) | :say(_, _) | :deduce(_) | :narrate => not event.is_hidden
    :lie(_, _) | :act(_) => false
  }
}

// A detective who deduces in private and announces it later is making a revelation too, and so is
// a culprit who confesses. What the reader sees at first hand rests on no clues.
fn is_revelation(story: Story, event: Event, is_first_showing: Bool) -> Bool {
  match event.action {
    :deduce(_) => not event.is_hidden
    :say(_, _) => is_first_showing and story.deductions.has(event.fact)
    :witness(_) | :narrate | :lie(_, _) | :act(_) => false
  }
}

// Adds all that follows from these facts, since a reader needs no tag to make a deduction.
fn work_out(story: Story, edit facts: Set<Fact>) {
  loop {
    var has_grown = false
    for fact, ways in story.deductions {
      if not facts.has(fact) and ways.any(clues => clues.all(clue => facts.has(clue))) {
        facts.add(fact)
        has_grown = true
      }
    }

    if not has_grown { return }
  }
}

// Finds the facts that the story's conclusions rest on. A clue that's among them has been used.
import ./story { Event, Fact, Story }

// This goes back through every declared deduction, and not just those that characters make, since
// the reader may need any of them. Otherwise a clue could be called unused, though cutting it would
// make a revelation unfair.
pub fn used_facts(story: Story, events: [Event]) -> Set<Fact> {
  var used = Set<Fact>()
  for event in events {
    if is_payoff(event) { used.extend(clues_to(story, event.fact)) }
  }

  var pending = used.keys()
  while pending.pop() is some(fact) {
    for clue in clues_to(story, fact) {
      if used.add(clue) { pending.push(clue) }
    }
  }

  used
}

fn is_payoff(event: Event) -> Bool {
  event.action is :deduce(_) or (event.action is :say(_, _) and not event.is_hidden)
}

fn clues_to(story: Story, fact: Fact) -> List<Fact> {
  ways = story.deductions.get(fact) else return []
  ways.flat_map(clues => clues)
}

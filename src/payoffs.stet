// Finds the facts that the story's conclusions rest on. A clue that's among them has been used.
import ./fairness { concludes, has_all_support, is_clue_to, is_subset }
import ./story { Event, Fact, Story }

spec fn has_only_support(story: Story, events: [Event], used: Set<Fact>) -> Bool {
  every facts: Set<Fact> {
    if has_all_support(story, events, facts) { is_subset(used, facts) }
  }
}

// This goes back through every declared deduction, and not just those that characters make, since
// the reader may need any of them. Otherwise a clue could be called unused, though cutting it would
// make a revelation unfair.
pub fn used_facts(story: Story, events: [Event]) -> Set<Fact> {
  claim has_all_support(story, events, result) and has_only_support(story, events, result)

  var used = Set<Fact>()
  for at, event in events {
    invariant has_only_support(story, events, used)
    invariant every clue: Fact {
      every done in events[..at] {
        if concludes(done) and is_clue_to(story, clue, done.fact) { used.has(clue) }
      }
    }

    if is_payoff(event) { used.extend(clues_to(story, event.fact)) }
  }

  spec direct = used
  var pending = used.keys()
  while pending.pop() is some(fact) {
    invariant is_subset(direct, used) and has_only_support(story, events, used)
    invariant every waiting in pending { used.has(waiting) }
    invariant every other: Fact {
      every clue: Fact {
        if used.has(other) and is_clue_to(story, clue, other) {
          pending.has(other) or used.has(clue)
        }
      }
    }

    fresh = clues_to(story, fact).filter(clue => not used.has(clue))
    used.extend(fresh)
    pending.extend(fresh)
  }

  used
}

fn is_payoff(event: Event) -> Bool {
  event.action is :deduce(_) or (event.action is :say(_, _) and not event.is_hidden)
}

fn clues_to(story: Story, fact: Fact) -> List<Fact> {
  claim every clue: Fact { result.has(clue) == is_clue_to(story, clue, fact) }

  ways = story.deductions.get(fact) else return []
  ways.flat_map(clues => clues)
}

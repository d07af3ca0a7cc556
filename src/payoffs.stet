// Finds the clues that none of the story's conclusions rests on, and that expose no falsehood.
import ./fairness { has_all_leads, is_clue_to, leads_to }
import ./reader
import ./story { Event, Fact, Story }

// For each clue, the facts that it's a clue to.
type Leads = Map<Fact, List<Fact>>

spec fn has_lead(leads: Leads, clue: Fact, fact: Fact) -> Bool {
  leads.get(clue) is some(facts) and facts.has(fact)
}

spec fn are_leads(story: Story, leads: Leads) -> Bool {
  every clue: Fact {
    every fact: Fact { has_lead(leads, clue, fact) == is_clue_to(story, clue, fact) }
  }
}

// This goes through every declared deduction, and not just those that characters make, since the
// reader may need any of them. Otherwise a clue could be called unused, though cutting it would
// make a revelation unfair.
pub fn unused_clues(story: Story) -> Set<Fact> {
  claim every clue: Fact {
    result.has(clue) == (story.clues.has(clue) and not fairness.is_used(story, clue))
  }

  events = story.events()
  leads = find_leads(story)
  conclusions = Set.of(events.filter(event => is_payoff(event)).map(event => event.fact))
  exposing = find_exposing(story, events)
  var unused = Set<Fact>()
  for clue in story.clues {
    invariant every done: Fact {
      unused.has(done)
        == (story.clues.has(done) and not _rest.has(done) and not fairness.is_used(story, done))
    }

    if not exposing.has(clue) and not reaches_another(story, leads, clue, conclusions) {
      unused.add(clue)
    }
  }

  unused
}

fn is_payoff(event: Event) -> Bool {
  event.action is :deduce(_) or (event.action is :say(_, _) and not event.is_hidden)
}

// The facts that refute a falsehood that the reader is shown.
fn find_exposing(story: Story, events: [Event]) -> Set<Fact> {
  claim every fact: Fact {
    result.has(fact) == any event in events {
      fairness.shows(story, event) and story.refuters_of(event.fact).has(fact)
    }
  }

  shown = Set.of(events.filter(event => reader.shows_fact(story, event)).map(event => event.fact))
  prove every fact: Fact {
    shown.has(fact) == any event in events { fairness.shows(story, event) and event.fact == fact }
  }

  var exposing = Set<Fact>()
  for falsehood, refuters in story.refuters {
    invariant every fact: Fact {
      exposing.has(fact) == any done: Fact {
        shown.has(done) and not _rest.has(done) and story.refuters_of(done).has(fact)
      }
    }

    if shown.has(falsehood) { exposing.extend(refuters) }
  }

  exposing
}

fn find_leads(story: Story) -> Leads {
  claim are_leads(story, result)

  var leads: Leads = Map()
  for fact, ways in story.deductions {
    invariant every clue: Fact {
      every other: Fact {
        has_lead(leads, clue, other) == (not _rest.has(other) and is_clue_to(story, clue, other))
      }
    }

    add_leads(edit leads, ways.flat_map(clues => clues), fact)
  }

  leads
}

fn add_leads(edit leads: Leads, clues: [Fact], fact: Fact) {
  claim every clue: Fact {
    every other: Fact {
      has_lead(leads, clue, other)
        == (has_lead(old leads, clue, other) or (other == fact and clues.has(clue)))
    }
  }

  for clue in clues { leads.get_or_insert(clue, []).push(fact) }
}

// Deductions may form a loop, and a clue that only leads back to itself hasn't been used.
fn reaches_another(story: Story, leads: Leads, clue: Fact, conclusions: Set<Fact>) -> Bool {
  proved require are_leads(story, leads)
  claim result == any fact in conclusions { fact != clue and leads_to(story, clue, fact) }

  var reached = Set<Fact>(), pending: List<Fact> = [clue]
  while pending.pop() is some(from) {
    invariant every fact in reached {
      leads_to(story, clue, fact) and (fact == clue or not conclusions.has(fact))
    }

    invariant every waiting in pending { waiting == clue or reached.has(waiting) }
    invariant every other: Fact {
      every fact: Fact {
        if (other == clue or reached.has(other)) and is_clue_to(story, other, fact) {
          pending.has(other) or reached.has(fact)
        }
      }
    }

    next = leads.get(from) else continue
    fresh = next.filter(fact => not reached.has(fact))
    if fresh.any(fact => fact != clue and conclusions.has(fact)) { return true }
    reached.extend(fresh)
    pending.extend(fresh)
  }

  prove has_all_leads(story, clue, reached)
  false
}

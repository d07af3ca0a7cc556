// The harm that a falsehood must never do. These proofs follow from the definitions in knowing.stet
// and fairness.stet, and never run.
import ./fairness
import ./knowing { has_learned, holds }
import ./story { Action, Character, Event, Fact, Scene, Story }

// No fact is deduced from a falsehood. `manuscript.read` claims this of each book that it accepts.
pub spec fn keeps_facts_apart(story: Story) -> Bool {
  every fact, ways in story.deductions {
    story.is_false(fact) or every clues in ways {
      every clue in clues { not story.is_false(clue) }
    }
  }
}

spec fn reaches(event: Event, who: Character, falsehood: Fact) -> Bool {
  event.fact == falsehood and match event.action {
    :witness(people) | :say(_, people) | :lie(_, people) => people.has(who)
    :deduce(deducer) => deducer == who
    :act(_) | :narrate => false
  }
}

// It reached them in this scene's first `done` events, or in a scene that's earlier in the story.
spec fn has_reached(
  story: Story,
  scene: Scene,
  done: Int,
  who: Character,
  falsehood: Fact,
) -> Bool {
  (any at, event in scene.events { at < done and reaches(event, who, falsehood) })
    or any earlier in story.scenes {
      earlier.time < scene.time and any event in earlier.events { reaches(event, who, falsehood) }
    }
}

// Nobody believes a falsehood that never reached them, or while they know a fact that refutes it.
pub proof fn belief_has_grounds(
  story: Story,
  scene: Scene,
  done: Int,
  who: Character,
  falsehood: Fact,
) {
  require holds(story, scene, done, who, falsehood)
  claim has_reached(story, scene, done, who, falsehood)
  claim every fact in story.refuters_of(falsehood) { not holds(story, scene, done, who, fact) }

  learning_has_grounds(story, scene, done, who, falsehood)
}

proof fn learning_has_grounds(story: Story, scene: Scene, done: Int, who: Character, fact: Fact) {
  claim if has_learned(story, scene, done, who, fact) { has_reached(story, scene, done, who, fact) }
  decreases (Int(scene.time), max(done, 0))

  if done <= 0 {
    prove every earlier in story.scenes {
      if earlier.time < scene.time and has_learned(story, earlier, earlier.events.size, who, fact) {
        has_reached(story, scene, done, who, fact)
      }
    } by {
      learning_has_grounds(story, earlier, earlier.events.size, who, fact)
    }
  } else {
    learning_has_grounds(story, scene, done - 1, who, fact)
  }
}

spec fn about_facts(story: Story, events: [Event]) -> [Event] {
  events.filter(event => not story.is_false(event.fact))
}

// `cut` is the story without anything that happens to a falsehood.
spec fn is_cut_from(cut: Story, story: Story) -> Bool {
  identical(cut.deductions, story.deductions)
    and cut.refuters.is_empty()
    and cut.scenes.size == story.scenes.size
    and every index, scene in story.scenes {
      cut.scenes[index].time == scene.time
        and cut.scenes[index].events == about_facts(story, scene.events)
    }
}

// No falsehood supplies a fact to a character. At each point in each scene, they'd know just the
// same facts if every falsehood were cut from the book.
pub proof fn characters_owe_no_fact(
  story: Story,
  cut: Story,
  index: Int,
  done: Int,
  who: Character,
  fact: Fact,
) {
  require keeps_facts_apart(story) and is_cut_from(cut, story) and not story.is_false(fact)
  require 0 <= index < story.scenes.size and 0 <= done <= story.scenes[index].events.size

  spec scene = story.scenes[index]
  spec kept = about_facts(story, scene.events[..done]).size
  claim has_learned(story, scene, done, who, fact)
    == has_learned(cut, cut.scenes[index], kept, who, fact)

  decreases (Int(story.scenes[index].time), done)

  if done == 0 {
    prove every other, earlier in story.scenes {
      if earlier.time < scene.time {
        has_learned(story, earlier, earlier.events.size, who, fact)
          == has_learned(cut, cut.scenes[other], cut.scenes[other].events.size, who, fact)
      }
    } by {
      characters_owe_no_fact(story, cut, other, earlier.events.size, who, fact)
    }
  } else {
    before = about_facts(story, scene.events[..done - 1]).size
    prove every clue: Fact {
      if not story.is_false(clue) {
        has_learned(story, scene, done - 1, who, clue)
          == has_learned(cut, cut.scenes[index], before, who, clue)
      }
    } by {
      characters_owe_no_fact(story, cut, index, done - 1, who, clue)
    }

    prove knowing.has_clues(story, scene, done - 1, who, fact)
      == knowing.has_clues(cut, cut.scenes[index], before, who, fact)
  }
}

// No falsehood supplies a fact to the reader. Even someone who is handed every falsehood, and only
// makes the deductions whose clues are all true, has all that's within the reader's reach. So the
// ways that use a falsehood add no fact.
pub proof fn the_reader_owes_no_fact(story: Story, at: Int, facts: Set<Fact>, fact: Fact) {
  require keeps_facts_apart(story)
  require every other: Fact {
    if story.is_false(other)
        or fairness.counts(story, at, other)
        or follows_from_truths(story, facts, other) {
      facts.has(other)
    }
  }

  claim if fairness.is_within_reach(story, at, fact) { facts.has(fact) }
}

spec fn follows_from_truths(story: Story, facts: Set<Fact>, fact: Fact) -> Bool {
  story.deductions.get(fact) is some(ways) and any clues in ways {
    every clue in clues { facts.has(clue) and not story.is_false(clue) }
  }
}

// What it means for a character to know a fact, or to believe a falsehood. The claims in
// knowledge.stet hold the code to these definitions, which never run. To learn a falsehood is to
// come to believe it, so it stays learned even when it's no longer believed.
import ./story { Action, Character, Fact, Scene, Story }
import ./story_time { StoryTime }

// They had learned it by the end of some scene that's earlier in the story.
pub spec fn learned_before(story: Story, time: StoryTime, who: Character, fact: Fact) -> Bool {
  decreases (Int(time), 0, 0)

  any scene in story.scenes {
    scene.time < time and has_learned(story, scene, scene.events.size, who, fact)
  }
}

// They've learned it once the first `done` events of this scene have happened.
pub spec fn has_learned(story: Story, scene: Scene, done: Int, who: Character, fact: Fact) -> Bool {
  decreases (Int(scene.time), max(done, 0), 1)

  if done <= 0 { return learned_before(story, scene.time, who, fact) }
  if has_learned(story, scene, done - 1, who, fact) { return true }
  event = scene.events.get(done - 1) else return false
  event.fact == fact
    and not sees_through(story, scene, done - 1, who, fact)
    and match event.action {
      :witness(witnesses) => witnesses.has(who)
      :say(_, listeners) => listeners.has(who)
      :lie(_, listeners) => story.is_false(fact) and listeners.has(who)
      :deduce(deducer) => deducer == who and has_clues(story, scene, done - 1, who, fact)
      :act(_) | :narrate => false
    }
}

// By then, they know a fact that refutes it.
pub spec fn sees_through(
  story: Story,
  scene: Scene,
  done: Int,
  who: Character,
  fact: Fact,
) -> Bool {
  decreases (Int(scene.time), max(done, 0), 2)

  any refuter in story.refuters_of(fact) { has_learned(story, scene, done, who, refuter) }
}

// By then, it's a fact that they know, or a falsehood that they still believe.
pub spec fn holds(story: Story, scene: Scene, done: Int, who: Character, fact: Fact) -> Bool {
  decreases (Int(scene.time), max(done, 0), 3)

  has_learned(story, scene, done, who, fact) and not sees_through(story, scene, done, who, fact)
}

// By then, they know or believe every clue of some declared way to deduce it.
pub spec fn has_clues(story: Story, scene: Scene, done: Int, who: Character, fact: Fact) -> Bool {
  decreases (Int(scene.time), max(done, 0), 4)

  ways = story.deductions.get(fact) else return false
  any clues in ways {
    every clue in clues { holds(story, scene, done, who, clue) }
  }
}

// The event at this position needs knowledge or a belief that its actor doesn't have.
pub spec fn is_unfounded(story: Story, scene: Scene, at: Int) -> Bool {
  event = scene.events.get(at) else return false
  match event.action {
    :lie(who, _) if story.is_false(event.fact) =>
      not sees_through(story, scene, at, who, event.fact)
    :say(who, _) | :lie(who, _) | :act(who) => not holds(story, scene, at, who, event.fact)
    :deduce(who) => sees_through(story, scene, at, who, event.fact)
      or not has_clues(story, scene, at, who, event.fact)
    :witness(_) | :narrate => false
  }
}

// The falsehood that the event's actor relies on, though they've seen through it. For a deduction
// it's what they deduce, or else the first such clue of the first way that lacks the fewest.
pub spec fn stale_belief(story: Story, scene: Scene, at: Int) -> Fact? {
  event = try scene.events.get(at)
  match event.action {
    :say(who, _) | :act(who) | :deduce(who) if sees_through(story, scene, at, who, event.fact) =>
      event.fact
    :deduce(who) => {
      ways = try story.deductions.get(event.fact)
      nearest =
        try ways.min_by(clues => clues.count(clue => not holds(story, scene, at, who, clue)))
      nearest.first_where(clue => sees_through(story, scene, at, who, clue))
    }
    else => none
  }
}

pub spec fn is_premature(story: Story, scene: Scene, at: Int) -> Bool {
  is_unfounded(story, scene, at) and stale_belief(story, scene, at) is none
}

// These are the facts that the actor of a premature event needs and lacks. For a deduction, they
// come from a way that lacks no more clues than any other.
pub spec fn lacks(story: Story, scene: Scene, at: Int, missing: [Fact]) -> Bool {
  event = scene.events.get(at) else return false
  match event.action {
    :lie(_, _) if story.is_false(event.fact) => false  // See `refute_lie`.
    :say(_, _) | :lie(_, _) | :act(_) => missing == [event.fact]
    :deduce(who) => if story.deductions.get(event.fact) is some(ways) and ways.size > 0 {
      (any clues in ways {
        missing == clues.filter(clue => not holds(story, scene, at, who, clue))
      })
        and every clues in ways {
          missing.size <= clues.count(clue => not holds(story, scene, at, who, clue))
        }
    } else {
      missing == [event.fact]
    }
    :witness(_) | :narrate => false
  }
}

// The event is a lie about a falsehood, and these are all the facts that refute it.
pub spec fn refute_lie(story: Story, scene: Scene, at: Int, refuters: [Fact]) -> Bool {
  event = scene.events.get(at) else return false
  event.action is :lie(_, _)
    and story.is_false(event.fact)
    and refuters == story.refuters_of(event.fact)
}

// They've learned the fact of the event at this position after it, and hadn't before.
pub spec fn learns(story: Story, scene: Scene, at: Int, who: Character) -> Bool {
  event = scene.events.get(at) else return false
  has_learned(story, scene, at + 1, who, event.fact)
    and not has_learned(story, scene, at, who, event.fact)
}

// Both stories have the same scenes, deductions and refutations, in any order.
pub spec fn is_reordering(a: Story, b: Story) -> Bool { has_all_of(a, b) and has_all_of(b, a) }

spec fn has_all_of(whole: Story, part: Story) -> Bool {
  (every scene in part.scenes { whole.scenes.has(scene) })
    and (every fact, ways in part.deductions {
      every clues in ways { whole.deductions.get(fact) is some(all) and all.has(clues) }
    })
    and every falsehood, refuters in part.refuters {
      whole.refuters.get(falsehood) is some(all) and every fact in refuters { all.has(fact) }
    }
}

// Reordering chapters never changes what anyone knows or believes, at any point in any scene.
pub proof fn order_never_matters(
  a: Story,
  b: Story,
  scene: Scene,
  done: Int,
  who: Character,
  fact: Fact,
) {
  require is_reordering(a, b)
  claim has_learned(a, scene, done, who, fact) == has_learned(b, scene, done, who, fact)
  claim holds(a, scene, done, who, fact) == holds(b, scene, done, who, fact)

  prove every other: Fact {
    has_learned(a, scene, done, who, other) == has_learned(b, scene, done, who, other)
  } by {
    same_lessons(a, b, scene, done, who, other)
  }

  same_minds(a, b, scene, done, who)
}

proof fn same_lessons(a: Story, b: Story, scene: Scene, done: Int, who: Character, fact: Fact) {
  require is_reordering(a, b)
  claim has_learned(a, scene, done, who, fact) == has_learned(b, scene, done, who, fact)
  decreases (Int(scene.time), max(done, 0))

  if done <= 0 {
    prove every earlier in a.scenes {
      if earlier.time < scene.time {
        has_learned(a, earlier, earlier.events.size, who, fact)
          == has_learned(b, earlier, earlier.events.size, who, fact)
      }
    } by {
      same_lessons(a, b, earlier, earlier.events.size, who, fact)
    }
  } else {
    prove every other: Fact {
      has_learned(a, scene, done - 1, who, other) == has_learned(b, scene, done - 1, who, other)
    } by {
      same_lessons(a, b, scene, done - 1, who, other)
    }

    same_minds(a, b, scene, done - 1, who)
    prove has_clues(a, scene, done - 1, who, fact) == has_clues(b, scene, done - 1, who, fact)
  }
}

proof fn same_minds(a: Story, b: Story, scene: Scene, done: Int, who: Character) {
  require is_reordering(a, b)
  require every fact: Fact {
    has_learned(a, scene, done, who, fact) == has_learned(b, scene, done, who, fact)
  }

  claim every fact: Fact {
    sees_through(a, scene, done, who, fact) == sees_through(b, scene, done, who, fact)
  }

  claim every fact: Fact {
    holds(a, scene, done, who, fact) == holds(b, scene, done, who, fact)
  }
}

// Someone who only ever hears lies about a fact never knows it, whatever else happens.
pub proof fn lies_never_teach(story: Story, scene: Scene, done: Int, who: Character, fact: Fact) {
  require story.scenes.has(scene) and not story.is_false(fact)
  require every other in story.scenes {
    every event in other.events {
      if event.fact == fact { not could_inform(event.action, who) }
    }
  }

  claim not has_learned(story, scene, done, who, fact)
  decreases (Int(scene.time), max(done, 0))

  if done <= 0 {
    prove every earlier in story.scenes {
      if earlier.time < scene.time {
        not has_learned(story, earlier, earlier.events.size, who, fact)
      }
    } by {
      lies_never_teach(story, earlier, earlier.events.size, who, fact)
    }
  } else {
    lies_never_teach(story, scene, done - 1, who, fact)
  }
}

spec fn could_inform(action: Action, who: Character) -> Bool {
  (action is :witness(people) | :say(_, people) and people.has(who)) or action == :deduce(who)
}

// They've learned it once the scenes at `until` are over, or if that's none, by the story's end.
pub spec fn has_learned_by(story: Story, until: StoryTime?, who: Character, fact: Fact) -> Bool {
  any scene in story.scenes {
    is_by(scene.time, until) and has_learned(story, scene, scene.events.size, who, fact)
  }
}

// By then, they've come to believe the falsehood, and know nothing that refutes it.
pub spec fn believes_by(story: Story, until: StoryTime?, who: Character, falsehood: Fact) -> Bool {
  story.is_false(falsehood)
    and has_learned_by(story, until, who, falsehood)
    and not any fact in story.refuters_of(falsehood) { has_learned_by(story, until, who, fact) }
}

pub spec fn is_by(time: StoryTime, until: StoryTime?) -> Bool {
  if until is some(last) { time <= last } else { true }
}

// Some event up to that time is where they learn it.
pub spec fn learns_by(story: Story, until: StoryTime?, who: Character, fact: Fact) -> Bool {
  any scene in story.scenes {
    is_by(scene.time, until)
      and any at, event in scene.events { event.fact == fact and learns(story, scene, at, who) }
  }
}

// All that someone knows was learned at some event, and nothing that's learned is forgotten.
pub proof fn known_is_learned(story: Story, until: StoryTime?, who: Character, fact: Fact) {
  claim has_learned_by(story, until, who, fact) == learns_by(story, until, who, fact)

  prove every scene in story.scenes {
    if is_by(scene.time, until) and has_learned(story, scene, scene.events.size, who, fact) {
      learns_by(story, until, who, fact)
    }
  } by {
    has_a_source(story, until, scene, scene.events.size, who, fact)
  }
}

proof fn has_a_source(
  story: Story,
  until: StoryTime?,
  scene: Scene,
  done: Int,
  who: Character,
  fact: Fact,
) {
  require story.scenes.has(scene) and is_by(scene.time, until)
  claim if has_learned(story, scene, done, who, fact) { learns_by(story, until, who, fact) }
  decreases (Int(scene.time), max(done, 0))

  if done <= 0 {
    prove every earlier in story.scenes {
      if earlier.time < scene.time and has_learned(story, earlier, earlier.events.size, who, fact) {
        learns_by(story, until, who, fact)
      }
    } by {
      has_a_source(story, until, earlier, earlier.events.size, who, fact)
    }
  } else {
    has_a_source(story, until, scene, done - 1, who, fact)
  }
}

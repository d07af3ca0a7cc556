// What it means for a character to know a fact. The claims in knowledge.stet hold the code to these
// definitions, which never run.
import ./story { Character, Fact, Scene, Story }
import ./story_time { StoryTime }

// They knew it by the end of some scene that's earlier in the story.
pub spec fn knew_before(story: Story, time: StoryTime, who: Character, fact: Fact) -> Bool {
  decreases (Int(time), 0, 0)

  any scene in story.scenes {
    scene.time < time and knows(story, scene, scene.events.size, who, fact)
  }
}

// They know it once the first `done` events of this scene have happened.
pub spec fn knows(story: Story, scene: Scene, done: Int, who: Character, fact: Fact) -> Bool {
  decreases (Int(scene.time), max(done, 0), 1)

  if done <= 0 { return knew_before(story, scene.time, who, fact) }
  if knows(story, scene, done - 1, who, fact) { return true }
  event = scene.events.get(done - 1) else return false
  event.fact == fact and match event.action {
    :witness(witnesses) => witnesses.has(who)
    :say(_, listeners) => listeners.has(who)
    :deduce(deducer) => deducer == who and has_clues(story, scene, done - 1, who, fact)
    :lie(_, _) | :act(_) | :narrate => false
  }
}

// By then, they know every clue of some declared way to deduce it.
pub spec fn has_clues(story: Story, scene: Scene, done: Int, who: Character, fact: Fact) -> Bool {
  decreases (Int(scene.time), max(done, 0), 2)

  ways = story.deductions.get(fact) else return false
  any clues in ways {
    every clue in clues { knows(story, scene, done, who, clue) }
  }
}

// The event at this position needs knowledge that its actor doesn't have yet.
pub spec fn is_premature(story: Story, scene: Scene, at: Int) -> Bool {
  event = scene.events.get(at) else return false
  match event.action {
    :say(who, _) | :lie(who, _) | :act(who) => not knows(story, scene, at, who, event.fact)
    :deduce(who) => not has_clues(story, scene, at, who, event.fact)
    :witness(_) | :narrate => false
  }
}

// They know the fact of the event at this position after it, and didn't before.
pub spec fn learns(story: Story, scene: Scene, at: Int, who: Character) -> Bool {
  event = scene.events.get(at) else return false
  knows(story, scene, at + 1, who, event.fact) and not knows(story, scene, at, who, event.fact)
}

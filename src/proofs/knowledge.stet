// Terms for the steps that prove `follow` right.
part of knowledge

spec fn has_before(
  first_learned: FirstLearned,
  time: StoryTime,
  who: Character,
  fact: Fact,
) -> Bool {
  first_learned.get((who, fact)) is some(first) and first < time
}

// The map says who knew what before this time.
spec fn is_right_before(story: Story, first_learned: FirstLearned, time: StoryTime) -> Bool {
  every who: Character {
    every fact: Fact {
      has_before(first_learned, time, who, fact) == knowing.learned_before(story, time, who, fact)
    }
  }
}

// The minds hold what is known after `done` events of the scene.
spec fn is_up_to(story: Story, scene: Scene, done: Int, minds: Minds) -> Bool {
  every who: Character {
    every fact: Fact {
      minds.has_learned(who, fact) == knowing.has_learned(story, scene, done, who, fact)
    }
  }
}

// The map has all that these scenes leave people knowing, and nothing else.
spec fn covers(story: Story, scenes: [Scene], first_learned: FirstLearned) -> Bool {
  every time: StoryTime {
    every who: Character {
      every fact: Fact {
        has_before(first_learned, time, who, fact) == any scene in scenes {
          scene.time < time and knowing.has_learned(story, scene, scene.events.size, who, fact)
        }
      }
    }
  }
}

// The set has what the scene's first `done` events taught people that was new to them.
spec fn are_lessons(
  story: Story,
  scene: Scene,
  done: Int,
  learned: Set<(Character, Fact)>,
) -> Bool {
  every who: Character {
    every fact: Fact {
      learned.has((who, fact))
        == (knowing.has_learned(story, scene, done, who, fact)
          and not knowing.learned_before(story, scene.time, who, fact))
    }
  }
}

proof fn same_beliefs(story: Story, scene: Scene, done: Int, minds: Minds) {
  require is_up_to(story, scene, done, minds)
  claim every who: Character {
    every fact: Fact {
      minds.sees_through(story, who, fact) == knowing.sees_through(story, scene, done, who, fact)
    }
  }

  claim every who: Character {
    every fact: Fact {
      minds.holds(story, who, fact) == knowing.holds(story, scene, done, who, fact)
    }
  }
}

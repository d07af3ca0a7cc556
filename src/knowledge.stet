// Follows what each character knows, in story order.
import ./story { Character, Event, Fact, Scene, Story }
import ./story_time { StoryTime }

// What came of one event.
pub data Outcome {
  learners: List<Character>,  // Those who know its fact now, and didn't before.
  missing: List<Fact>,        // What its actor had to know, and didn't.
}

type FirstLearned = Map<(Character, Fact), StoryTime>

// What everyone knows at some point in a scene. Only scenes that are strictly earlier count, so
// the order in which simultaneous scenes are followed makes no difference.
type Minds {
  now: StoryTime,
  first_learned: read FirstLearned,
  learned_in_scene: Set<(Character, Fact)> = Set(),
}

fn Minds.knows(self, who: Character, fact: Fact) -> Bool {
  @learned_in_scene.has((who, fact))
    or (@first_learned.get((who, fact)) is some(time) and time < @now)
}

// Returns an outcome for each event of each scene, at the same positions as in the story.
pub fn follow(story: Story) -> List<List<Outcome>> {
  first_learned = find_first_learned(story)
  story.scenes.map(scene => follow_scene(story, first_learned, scene))
}

fn find_first_learned(story: Story) -> FirstLearned {
  var first_learned: FirstLearned = Map()
  for scene in story.scenes.sorted_by(scene => scene.time) {
    for at, outcome in follow_scene(story, first_learned, scene) {
      for who in outcome.learners { first_learned[(who, scene.events[at].fact)] = scene.time }
    }
  }

  first_learned
}

fn follow_scene(story: Story, first_learned: FirstLearned, scene: Scene) -> List<Outcome> {
  var minds = Minds { now: scene.time, first_learned }, outcomes = List<Outcome>()
  for event in scene.events {
    outcome = outcome_of(story, minds, event)
    for who in outcome.learners { minds.learned_in_scene.add((who, event.fact)) }
    outcomes.push(outcome)
  }

  outcomes
}

fn outcome_of(story: Story, minds: Minds, event: Event) -> Outcome {
  missing: List<Fact> = match event.action {
    :say(who, _) | :lie(who, _) | :act(who) => if minds.knows(who, event.fact) {
      []
    } else {
      [event.fact]
    }
    :deduce(who) => story.missing_clues(event.fact, clue => minds.knows(who, clue))
    :witness(_) | :narrate => []
  }

  informed: List<Character> = match event.action {
    :witness(people) | :say(_, people) => people
    :deduce(who) => if missing.is_empty() { [who] } else { [] }
    :lie(_, _) | :act(_) | :narrate => []
  }

  Outcome { learners: informed.filter(who => not minds.knows(who, event.fact)), missing }
}

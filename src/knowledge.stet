// Follows what each character knows and believes, in story order.
part proofs/knowledge

import ./knowing
import ./story { Character, Fact, Scene, Story }
import ./story_time { StoryTime }

// What came of one event.
pub data Outcome {
  learners: List<Character>,  // Those who know or believe its fact now, and didn't before.
  slip: Slip?,  // It's none if its actor had all the knowledge and belief that it takes.
}

// A lie's refuters are borrowed from the story, since a long list may be needed at every lie.
pub type Slip =
  | missing(List<Fact>)              // The actor had to know or believe all of these, and doesn't.
  | unwitting_lie(refuters: [Fact])  // They lie about a falsehood, and know none of these.
  | stale(Stale)

pub fn Outcome.is_premature(self) -> Bool { @slip is some(:missing(_) | :unwitting_lie(_)) }

pub fn Outcome.is_stale(self) -> Bool { @slip is some(:stale(_)) }

// `who` relies on the falsehood, though they know these facts that refute it.
pub data Stale { who: Character, falsehood: Fact, refuters: List<Fact> }

type FirstLearned = Map<(Character, Fact), StoryTime>

// What everyone knows at some point in a scene. Only scenes that are strictly earlier count, so
// the order in which simultaneous scenes are followed makes no difference.
type Minds {
  now: StoryTime,
  first_learned: read FirstLearned,
  learned_in_scene: Set<(Character, Fact)> = Set(),
}

fn Minds.has_learned(self, who: Character, fact: Fact) -> Bool {
  @learned_in_scene.has((who, fact))
    or (@first_learned.get((who, fact)) is some(time) and time < @now)
}

fn Minds.sees_through(self, story: Story, who: Character, fact: Fact) -> Bool {
  story.refuters_of(fact).any(refuter => @has_learned(who, refuter))
}

// They know the fact, or still believe the falsehood.
fn Minds.holds(self, story: Story, who: Character, fact: Fact) -> Bool {
  @has_learned(who, fact) and not @sees_through(story, who, fact)
}

// `unheld` is what they need, and don't know or believe. The slip is stale if that's because
// they've seen through any of it.
fn Minds.slip_over(self, story: Story, who: Character, take unheld: List<Fact>) -> Slip? {
  from story

  if unheld.is_empty() { return none }
  falsehood =
    unheld.first_where(fact => @sees_through(story, who, fact)) else return :missing(unheld)
  refuters = story.refuters_of(falsehood).filter(refuter => @has_learned(who, refuter))
  :stale(Stale { who, falsehood, refuters })
}

pub spec fn is_right(story: Story, scene: Scene, at: Int, outcome: Outcome) -> Bool {
  is_right_slip(story, scene, at, outcome.slip) and every who: Character {
    outcome.learners.has(who) == knowing.learns(story, scene, at, who)
  }
}

spec fn is_right_slip(story: Story, scene: Scene, at: Int, slip: Slip?) -> Bool {
  (slip is not none) == knowing.is_unfounded(story, scene, at) and match slip {
    some(:stale(belief)) => knowing.stale_belief(story, scene, at) == belief.falsehood
    some(:missing(facts)) =>
      knowing.is_premature(story, scene, at) and knowing.lacks(story, scene, at, facts)
    some(:unwitting_lie(refuters)) =>
      knowing.is_premature(story, scene, at) and knowing.refute_lie(story, scene, at, refuters)
    none => knowing.stale_belief(story, scene, at) is none
  }
}

spec fn are_right(story: Story, scene: Scene, outcomes: [Outcome]) -> Bool {
  outcomes.size == scene.events.size
    and every at, outcome in outcomes { is_right(story, scene, at, outcome) }
}

// Returns an outcome for each event of each scene, at the same positions as in the story.
pub fn follow(story: Story) -> List<List<Outcome>> {
  claim result.size == story.scenes.size
  claim every index, scene in story.scenes { are_right(story, scene, result[index]) }

  first_learned = find_first_learned(story)
  story.scenes.map(scene => follow_scene(story, first_learned, scene).outcomes)
}

fn find_first_learned(story: Story) -> FirstLearned {
  claim every time: StoryTime { is_right_before(story, result, time) }

  var first_learned: FirstLearned = Map()
  scenes = story.scenes.sorted_by(scene => scene.time)
  for index, scene in scenes {
    invariant covers(story, scenes[..index], first_learned)

    learned = follow_scene(story, first_learned, scene).learned
    record(edit first_learned, learned, scene.time)
  }

  first_learned
}

fn record(edit first_learned: FirstLearned, learned: Set<(Character, Fact)>, time: StoryTime) {
  claim every key: (Character, Fact) {
    first_learned.get(key)
      == if learned.has(key) { some(time) } else { (old first_learned).get(key) }
  }

  for key in learned { first_learned[key] = time }
}

data Followed { outcomes: List<Outcome>, learned: Set<(Character, Fact)> }

fn follow_scene(story: Story, first_learned: FirstLearned, scene: Scene) -> Followed {
  from story, scene
  proved require is_right_before(story, first_learned, scene.time)
  claim are_right(story, scene, result.outcomes)
  claim are_lessons(story, scene, scene.events.size, result.learned)

  var minds = Minds { now: scene.time, first_learned }, outcomes = List<Outcome>()
  for at, event in scene.events {
    // The minds have gained just what the scene has taught so far.
    invariant are_lessons(story, scene, at, minds.learned_in_scene)
    invariant outcomes.size == at
      and every done, outcome in outcomes { is_right(story, scene, done, outcome) }

    prove is_up_to(story, scene, at, minds)
    outcome = outcome_of(story, scene, at, minds)
    remember(edit minds.learned_in_scene, outcome.learners, event.fact)
    outcomes.push(outcome)
  }

  Followed { outcomes, learned: minds.learned_in_scene }
}

fn remember(edit learned: Set<(Character, Fact)>, learners: [Character], fact: Fact) {
  claim every who: Character {
    every other: Fact {
      learned.has((who, other))
        == ((old learned).has((who, other)) or (other == fact and learners.has(who)))
    }
  }

  for who in learners { learned.add((who, fact)) }
}

fn outcome_of(story: Story, scene: Scene, at: Size, minds: Minds) -> Outcome {
  from story, scene
  proved require at < scene.events.size and is_up_to(story, scene, at, minds)
  claim is_right(story, scene, at, result)

  proof same_beliefs(story, scene, at, minds)
  event = scene.events[at]
  fact = event.fact
  slip = find_slip(story, scene, at, minds)
  informed: List<Character> = match event.action {
    :witness(people) | :say(_, people) => people
    :lie(_, people) => if story.is_false(fact) { people } else { [] }
    :deduce(who) => if slip is none { [who] } else { [] }
    :act(_) | :narrate => []
  }

  learners = informed.filter(
    who => not minds.has_learned(who, fact) and not minds.sees_through(story, who, fact)
  )
  Outcome { learners, slip }
}

fn find_slip(story: Story, scene: Scene, at: Size, minds: Minds) -> Slip? {
  from story, scene
  proved require at < scene.events.size and is_up_to(story, scene, at, minds)
  claim is_right_slip(story, scene, at, result)

  proof same_beliefs(story, scene, at, minds)
  event = scene.events[at]
  fact = event.fact
  match event.action {
    :lie(who, _) if story.is_false(fact) => if minds.sees_through(story, who, fact) {
      none
    } else {
      :unwitting_lie(story.refuters_of(fact))
    }
    :say(who, _) | :lie(who, _) | :act(who) => if minds.holds(story, who, fact) {
      none
    } else {
      minds.slip_over(story, who, [fact])
    }
    :deduce(who) if minds.sees_through(story, who, fact) => minds.slip_over(story, who, [fact])
    :deduce(who) => {
      unheld = story.missing_clues(fact, clue => minds.holds(story, who, clue))
      minds.slip_over(story, who, unheld)
    }
    :witness(_) | :narrate => none
  }
}

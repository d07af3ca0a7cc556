// Builds small stories for tests.
import ./story { Action, Clues, Event, Fact, Place, Scene, Story }
import ./story_time { StoryTime }

pub fn event(action: Action, fact: Fact) -> Event {
  Event { action, fact, is_hidden: false, place: Place { file: "book", line: 1 } }
}

pub fn sight(fact: Fact) -> Event { event(:witness(["Ann"]), fact) }

pub fn scene(minute: Int, events: [Event]) -> Scene { Scene { time: StoryTime(minute), events } }

// The killer follows from the boots and the motive, or from the diary. The motive follows from the
// will. Those that follow from nothing are the clues.
pub fn mystery(scenes: [Scene]) -> Story {
  var deductions = Map<Fact, List<Clues>>()
  deductions["killer"] = [["boots", "motive"], ["diary"]]
  deductions["motive"] = [["will"]]
  Story { deductions, clues: Set.of<Fact>(["boots", "diary", "will"]), scenes }
}

// The same mystery, with two falsehoods. The boots or the diary refute the alibi. Suicide follows
// from the will and the alibi, and only the killer refutes it.
pub fn with_falsehoods(scenes: [Scene]) -> Story {
  var story = mystery(scenes)
  story.refuters["alibi"] = ["boots", "diary"]
  story.refuters["suicide"] = ["killer"]
  story.deductions["suicide"] = [["will", "alibi"]]
  story
}

// Puts each event beside its time and what came of it, for the reports.
import ./knowledge { Outcome }
import ./reader { Reading }
import ./story { Event, Story }
import ./story_time { StoryTime }

pub data Step { time: StoryTime, event: Event, outcome: Outcome, reading: Reading }

pub fn in_page_order(story: Story) -> List<Step> {
  readings = reader.follow(story, story.events())
  var steps = List<Step>()
  for index, outcomes in knowledge.follow(story) {
    scene = story.scenes[index]
    for at, outcome in outcomes {
      reading = readings[steps.size]
      steps.push(Step { time: scene.time, event: scene.events[at], outcome, reading })
    }
  }

  steps
}

// Simultaneous scenes are listed by their files' names, so that the order of the files is no part
// of the answer.
pub fn in_story_order(story: Story) -> List<Step> {
  in_page_order(story).sorted_by(step => (step.time, step.event.place.file[..]))
}

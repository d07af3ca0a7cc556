// Puts each event beside its time and what came of it, for the reports.
part proofs/timeline

import ./knowledge { Outcome }
import ./reader { Reading }
import ./story { Character, Event, Fact, Scene, Story }
import ./story_time { StoryTime }

pub data Step { time: StoryTime, event: Event, outcome: Outcome, reading: Reading }

pub spec fn Step.teaches(self, who: Character, fact: Fact) -> Bool {
  @event.fact == fact and @outcome.learners.has(who)
}

// The event at this position in the scene with this index.
pub spec data Spot { index: Int, at: Int }

// Where each event of the first `done` scenes is, in page order.
pub spec fn spots(scenes: [Scene], done: Int) -> [Spot] {
  claim every spot in result {
    0 <= spot.index < done
      and scenes.get(spot.index) is some(scene)
      and 0 <= spot.at < scene.events.size
  }

  decreases max(done, 0)

  scene = scenes.get(done - 1) else return []
  spots(scenes, done - 1) + range_list(0, scene.events.size).map(at => Spot { index: done - 1, at })
}

// The step has the nth event of the book, with its scene's time and all that came of it.
pub spec fn is_step(story: Story, nth: Int, step: Step) -> Bool {
  spots(story.scenes, story.scenes.size).get(nth) is some(spot)
    and story.scenes.get(spot.index) is some(scene)
    and step.time == scene.time
    and scene.events.get(spot.at) == step.event
    and story.pages().get(nth) == step.event
    and knowledge.is_right(story, scene, spot.at, step.outcome)
    and reader.is_right(story, nth, step.reading)
}

pub spec fn are_steps(story: Story, steps: [Step]) -> Bool {
  steps.size == story.pages().size and every nth, step in steps { is_step(story, nth, step) }
}

// Each event of each scene has its own spot, and is at that position in the book.
pub proof fn spots_line_up(scenes: [Scene], done: Int) {
  require 0 <= done <= scenes.size

  spec events = scenes[..done].flat_map(scene => scene.events)
  claim spots(scenes, done).size == events.size
  claim every nth, spot in spots(scenes, done) { events[nth] == scenes[spot.index].events[spot.at] }
  claim every index in 0..done {
    every at in 0..scenes[index].events.size { spots(scenes, done).has(Spot { index, at }) }
  }

  decreases done

  if done > 0 { spots_line_up(scenes, done - 1) }
}

pub proof fn spots_grow(scenes: [Scene], done: Int, later: Int) {
  require 0 <= done <= later <= scenes.size
  claim spots(scenes, done).is_prefix_of(spots(scenes, later))
  decreases later

  if done < later { spots_grow(scenes, done, later - 1) }
}

pub spec fn is_step_of(story: Story, scene: Scene, at: Int, step: Step) -> Bool {
  step.time == scene.time
    and scene.events.get(at) == step.event
    and knowledge.is_right(story, scene, at, step.outcome)
}

// In whatever order they are, each step is one of the story's events, and each event has a step.
pub spec fn covers(story: Story, steps: [Step]) -> Bool {
  (every step in steps {
    any scene in story.scenes {
      any at in 0..scene.events.size { is_step_of(story, scene, at, step) }
    }
  })
    and every scene in story.scenes {
      every at in 0..scene.events.size {
        any step in steps { is_step_of(story, scene, at, step) }
      }
    }
}

pub fn in_page_order(story: Story) -> List<Step> {
  claim are_steps(story, result)

  proof spots_line_up(story.scenes, story.scenes.size)
  readings = reader.follow(story)
  var steps = List<Step>()
  for index, outcomes in knowledge.follow(story) {
    invariant steps.size == spots(story.scenes, index).size
    invariant every nth, step in steps { is_step(story, nth, step) }

    scene = story.scenes[index]
    proof spots_grow(story.scenes, index + 1, story.scenes.size)
    for at, outcome in outcomes {
      reading = readings[steps.size]
      steps.push(Step { time: scene.time, event: scene.events[at], outcome, reading })
    }
  }

  steps
}

// Simultaneous scenes are listed by their files' names, so that the order of the files is no part
// of the answer.
pub fn in_story_order(story: Story) -> List<Step> {
  claim is_permutation(result, in_page_order(story))
  claim covers(story, result)
  claim every later in 0..result.size {
    every earlier in 0..later { result[earlier].time <= result[later].time }
  }

  steps = in_page_order(story)
  proof steps_cover(story, steps)
  steps.sorted_by(step => (step.time, step.event.place.file[..]))
}

// A lemma for the steps that prove the timeline right.
part of timeline

proof fn steps_cover(story: Story, steps: [Step]) {
  require are_steps(story, steps)
  claim covers(story, steps)

  all = spots(story.scenes, story.scenes.size)
  spots_line_up(story.scenes, story.scenes.size)

  prove every index, scene in story.scenes {
    every at in 0..scene.events.size {
      all.has(Spot { index, at }) and any step in steps { is_step_of(story, scene, at, step) }
    }
  }
}

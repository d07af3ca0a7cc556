// What `check` has to report. The claims in findings.stet and main.stet hold the code to these
// definitions, which never run. An event is known by its position in the whole book.
import ./fairness
import ./findings { Finding, Kind }
import ./knowing
import ./story { Story }
import ./timeline

pub spec fn is_premature(story: Story, nth: Int) -> Bool {
  spot = timeline.spots(story.scenes, story.scenes.size).get(nth) else return false
  knowing.is_premature(story, story.scenes[spot.index], spot.at)
}

pub spec fn is_stale(story: Story, nth: Int) -> Bool {
  spot = timeline.spots(story.scenes, story.scenes.size).get(nth) else return false
  knowing.stale_belief(story, story.scenes[spot.index], spot.at) is not none
}

// It's the reader's first sight of a falsehood that's never exposed.
pub spec fn shows_unexposed_falsehood(story: Story, nth: Int) -> Bool {
  event = story.pages().get(nth) else return false
  fairness.shows(story, event)
    and not fairness.was_shown(story, nth, event.fact)
    and story.is_false(event.fact)
    and not fairness.is_exposed(story, event.fact)
}

// It's the reader's first sight of a clue that's never used.
pub spec fn plants_unused_clue(story: Story, nth: Int) -> Bool {
  event = story.pages().get(nth) else return false
  fairness.shows(story, event)
    and not fairness.was_shown(story, nth, event.fact)
    and story.clues.has(event.fact)
    and not fairness.is_used(story, event.fact)
}

pub spec fn has_problem(story: Story, nth: Int, kind: Kind) -> Bool {
  opaque

  match kind {
    :premature => is_premature(story, nth)
    :stale => is_stale(story, nth)
    :unfair => fairness.is_unfair(story, nth)
    :unused => plants_unused_clue(story, nth)
    :unexposed => shows_unexposed_falsehood(story, nth)
  }
}

pub spec data Problem { nth: Int, kind: Kind }

// Each problem with the first `done` events, once, in page order.
pub spec fn problems(story: Story, done: Int) -> [Problem] {
  claim every problem in result {
    0 <= problem.nth < done and has_problem(story, problem.nth, problem.kind)
  }

  decreases max(done, 0)

  if done <= 0 { return [] }
  problems(story, done - 1)
    + problem_at(story, done - 1, :premature)
    + problem_at(story, done - 1, :stale)
    + problem_at(story, done - 1, :unfair)
    + problem_at(story, done - 1, :unused)
    + problem_at(story, done - 1, :unexposed)
}

pub spec fn problem_at(story: Story, nth: Int, kind: Kind) -> [Problem] {
  if has_problem(story, nth, kind) { [Problem { nth, kind }] } else { [] }
}

// There's one finding for each problem, of the same kind and at its event's line, and no others.
pub spec fn are_reported(story: Story, due: [Problem], found: [Finding]) -> Bool {
  found.size == due.size and every at, problem in due {
    found[at].kind == problem.kind
      and story.pages().get(problem.nth) is some(event)
      and found[at].place == event.place
  }
}

// In a book with no problems, nobody in any scene knows too much or relies on what they don't
// believe, every revelation is fair, every clue that the reader sees is used, and every falsehood
// that they see is exposed.
pub proof fn no_problem_hides(story: Story) {
  spec events = story.pages()

  require problems(story, events.size).size == 0

  claim every scene in story.scenes {
    every at in 0..scene.events.size { not knowing.is_unfounded(story, scene, at) }
  }

  claim every nth in 0..events.size { not fairness.is_unfair(story, nth) }
  claim every clue in story.clues {
    if fairness.was_shown(story, events.size, clue) { fairness.is_used(story, clue) }
  }

  claim every falsehood, _ in story.refuters {
    if fairness.was_shown(story, events.size, falsehood) { fairness.is_exposed(story, falsehood) }
  }

  none_so_far(story, events.size)
  timeline.spots_line_up(story.scenes, story.scenes.size)
  prove every nth, spot in timeline.spots(story.scenes, story.scenes.size) {
    not has_problem(story, nth, :premature)
      and not has_problem(story, nth, :stale)
      and not knowing.is_unfounded(story, story.scenes[spot.index], spot.at)
  }
}

proof fn none_so_far(story: Story, done: Int) {
  require problems(story, done).size == 0
  claim every nth in 0..done {
    every kind: Kind { not has_problem(story, nth, kind) }
  }

  claim every clue in story.clues {
    if fairness.was_shown(story, done, clue) { fairness.is_used(story, clue) }
  }

  claim every falsehood, _ in story.refuters {
    if fairness.was_shown(story, done, falsehood) { fairness.is_exposed(story, falsehood) }
  }

  decreases max(done, 0)

  if done > 0 { none_so_far(story, done - 1) }
}

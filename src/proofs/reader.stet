// Terms and lemmas for the steps that prove `follow` right.
part of reader

// All that's been reached follows from the start.
spec fn is_forced(story: Story, start: Set<Fact>, reached: Set<Fact>) -> Bool {
  every facts: Set<Fact> {
    if fairness.is_complete(story, facts) and is_subset(start, facts) { is_subset(reached, facts) }
  }
}

spec fn Reader.counts(self, who: Character, fact: Fact) -> Bool {
  @settled.has(fact) or (@hearsay.get(fact) is some(speaker) and speaker != who)
}

spec fn Reader.is_full(self, story: Story, who: Character, facts: Set<Fact>) -> Bool {
  fairness.is_complete(story, facts) and every fact: Fact {
    if @counts(who, fact) { facts.has(fact) }
  }
}

// All that's been reached follows from what counts for this revealer.
spec fn Reader.forces(self, story: Story, who: Character, reached: Set<Fact>) -> Bool {
  every facts: Set<Fact> {
    if @is_full(story, who, facts) { is_subset(reached, facts) }
  }
}

// What's been worked out does follow.
spec fn is_sound(story: Story, reader: Reader) -> Bool {
  is_subset(reader.settled, reader.within_reach)
    and is_forced(story, reader.settled, reader.within_reach)
    and every who, reached in reader.with_hearsay { reader.forces(story, who, reached) }
}

spec fn is_word_of(story: Story, event: Event, who: Character) -> Bool {
  story.clues.has(event.fact) and event.action is :say(speaker, _) and speaker == who
}

spec fn counts_for(story: Story, index: Int, done: Int, who: Character, fact: Fact) -> Bool {
  any nth, event in story.pages() {
    nth < done
      and event.fact == fact
      and fairness.shows(story, event)
      and not (is_word_of(story, event, who) and fairness.scene_of(story, nth) == index)
  }
}

// The reader has read `done` events, and is in the scene with this index.
spec fn is_up_to(story: Story, index: Int, done: Int, reader: Reader) -> Bool {
  opaque
  (every fact: Fact {
    reader.has_seen(fact) == fairness.was_shown(story, done, fact)
  })
    and every who: Character {
      every fact: Fact {
        reader.counts(who, fact) == counts_for(story, index, done, who, fact)
      }
    }
}

spec fn has_taken_in(story: Story, event: Event, before: Reader, after: Reader) -> Bool {
  (every fact: Fact {
    after.has_seen(fact)
      == (before.has_seen(fact) or (fact == event.fact and fairness.shows(story, event)))
  })
    and every who: Character {
      every fact: Fact {
        after.counts(who, fact)
          == (before.counts(who, fact)
            or (fact == event.fact
              and fairness.shows(story, event)
              and not is_word_of(story, event, who)))
      }
    }
}

proof fn nothing_read(story: Story) { claim is_up_to(story, 0, 0, Reader {}) }

proof fn event_lines_up(story: Story, index: Int, nth: Int) {
  require story.scenes.get(index) is some(scene) and 0 <= nth < scene.events.size

  spec at = timeline.spots(story.scenes, index).size + nth
  claim story.pages().get(at) == story.scenes[index].events[nth]
  claim fairness.scene_of(story, at) == index

  timeline.spots_line_up(story.scenes, story.scenes.size)
  timeline.spots_grow(story.scenes, index + 1, story.scenes.size)
}

proof fn one_more_event(
  story: Story,
  index: Int,
  at: Int,
  event: Event,
  before: Reader,
  after: Reader,
) {
  require story.pages().get(at) == event and fairness.scene_of(story, at) == index
  require is_up_to(story, index, at, before) and has_taken_in(story, event, before, after)
  claim is_up_to(story, index, at + 1, after)
}

// In the next scene, all that's been shown counts for everyone.
proof fn next_scene(story: Story, index: Int, before: Reader, after: Reader) {
  spec done = timeline.spots(story.scenes, index + 1).size

  require 0 <= index < story.scenes.size and is_up_to(story, index, done, before)
  require after.hearsay.is_empty()
    and every fact: Fact { after.settled.has(fact) == before.has_seen(fact) }

  claim is_up_to(story, index + 1, done, after)

  timeline.spots_grow(story.scenes, index + 1, story.scenes.size)
}

// These facts are just what the best of readers has at this revelation.
proof fn best_reading(
  story: Story,
  index: Int,
  at: Int,
  reader: Reader,
  who: Character,
  reached: Set<Fact>,
) {
  require fairness.scene_of(story, at) == index and fairness.revealer(story, at) == who
  require is_up_to(story, index, at, reader)
  require reader.is_full(story, who, reached) and reader.forces(story, who, reached)
  claim fairness.is_full_reading(story, at, reached)
  claim every facts: Set<Fact> {
    if fairness.is_full_reading(story, at, facts) { is_subset(reached, facts) }
  }

  claim every clue: Fact {
    reached.has(clue) == fairness.is_within_reach(story, at, clue)
  }
}

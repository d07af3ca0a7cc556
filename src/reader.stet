// Follows what the reader knows, in page order. Story times play no part here.
part proofs/reader

import ./fairness { is_subset }
import ./story { Character, Event, Fact, Story }
import ./timeline

// What one event does for the reader.
pub data Reading {
  is_first_showing: Bool,
  missing: List<Fact>,  // If it's an unfair revelation, these are the clues that the reader lacks.
  only_said: List<Fact>,  // Those of them that the reader has just the revealer's word for.
}

pub spec fn is_right(story: Story, at: Int, reading: Reading) -> Bool {
  event = story.pages().get(at) else return false
  reading.is_first_showing
      == (fairness.shows(story, event) and not fairness.was_shown(story, at, event.fact))
    and (reading.missing.size > 0) == fairness.is_unfair(story, at)
    and (reading.missing.size == 0 or fairness.lacks(story, at, reading.missing))
    and every clue: Fact {
      reading.only_said.has(clue)
        == (reading.missing.has(clue) and fairness.was_shown(story, at, clue))
    }
}

// What the reader has at some point in a scene.
type Reader {
  settled: Set<Fact> = Set(),  // What's been shown, and counts for anyone's revelation.
  // Clues that were first shown by being said in this scene, and who said each.
  hearsay: Map<Fact, Character> = Map(),

  // These keep what's been worked out, since a long chain of deductions is slow to follow again.
  within_reach: Set<Fact> = Set(),                  // From what's settled.
  with_hearsay: Map<Character, Set<Fact>> = Map(),  // From all that counts for each revealer.
}

// Returns a reading for each of the story's events, in page order.
pub fn follow(story: Story) -> List<Reading> {
  claim result.size == story.pages().size
  claim every at, reading in result { is_right(story, at, reading) }

  proof timeline.spots_line_up(story.scenes, story.scenes.size)
  proof nothing_read(story)
  var reader = Reader {}, readings = List<Reading>()
  for index, scene in story.scenes {
    invariant readings.size == timeline.spots(story.scenes, index).size
    invariant every at, reading in readings { is_right(story, at, reading) }
    invariant is_sound(story, reader) and is_up_to(story, index, readings.size, reader)

    for nth, event in scene.events {
      invariant readings.size == timeline.spots(story.scenes, index).size + nth
      invariant every at, reading in readings { is_right(story, at, reading) }
      invariant is_sound(story, reader) and is_up_to(story, index, readings.size, reader)

      proof event_lines_up(story, index, nth)
      readings.push(reader.read_event(story, event, proof_only(readings.size)))
    }

    spec at_end = reader
    reader.end_scene()
    proof next_scene(story, index, at_end, reader)
  }

  readings
}

fn Reader.read_event(edit self, story: Story, event: Event, at: ProofOnly<Int>) -> Reading {
  spec index = fairness.scene_of(story, at) else 0
  proved require story.pages().get(at) == event and fairness.scene_of(story, at) is not none
  proved require is_sound(story, self) and is_up_to(story, index, at, self)
  claim is_sound(story, self) and is_up_to(story, index, at + 1, self)
  claim is_right(story, at, result)

  spec before = self
  is_first_showing = shows_fact(story, event) and not @has_seen(event.fact)
  var missing = List<Fact>()
  if revealer(story, event, is_first_showing) is some(who) {
    @work_out_for(story, who)
    within_reach = @reach_for(who)
    missing = story.missing_clues(event.fact, clue => within_reach.has(clue))
    proof best_reading(story, index, at, before, who, within_reach)
    prove fairness.lacks(story, at, missing)
  }

  prove (missing.size > 0) == fairness.is_unfair(story, at)
  only_said = missing.filter(clue => @has_seen(clue))
  if shows_fact(story, event) { @take_in(story, event) }
  proof one_more_event(story, index, at, event, before, self)
  Reading { is_first_showing, missing, only_said }
}

fn Reader.has_seen(self, fact: Fact) -> Bool { @settled.has(fact) or @hearsay.has(fact) }

fn Reader.take_in(edit self, story: Story, event: Event) {
  proved require is_sound(story, self) and fairness.shows(story, event)
  claim is_sound(story, self) and has_taken_in(story, event, old self, self)

  if event.action is :say(speaker, _)
      and story.clues.has(event.fact)
      and not @settled.has(event.fact)
      and (@hearsay.get(event.fact) else speaker) == speaker {
    @hearsay[event.fact] = speaker
  } else {
    @settled.add(event.fact)
    @within_reach.add(event.fact)
  }
}

fn Reader.end_scene(edit self) {
  @settled.extend(@hearsay.keys())
  @within_reach.extend(@hearsay.keys())
  @hearsay.clear()
  @with_hearsay.clear()
}

fn Reader.reach_for(self, who: Character) -> read Set<Fact> {
  @with_hearsay.get(who) else @within_reach
}

// Brings `reach_for` up to all that follows from what counts for this person's revelation.
fn Reader.work_out_for(edit self, story: Story, who: Character) {
  proved require is_sound(story, self)
  claim is_sound(story, self)
  claim (old self).is_full(story, who, @reach_for(who))
  claim (old self).forces(story, who, @reach_for(who))

  work_out(story, edit @within_reach)
  from_others =
    @hearsay.keys().filter(clue => @hearsay.get(clue) != who and not @within_reach.has(clue))
  prove every fact: Fact {
    if @counts(who, fact) { @within_reach.has(fact) or from_others.has(fact) }
  }

  prove every fact in from_others { @counts(who, fact) }
  prove is_sound(story, self)
  if from_others.is_empty() and not @with_hearsay.has(who) { return }
  spec before = self
  edit facts = @with_hearsay.get_or_insert(who, Set())
  prove before.forces(story, who, facts)
  facts.add_all(@within_reach)
  facts.extend(from_others)
  prove before.forces(story, who, facts)
  work_out(story, edit facts)
  prove every other, reached in @with_hearsay { before.forces(story, other, reached) }
}

pub fn shows_fact(story: Story, event: Event) -> Bool {
  match event.action {
    :witness(_) | :say(_, _) | :deduce(_) | :narrate => not event.is_hidden
    :lie(_, _) => not event.is_hidden and story.is_false(event.fact)
    :act(_) => false
  }
}

// A detective who deduces in private and announces it later is making a revelation too, and so is
// a culprit who confesses. What the reader sees at first hand rests on no clues, and a
// false solution needn't be fair.
fn revealer(story: Story, event: Event, is_first_showing: Bool) -> Character? {
  if story.is_false(event.fact) { return none }
  match event.action {
    :deduce(who) if not event.is_hidden => who
    :say(who, _) if is_first_showing and story.deductions.has(event.fact) => who
    :deduce(_) | :say(_, _) | :witness(_) | :narrate | :lie(_, _) | :act(_) => none
  }
}

// Adds all that follows from these facts, since a reader needs no tag to make a deduction.
fn work_out(story: Story, edit facts: Set<Fact>) {
  claim fairness.is_complete(story, facts) and is_subset(old facts, facts)
  claim is_forced(story, old facts, facts)

  loop {
    invariant is_subset(old facts, facts) and is_forced(story, old facts, facts)

    var has_grown = false
    for fact, ways in story.deductions {
      invariant is_subset(old facts, facts) and is_forced(story, old facts, facts)
      invariant has_grown or every other: Fact {
        if not _rest.has(other) and fairness.follows_from(story, facts, other) { facts.has(other) }
      }

      if not facts.has(fact) and ways.any(clues => clues.all(clue => facts.has(clue))) {
        facts.add(fact)
        has_grown = true
      }
    }

    if not has_grown { return }
  }
}

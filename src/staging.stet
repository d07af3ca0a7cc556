// What a manuscript's tags mean: who is present, who hears what, and which scene it happens in. The
// claims in manuscript.stet and passes/ hold the code to these definitions, which never run. The
// tags are always the whole book's, in page order.
import ./knowing
import ./names { Names, is_same_name }
import ./story { Action, Character, Clues, Event, Fact, Refuters, Scene, Story }
import ./story_time { StoryTime }
import ./tags { Deed, Tag, Tagged }

// A name stands for whatever the first `done` tags declare by that name, whatever its case.
pub spec fn character_named(tags: [Tagged], done: Int, name: Str) -> Character? {
  decreases max(done, 0)

  (_, tag) = try tags.get(done - 1)
  if tag is :character(declared) and is_same_name(name, declared) { return Character(declared) }
  character_named(tags, done - 1, name)
}

pub spec fn fact_named(tags: [Tagged], done: Int, name: Str) -> Fact? {
  decreases max(done, 0)

  (_, tag) = try tags.get(done - 1)
  if tag is :fact(declared, _, _) and is_same_name(name, declared) { return Fact(declared) }
  fact_named(tags, done - 1, name)
}

// These are the facts that the first `done` tags declare by @clue.
pub spec fn are_clues(tags: [Tagged], done: Int, clues: Set<Fact>) -> Bool {
  every fact: Fact {
    clues.has(fact) == any at, (_, tag) in tags {
      at < done and tag is :fact(name, _, :clue) and Fact(name) == fact
    }
  }
}

// The positions of the @deduction tags for this fact, among the first `done`.
pub spec fn deductions_of(known: Names, tags: [Tagged], done: Int, fact: Fact) -> [Int] {
  range_list(0, done)
    .filter(at => tags.get(at) is some((_, :deduction(name, _))) and known.find_fact(name) == fact)
}

// These are the clues that the tag at this position names, each once.
pub spec fn is_way(known: Names, tags: [Tagged], at: Int, clues: [Fact]) -> Bool {
  tags.get(at) is some((_, :deduction(_, named)))
    and clues.all_distinct(clue => clue)
    and every clue: Fact {
      clues.has(clue) == any name in named { known.find_fact(name) == clue }
    }
}

// Each fact can be deduced in just the ways that the first `done` tags declare.
pub spec fn are_deductions(
  known: Names,
  tags: [Tagged],
  done: Int,
  deductions: Map<Fact, List<Clues>>,
) -> Bool {
  every fact: Fact {
    are_ways(known, tags, deductions_of(known, tags, done, fact), deductions.get(fact))
  }
}

pub spec fn are_ways(known: Names, tags: [Tagged], positions: [Int], found: List<Clues>?) -> Bool {
  ways = found else return positions.size == 0
  ways.size > 0
    and ways.size == positions.size
    and every nth, at in positions { is_way(known, tags, at, ways[nth]) }
}

pub spec fn is_falsehood(tags: [Tagged], fact: Fact) -> Bool {
  any (_, tag) in tags { tag is :fact(name, _, :falsehood) and Fact(name) == fact }
}

pub spec fn names_falsehood(known: Names, tags: [Tagged], name: Text) -> Bool {
  known.find_fact(name) is some(fact) and is_falsehood(tags, fact)
}

pub spec fn names_truth(known: Names, tags: [Tagged], name: Text) -> Bool {
  known.find_fact(name) is some(fact) and not is_falsehood(tags, fact)
}

// Only a fact refutes, is narrated or is a clue to a fact, and only a falsehood is refuted.
pub spec fn keeps_truth_apart(known: Names, tags: [Tagged], tag: Tag) -> Bool {
  match tag {
    :refutes(name, refuted) => names_truth(known, tags, name)
      and every other in refuted { names_falsehood(known, tags, other) }
    :deduction(name, clues) => names_falsehood(known, tags, name)
      or (names_truth(known, tags, name) and every clue in clues { names_truth(known, tags, clue) })
    :event(:narrates, facts, _) => every name in facts { names_truth(known, tags, name) }
    else => true
  }
}

pub spec fn says_refutes(known: Names, tag: Tag, fact: Fact, falsehood: Fact) -> Bool {
  tag is :refutes(name, refuted)
    and known.find_fact(name) == fact
    and any other in refuted { known.find_fact(other) == falsehood }
}

pub spec fn are_falsehoods(tags: [Tagged], refuters: Refuters) -> Bool {
  every fact: Fact { refuters.has(fact) == is_falsehood(tags, fact) }
}

// These are all of the book's falsehoods, each with just what the first `done` tags say refutes it.
pub spec fn are_refuters(known: Names, tags: [Tagged], done: Int, refuters: Refuters) -> Bool {
  are_falsehoods(tags, refuters) and every falsehood, found in refuters {
    every fact: Fact {
      found.has(fact)
        == any at, (_, tag) in tags { at < done and says_refutes(known, tag, fact, falsehood) }
    }
  }
}

// The time of the latest scene among the first `done` tags, in minutes since the start of year 0.
// It's none until a chapter has had a scene with a full time.
pub spec fn clock(tags: [Tagged], done: Int) -> Int? {
  decreases max(done, 0)

  (_, tag) = try tags.get(done - 1)
  match tag {
    :scene(time, _) => Int(time)
    :scene_after(gap, _) => (try clock(tags, done - 1)) + Int(gap)
    :heading | :chapter_line | :end_of_file => none
    else => clock(tags, done - 1)
  }
}

// Each gap among the first `done` tags has a scene to count from, and ends before the year 10,000.
pub spec fn can_time(tags: [Tagged], done: Int) -> Bool {
  every at, (_, tag) in tags {
    if at < done and tag is :scene_after(_, _) {
      clock(tags, at + 1) is some(minutes) and minutes < 25 * 146_097 * 24 * 60  // 25 × 400 years
    }
  }
}

// This is the tag at this position, with its full time in place of any gap.
pub spec fn is_in_full(tags: [Tagged], at: Int, written: Tagged) -> Bool {
  (place, tag) = tags.get(at) else return false
  :scene_after(_, is_offstage) = tag else return identical(written, tags[at])
  written is (same_place, :scene(time, same_kind))
    and identical(same_place, place)
    and same_kind == is_offstage
    and clock(tags, at + 1) == Int(time)
}

pub spec fn is_written_out(tags: [Tagged], written: [Tagged]) -> Bool {
  written.size == tags.size and every at, tag in written { is_in_full(tags, at, tag) }
}

pub type Setting = between_scenes | on_page | offstage

// Where the book is after its first `done` tags.
pub spec fn setting(tags: [Tagged], done: Int) -> Setting {
  decreases max(done, 0)

  (_, tag) = tags.get(done - 1) else return :between_scenes
  match tag {
    :scene(_, is_offstage) => if is_offstage { :offstage } else { :on_page }
    :heading | :scene_break | :end_of_file => :between_scenes
    else => setting(tags, done - 1)
  }
}

pub spec fn is_named(known: Names, people: [Text], who: Character) -> Bool {
  any name in people { known.find_character(name) == who }
}

// After the first `done` tags, they've arrived in the scene that's open, and haven't left since.
pub spec fn is_present(known: Names, tags: [Tagged], done: Int, who: Character) -> Bool {
  decreases max(done, 0)

  (_, tag) = tags.get(done - 1) else return false
  match tag {
    :scene(_, _) | :heading | :scene_break | :end_of_file => false
    :present(people) => is_named(known, people, who) or is_present(known, tags, done - 1, who)
    :leaves(people) => not is_named(known, people, who) and is_present(known, tags, done - 1, who)
    else => is_present(known, tags, done - 1, who)
  }
}

// The tag at this position reaches everyone that it names, and nobody else. If it has no such
// list, it reaches everyone present but the speaker.
pub spec fn reaches(
  known: Names,
  tags: [Tagged],
  at: Int,
  named: List<Text>?,
  speaker: Character?,
  hearers: [Character],
) -> Bool {
  every who: Character {
    hearers.has(who) == match named {
      some(people) => is_named(known, people, who)
      none => is_present(known, tags, at, who) and speaker != who
    }
  }
}

pub spec fn is_action(known: Names, tags: [Tagged], at: Int, deed: Deed, action: Action) -> Bool {
  opaque
  match deed {
    :witness(named) =>
      action is :witness(hearers) and reaches(known, tags, at, named, none, hearers)
    :says(name, named) => action is :say(who, hearers)
      and known.find_character(name) == who
      and reaches(known, tags, at, named, who, hearers)
    :lies(name, named) => action is :lie(who, hearers)
      and known.find_character(name) == who
      and reaches(known, tags, at, named, who, hearers)
    :deduces(name) => action is :deduce(who) and known.find_character(name) == who
    :acts(name) => action is :act(who) and known.find_character(name) == who
    :narrates => action is :narrate
  }
}

// The nth of the facts that are named by the tag at this position.
pub spec data Cue { at: Int, nth: Int }

pub spec fn is_event(known: Names, tags: [Tagged], cue: Cue, event: Event) -> Bool {
  opaque
  tags.get(cue.at) is some((place, :event(deed, facts, is_hidden)))
    and is_action(known, tags, cue.at, deed, event.action)
    and facts.get(cue.nth) is some(name)
    and known.find_fact(name) == event.fact
    and event.is_hidden == (is_hidden or setting(tags, cue.at) == :offstage)
    and event.place == place
}

pub spec data Outline { time: StoryTime, cues: List<Cue> }

// Each scene tag among the first `done`, with the cues that come before the next one.
pub spec fn outlines(tags: [Tagged], done: Int) -> [Outline] {
  claim setting(tags, done) == :between_scenes or result.size > 0
  decreases max(done, 0)

  (_, tag) = tags.get(done - 1) else return []
  before = outlines(tags, done - 1)
  match tag {
    :scene(time, _) => before + [Outline { time, cues: [] }]
    :event(_, facts, _) if before.last() is some(open) => {
      cues = open.cues + range_list(0, facts.size).map(nth => Cue { at: done - 1, nth })
      before.with_item_at(before.size - 1, Outline { time: open.time, cues })
    }
    else => before
  }
}

pub spec fn is_scene(known: Names, tags: [Tagged], outline: Outline, scene: Scene) -> Bool {
  scene.time == outline.time
    and scene.events.size == outline.cues.size
    and every at, cue in outline.cues { is_event(known, tags, cue, scene.events[at]) }
}

// The first `done` tags describe these scenes, with no event added, dropped or moved.
pub spec fn are_scenes(known: Names, tags: [Tagged], done: Int, scenes: [Scene]) -> Bool {
  scenes.size == outlines(tags, done).size and every index, outline in outlines(tags, done) {
    is_scene(known, tags, outline, scenes[index])
  }
}

pub spec fn is_here(known: Names, tags: [Tagged], at: Int, name: Text) -> Bool {
  known.find_character(name) is some(who) and is_present(known, tags, at, who)
}

pub spec fn are_here(known: Names, tags: [Tagged], at: Int, people: [Text]) -> Bool {
  every name in people { is_here(known, tags, at, name) }
}

pub spec fn is_possible(known: Names, tags: [Tagged], at: Int, deed: Deed) -> Bool {
  match deed {
    :witness(some(people)) => are_here(known, tags, at, people)
    :witness(none) => any who: Character { is_present(known, tags, at, who) }
    :says(name, some(people)) | :lies(name, some(people)) => is_here(known, tags, at, name)
      and are_here(known, tags, at, people)
      and every other in people { known.find_character(other) != known.find_character(name) }
    :says(name, none) | :lies(name, none) | :deduces(name) | :acts(name) =>
      is_here(known, tags, at, name)
    :narrates => setting(tags, at) != :offstage
  }
}

// The tag at this position names only what's declared, and makes sense where it stands.
pub spec fn can_follow(known: Names, tags: [Tagged], at: Int) -> Bool {
  (_, tag) = tags.get(at) else return false
  is_in_scene = setting(tags, at) != :between_scenes
  match tag {
    :deduction(name, clues) => known.find_fact(name) is some(fact)
      and every clue in clues { known.find_fact(clue) is some(other) and other != fact }
    :present(people) => is_in_scene
      and every name in people { known.find_character(name) is not none }
    :leaves(people) => is_in_scene and are_here(known, tags, at, people)
    :event(deed, facts, _) => is_in_scene
      and is_possible(known, tags, at, deed)
      and every name in facts { known.find_fact(name) is not none }
    :heading | :scene_break | :end_of_file | :chapter_line => true
    :character(_) | :fact(_, _, _) | :scene(_, _) => true
    :scene_after(_, _) => false  // Its gap has to be written out first.
    :refutes(_, _) => true       // `keeps_truth_apart` covers its names.
  }
}

// Nobody learns anything from a tag unless they're in the room at that line, and nobody at all
// learns from an @acts, a @narrates or a @lies about a true fact.
pub proof fn only_the_present_learn(
  known: Names,
  tags: [Tagged],
  story: Story,
  index: Int,
  at: Int,
  who: Character,
) {
  require every position in 0..tags.size { can_follow(known, tags, position) }
  require are_scenes(known, tags, tags.size, story.scenes)
  require story.scenes.get(index) is some(scene) and knowing.learns(story, scene, at, who)

  spec cue = outlines(tags, tags.size)[index].cues[at]
  claim is_present(known, tags, cue.at, who)
  claim tags[cue.at].1 is :event(:witness(_) | :says(_, _) | :deduces(_), _, _)
    or (tags[cue.at].1 is :event(:lies(_, _), _, _)
      and story.is_false(story.scenes[index].events[at].fact))
}

// Each fact of each event tag that can be followed is in one of the scenes.
pub proof fn no_event_is_dropped(known: Names, tags: [Tagged], done: Int, cue: Cue) {
  require 0 <= cue.at < done <= tags.size and can_follow(known, tags, cue.at)
  require tags[cue.at].1 is :event(_, facts, _) and 0 <= cue.nth < facts.size
  claim any outline in outlines(tags, done) { outline.cues.has(cue) }
  decreases done

  if cue.at < done - 1 {
    no_event_is_dropped(known, tags, done - 1, cue)
  } else {
    last = outlines(tags, done - 1).size - 1
    prove outlines(tags, done)[last].cues[outlines(tags, done - 1)[last].cues.size + cue.nth] == cue
  }
}

// Moving a chapter never changes its times. They're what they would be if it were the whole book.
pub proof fn chapter_keeps_its_times(
  before: [Tagged],
  chapter: [Tagged],
  after: [Tagged],
  done: Int,
) {
  require before.last() is none | some((_, :heading | :chapter_line | :end_of_file))
  require 0 <= done <= chapter.size
  claim clock(before + chapter + after, before.size + done) == clock(chapter, done)
  decreases done

  if done > 0 { chapter_keeps_its_times(before, chapter, after, done - 1) }
}

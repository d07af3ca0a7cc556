// Follows the tags from scene to scene, to build the story's events and deductions.
part proofs/scenes

import ../names { Names, without_repeats }
import ../refusal { Mistake, refuse_any }
import ../staging
import ../story { Action, Character, Clues, Event, Fact, Scene, Story }
import ../tags { Deed, Tagged }
import ./room { Room }

// A scene that's still being read.
type Stage { is_offstage: Bool, room: Room = :holding([]) }

// Why a tag makes no sense where it stands.
type Misplaced =
  | outside_scene
  | absent(Character)
  | no_witness
  | tells_self
  | circular
  | narrated_offstage

Misplaced is Shown {
  fn text(self) -> Text {
    match self {
      :outside_scene =>
        "this tag needs a @scene above it. A heading or a file's end closes a scene, as does * * *"
      :absent(who) => "{who} isn't present"
      :no_witness => "nobody is present to witness this. Use @narrates to tell only the reader"
      :tells_self => "a speaker can't be their own listener"
      :circular => "a fact can't be a clue to itself"
      :narrated_offstage => "the reader doesn't see an @offstage scene, so it can't have @narrates"
    }
  }
}

pub fn build_story(known: Names, take clues: Set<Fact>, tagged: [Tagged]) -> Story {
  claim succeeds == every at in 0..tagged.size { staging.can_follow(known, tagged, at) }
  claim if succeeds {
    staging.are_scenes(known, tagged, tagged.size, result.scenes)
  }

  claim if succeeds {
    staging.are_deductions(known, tagged, tagged.size, result.deductions)
  }

  claim if succeeds { identical(result.clues, old clues) }

  var story = Story { deductions: Map(), clues, scenes: [] }, mistakes = List<Mistake>()
  var stage: Stage? = none
  for at, (place, _) in tagged {
    invariant mistakes.is_empty() == every done in 0..at { staging.can_follow(known, tagged, done) }
    invariant if mistakes.is_empty() { is_up_to(known, tagged, at, story, stage) }
    invariant if mistakes.is_empty() { staging.are_deductions(known, tagged, at, story.deductions) }

    add_tag(edit story, edit stage, known, tagged, at) catch e {
      mistakes.push(Mistake { place, message: "{e}" })
    }
  }

  refuse_any(mistakes)
  story
}

fn add_tag(edit story: Story, edit stage: Stage?, known: Names, tagged: [Tagged], at: Size) {
  proved require at < tagged.size
  claim if is_up_to(known, tagged, at, old story, old stage) {
    succeeds == staging.can_follow(known, tagged, at)
  }

  claim if succeeds and is_up_to(known, tagged, at, old story, old stage) {
    is_up_to(known, tagged, at + 1, story, stage)
  }

  claim if succeeds and staging.are_deductions(known, tagged, at, old story.deductions) {
    staging.are_deductions(known, tagged, at + 1, story.deductions)
  }

  proof one_more_tag(known, tagged, at, story.deductions)
  (place, tag) = tagged[at]
  match tag {
    :chapter_line | :character(_) | :fact(_, _, _) | :refutes(_, _) => {}
    :heading | :scene_break | :end_of_file => stage = none
    :deduction(name, clue_names) => {
      fact = known.fact(name)
      clues = known.facts(clue_names)
      if clues.has(fact) { fail Misplaced.circular }
      spec way = clues
      story.deductions.get_or_insert(fact, []).push(clues)
      proof one_more_way(known, tagged, at, fact, way, old story.deductions, story.deductions)
    }
    :scene(time, is_offstage) => {
      story.scenes.push(Scene { time, events: [] })
      stage = Stage { is_offstage }
    }
    :scene_after(_, _) => panic("every gap has been written out")
    :present(people) => {
      edit open = stage else fail Misplaced.outside_scene
      arriving = find_characters(known, people) catch e {
        open.room = :unknown
        fail e
      }

      open.room.admit(arriving)
    }
    :leaves(people) => {
      edit open = stage else fail Misplaced.outside_scene
      leaving = open.find_all(known, people)
      open.room.dismiss(leaving)
    }
    :event(deed, facts, is_hidden) => {
      open = stage else fail Misplaced.outside_scene
      action = open.action_for(known, deed, proof_only(tagged), proof_only(at))
      events = facts.map(name => Event {
        action,
        fact: known.fact(name),
        is_hidden: is_hidden or open.is_offstage,
        place,
      })

      prove if is_stage(known, tagged, at, stage) {
        every nth, event in events {
          staging.is_event(known, tagged, staging.Cue { at, nth }, event)
        }
      }

      story.scenes[story.scenes.size - 1].events.append(events)
    }
  }
}

fn find_characters(known: Names, people: [Text]) -> List<Character> {
  claim succeeds == every name in people { known.find_character(name) is not none }
  claim if succeeds {
    every who: Character { result.has(who) == staging.is_named(known, people, who) }
  }

  people.map(name => known.character(name))
}

fn Stage.action_for(
  self,
  known: Names,
  deed: Deed,
  tagged: ProofOnly<[Tagged]>,
  at: ProofOnly<Int>,
) -> Action {
  claim if is_stage(known, tagged, at, self) {
    succeeds == staging.is_possible(known, tagged, at, deed)
  }

  claim if succeeds and is_stage(known, tagged, at, self) {
    staging.is_action(known, tagged, at, deed, result)
  }

  match deed {
    :witness(some(people)) => :witness(@find_all(known, people))
    :witness(none) if @room.is_known_empty() => fail Misplaced.no_witness
    :witness(none) => :witness(@room.people())
    :says(name, listeners) => {
      speaker = @find(known, name)
      :say(speaker, @audience(known, speaker, listeners))
    }
    :lies(name, listeners) => {
      speaker = @find(known, name)
      :lie(speaker, @audience(known, speaker, listeners))
    }
    :deduces(name) => :deduce(@find(known, name))
    :acts(name) => :act(@find(known, name))
    :narrates if @is_offstage => fail Misplaced.narrated_offstage
    :narrates => :narrate
  }
}

fn Stage.audience(self, known: Names, speaker: Character, named: List<Text>?) -> List<Character> {
  people = named else return @room.people().filter(who => who != speaker)
  listeners = @find_all(known, people)
  if listeners.has(speaker) { fail Misplaced.tells_self }
  listeners
}

fn Stage.find(self, known: Names, name: Str) -> Character {
  claim succeeds == @may_name(known, name)
  claim if succeeds { known.find_character(name) == result }

  who = known.character(name)
  if @room.is_known_absent(who) { fail Misplaced.absent(who) }
  who
}

fn Stage.find_all(self, known: Names, people: [Text]) -> List<Character> {
  claim succeeds == every name in people { @may_name(known, name) }
  claim if succeeds {
    every who: Character { result.has(who) == staging.is_named(known, people, who) }
  }

  without_repeats(people.map(name => @find(known, name)))
}

pub fn undeclared_deductions(story: Story) -> List<Mistake> {
  story.events()
    .filter(event => event.action is :deduce(_) and not story.deductions.has(event.fact))
    .map(event => Mistake {
      place: event.place,
      message: "no @deduction leads to \"{event.fact}\"",
    })
}

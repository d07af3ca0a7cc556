import ./samples { event, mystery, scene, sight, with_falsehoods }
import ./story { Action, Character }

fn hidden(seen: Event) -> Event { Event { ..seen, is_hidden: true } }

// Returns the clues that the reader lacks at the last event, if each has a scene to itself.
fn lacked(events: [Event]) -> Text {
  follow(mystery(events.map(only => scene(1, [only]))))[events.size - 1].missing
    .map(fact => "{fact}")
    .join(" ")
}

test "a solution is fair once its clues have been shown, in any way" {
  diary = event(each(:witness(["Bob"]), :say("Bob", []), :narrate), "diary")
  expect lacked([diary, event(:deduce("Ann"), "killer")]) == ""
}

test "a lie, a telling act or a hidden event shows the reader nothing" {
  will =
    each(event(:lie("Bob", ["Ann"]), "will"), event(:act("Bob"), "will"), hidden(sight("will")))
  expect lacked([will, event(:deduce("Ann"), "motive")]) == "will"
}

test "the reader can take a step that the page leaves out" {
  solution = event(:deduce("Ann"), "killer")
  expect lacked([sight("boots"), sight("will"), solution]) == ""
  expect lacked([sight("boots"), solution]) == "motive"
}

test "a private deduction is judged when it's first announced" {
  deduced = hidden(event(:deduce("Ann"), "motive"))
  announced = event(:say("Ann", ["Bob"]), "motive")
  expect lacked([deduced]) == ""
  expect lacked([deduced, announced]) == "will"
  expect lacked([deduced, sight("will"), announced]) == ""
  expect lacked([deduced, announced, announced]) == ""
}

test "a reader may watch the crime, and is still owed the detective's clues" {
  expect lacked([sight("motive")]) == ""
  expect lacked([sight("motive"), event(:deduce("Ann"), "motive")]) == "will"
}

// Returns a reading of Ann's solution, which follows these events in their scene.
fn solution_after(events: [Event]) -> Reading {
  follow(mystery([scene(1, events + [event(:deduce("Ann"), "killer")])]))[events.size]
}

test "only a showing on the page backs up a revealer's word, before it or after" {
  word = event(:say("Ann", ["Bob"]), "diary")
  action: Action = each(
    :witness(["Ann"]),
    :narrate,
    :deduce("Ann"),
    :say("Bob", []),
    :say("Ann", []),
    :lie("Bob", []),
    :act("Bob"),
  )
  other = Event { ..event(action, "diary"), is_hidden: each(false, true) }
  is_backed = not other.is_hidden and action is not :say("Ann", _) | :lie(_, _) | :act(_)
  reading = solution_after(if each(false, true) { [word, other] } else { [other, word] })
  expect reading.missing == if is_backed { [] } else { [Fact("diary")] }
  expect reading.only_said == reading.missing
}

test "what follows from a revealer's word doesn't count, though it did for someone else" {
  events = [sight("boots"), event(:say("Ann", []), "will"), event(:say("Bob", []), "killer")]
  reading = solution_after(events)
  expect reading.missing == [Fact("motive")]
  expect reading.only_said.is_empty()
}

// What someone does to one of the sample's facts.
data Move { verb: Verb, is_by_ann: Bool, fact: u8, is_hidden: Bool }

type Verb = witness | say | lie | deduce | act | narrate

fn made(move: Move) -> Event {
  who: Character = if move.is_by_ann { "Ann" } else { "Bob" }
  action: Action = match move.verb {
    :witness => :witness([who])
    :say => :say(who, [])
    :lie => :lie(who, [])
    :deduce => :deduce(who)
    :act => :act(who)
    :narrate => :narrate
  }

  facts: List<Fact> = ["boots", "diary", "will", "motive", "killer"]
  Event { ..event(action, facts[Int(move.fact) % facts.size]), is_hidden: move.is_hidden }
}

test "listing her clues never changes the verdict on a detective's solution" (
  earlier: List<Move>,
  gathering: List<Move>,
  interrupted_at: u8,
) {
  before = scene(1, earlier.map(move => made(move)))
  talk = gathering.map(move => made(move))
  at = Int(interrupted_at) % (talk.size + 1)
  listed = mystery([]).clues.keys().map(clue => event(:say("Ann", ["Bob"]), clue))
  solution = [event(:deduce("Ann"), "killer")]
  terse = follow(mystery([before, scene(1, talk + solution)]))
  wordy = follow(mystery([before, scene(1, talk[..at] + listed + talk[at..] + solution)]))
  expect wordy.last()?.missing == terse.last()?.missing
}

test "facts that only follow from each other are out of reach" {
  var circular = mystery([scene(1, [event(:deduce("Ann"), "motive")])])
  circular.deductions["will"] = [["motive"]]
  expect follow(circular)[0].missing == [Fact("will")]
}

test "all but an act shows a falsehood on the page, and it's never unfair" {
  action: Action =
    each(:witness(["Ann"]), :say("Ann", []), :lie("Ann", []), :deduce("Ann"), :act("Ann"))
  only = Event { ..event(action, "suicide"), is_hidden: each(false, true) }
  reading = follow(with_falsehoods([scene(1, [only])]))[0]
  expect reading.is_first_showing == (not only.is_hidden and action is not :act(_))
  expect reading.missing.is_empty()
}

import ./samples { event, mystery, scene }

// Describes each event's outcome in page order, with + before a learner and - before what's
// missing.
fn outcomes(scenes: [Scene]) -> List<Text> {
  follow(mystery(scenes)).flat_map(each_scene => each_scene.map(outcome => {
    (outcome.learners.map(who => "+{who}") + outcome.missing.map(fact => "-{fact}")).join(" ")
  }))
}

test "a fact passes from a witness to a listener, who learns it once" {
  seen = event(:witness(["Ann"]), "boots")
  told = event(:say("Ann", ["Bob"]), "boots")
  expect outcomes([scene(1, [seen, told, told]), scene(2, [told, event(:act("Bob"), "boots")])])
    == ["+Ann", "+Bob", "", "", ""]
}

test "the order of events within a scene counts" {
  acted = event(:act("Ann"), "boots")
  expect outcomes([scene(1, [acted, event(:witness(["Ann"]), "boots"), acted])])
    == ["-boots", "+Ann", ""]
}

test "only an earlier time in the story counts, wherever it's printed" {
  seen = event(:witness(["Ann"]), "boots")
  acted = event(:act("Ann"), "boots")
  expect outcomes([scene(2, [acted]), scene(1, [seen])]) == ["", "+Ann"]
  expect outcomes([scene(2, [seen]), scene(1, [acted])]) == ["+Ann", "-boots"]
  expect outcomes([scene(1, [seen]), scene(1, [acted])]) == ["+Ann", "-boots"]
  expect outcomes([scene(1, [acted]), scene(1, [seen])]) == ["-boots", "+Ann"]
}

test "neither a lie nor the narrator teaches anyone" {
  heard = event(each(:lie("Ann", ["Bob"]), :narrate), "boots")
  events = [event(:witness(["Ann"]), "boots"), heard, event(:act("Bob"), "boots")]
  expect outcomes([scene(1, events)]) == ["+Ann", "", "-boots"]
}

test "a speaker who can't know still informs the listeners, and learns nothing" {
  events = [event(:say("Ann", ["Bob"]), "boots"), event(:lie("Ann", ["Bob"]), "boots")]
  expect outcomes([scene(1, events)]) == ["+Bob -boots", "-boots"]
}

test "a deduction needs every clue of one way, and none is made unasked" {
  events = [
    event(:witness(["Ann"]), "boots"),
    event(:witness(["Ann"]), "will"),
    event(:deduce("Ann"), "killer"),
    event(:deduce("Ann"), "motive"),
    event(:deduce("Ann"), "killer"),
    event(:witness(["Bob"]), "diary"),
    event(:deduce("Bob"), "killer"),
  ]
  expect outcomes([scene(1, events)]) == ["+Ann", "+Ann", "-motive", "+Ann", "+Ann", "+Bob", "+Bob"]
}

test "a fact with no declared deduction can't be deduced" {
  expect outcomes([scene(1, [event(:deduce("Ann"), "boots")])]) == ["-boots"]
}

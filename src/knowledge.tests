import ./samples { event, scene, sight, with_falsehoods }

// Describes each event's outcome in page order, with + before a learner, and then its slip.
fn outcomes(scenes: [Scene]) -> List<Text> {
  follow(with_falsehoods(scenes)).flat_map(each_scene => each_scene.map(outcome => {
    (outcome.learners.map(who => "+{who}") + describe(outcome.slip)).join(" ")
  }))
}

// Puts - before what's missing, ? before what would refute a lie, and ! before a stale belief.
fn describe(slip: Slip?) -> List<Text> {
  match slip {
    some(:missing(facts)) => facts.map(fact => "-{fact}")
    some(:unwitting_lie(refuters)) => refuters.map(fact => "?{fact}")
    some(:stale(belief)) => ["!{belief.falsehood}"]
    none => []
  }
}

test "a fact passes from a witness to a listener, who learns it once" {
  seen = event(:witness(["Ann"]), "boots")
  told = event(:say("Ann", ["Bob"]), "boots")
  expect outcomes([scene(1, [seen, told, told]), scene(2, [told, event(:act("Bob"), "boots")])])
    == ["+Ann", "+Bob", "", "", ""]
}

test "the order of events within a scene counts" {
  acted = event(:act("Ann"), "boots")
  expect outcomes([scene(1, [acted, event(:witness(["Ann"]), "boots"), acted])])
    == ["-boots", "+Ann", ""]
}

test "only an earlier time in the story counts, wherever it's printed" {
  seen = event(:witness(["Ann"]), "boots")
  acted = event(:act("Ann"), "boots")
  expect outcomes([scene(2, [acted]), scene(1, [seen])]) == ["", "+Ann"]
  expect outcomes([scene(2, [seen]), scene(1, [acted])]) == ["+Ann", "-boots"]
  expect outcomes([scene(1, [seen]), scene(1, [acted])]) == ["+Ann", "-boots"]
  expect outcomes([scene(1, [acted]), scene(1, [seen])]) == ["-boots", "+Ann"]
}

test "neither a lie nor the narrator teaches anyone" {
  heard = event(each(:lie("Ann", ["Bob"]), :narrate), "boots")
  events = [event(:witness(["Ann"]), "boots"), heard, event(:act("Bob"), "boots")]
  expect outcomes([scene(1, events)]) == ["+Ann", "", "-boots"]
}

test "a speaker who can't know still informs the listeners, and learns nothing" {
  events = [event(:say("Ann", ["Bob"]), "boots"), event(:lie("Ann", ["Bob"]), "boots")]
  expect outcomes([scene(1, events)]) == ["+Bob -boots", "-boots"]
}

test "a deduction needs every clue of one way, and none is made unasked" {
  events = [
    event(:witness(["Ann"]), "boots"),
    event(:witness(["Ann"]), "will"),
    event(:deduce("Ann"), "killer"),
    event(:deduce("Ann"), "motive"),
    event(:deduce("Ann"), "killer"),
    event(:witness(["Bob"]), "diary"),
    event(:deduce("Bob"), "killer"),
  ]
  expect outcomes([scene(1, events)]) == ["+Ann", "+Ann", "-motive", "+Ann", "+Ann", "+Bob", "+Bob"]
}

test "a fact with no declared deduction can't be deduced" {
  expect outcomes([scene(1, [event(:deduce("Ann"), "boots")])]) == ["-boots"]
}

test "a falsehood is believed once it's staged or heard, even from someone who's reported" {
  acted = event(:act("Ann"), "alibi")
  heard = event(each(:say("Bob", ["Ann"]), :lie("Bob", ["Ann"])), "alibi")
  is_lie = heard.action is :lie(_, _)
  expect outcomes([scene(1, [acted, sight("alibi"), acted])]) == ["-alibi", "+Ann", ""]
  expect outcomes([scene(1, [heard, acted, event(:act("Bob"), "alibi")])])
    == [if is_lie { "+Ann ?boots ?diary" } else { "+Ann -alibi" }, "", "-alibi"]
}

test "any one refuting fact ends a belief, or stops it from starting" {
  (refuter, acted) = (sight(each("boots", "diary")), event(:act("Ann"), "alibi"))
  expect outcomes([scene(1, [sight("alibi"), refuter, sight("alibi"), acted])])
    == ["+Ann", "+Ann", "", "!alibi"]
  expect outcomes([scene(2, [sight("alibi"), acted]), scene(1, [refuter])])
    == ["", "!alibi", "+Ann"]
  expect outcomes([scene(1, [refuter]), scene(1, [sight("alibi"), acted])]) == ["+Ann", "+Ann", ""]
}

test "a liar has to have seen through the falsehood, and needn't have heard it" {
  lie = event(:lie("Ann", []), "alibi")
  expect outcomes([scene(1, [sight("alibi"), lie])]) == ["+Ann", "?boots ?diary"]
  expect outcomes([scene(1, [sight("diary"), lie])]) == ["+Ann", ""]
}

test "a false solution outlives the falsehood that it came from" {
  deduced = event(:deduce("Ann"), "suicide")
  acted = event(:act("Ann"), "suicide")
  events = [sight("will"), deduced, sight("alibi"), deduced, sight("boots"), acted]
  expect outcomes([scene(1, events)]) == ["+Ann", "-alibi", "+Ann", "+Ann", "+Ann", ""]
}

// Returns the falsehood that Ann relies on if she deduces suicide after seeing these.
fn relied_on(ways: [story.Clues], seen: [Fact]) -> Fact? {
  var book =
    with_falsehoods([scene(1, seen.map(fact => sight(fact)) + [event(:deduce("Ann"), "suicide")])])
  book.refuters["note"] = ["diary"]
  book.deductions["suicide"] = copy ways
  if follow(book)[0][seen.size].slip is some(:stale(belief)) { belief.falsehood } else { none }
}

test "a deduction is stale for its own falsehood, or else for the first in its nearest way" {
  expect relied_on([["alibi"]], ["boots", "killer"]) == "suicide"
  expect relied_on([["will"]], ["will", "killer"]) == "suicide"
  expect relied_on([["will", "note", "alibi"]], ["diary"]) == "note"
  expect relied_on([["will", "note", "alibi"]], ["boots"]) == "alibi"
  expect relied_on([["alibi"], ["will"]], ["boots"]) == "alibi"
  expect relied_on([["will"], ["alibi"]], ["boots"]) is none
  expect relied_on([["alibi"], ["will"]], ["boots", "will"]) is none
  expect relied_on([["alibi", "motive"], ["will"]], ["alibi", "boots"]) is none
}

import ./samples { event, mystery, scene, with_falsehoods }
import ./story { Action }

// The facts that this one event uses, if every fact is a clue.
fn used(only: Event) -> Text {
  var story = with_falsehoods([scene(1, [only])])
  story.clues = Set.of<Fact>(["boots", "diary", "killer", "motive", "will"])
  story.clues.difference(unused_clues(story)).map(fact => "{fact}").sorted().join(" ")
}

test "a deduction uses all that could lead to it, even off the page" {
  deduced = Event { ..event(:deduce("Ann"), "killer"), is_hidden: each(false, true) }
  expect used(deduced) == "boots diary motive will"
}

test "an announcement uses its clues, if the reader hears it" {
  announced = event(:say("Ann", []), "motive")
  expect used(announced) == "will"
  expect used(Event { ..announced, is_hidden: true }) == ""
}

test "nothing else uses a clue" {
  action: Action = each(:witness(["Ann"]), :lie("Ann", []), :act("Ann"), :narrate)
  expect used(event(action, "killer")) == ""
}

test "a conclusion in a loop of deductions uses the rest of the loop, and not itself" {
  concluded = event(each(:deduce("Ann"), :say("Ann", [])), "will")
  var circular = mystery([scene(1, [concluded])])
  circular.deductions["will"] = [["motive"]]
  circular.clues = Set.of<Fact>(["motive", "will"])
  expect unused_clues(circular).keys() == [Fact("will")]
  circular.scenes[0].events.push(event(:deduce("Ann"), "killer"))
  expect unused_clues(circular).is_empty()
}

test "a falsehood that's shown uses what refutes it, and one that's concluded uses its clues" {
  lie = event(:lie("Ann", []), "suicide")
  deduced = event(:deduce("Ann"), "suicide")
  expect used(event(:witness(["Ann"]), "alibi")) == "boots diary"
  expect used(event(:act("Ann"), "alibi")) == ""
  expect used(lie) == "killer"
  expect used(Event { ..lie, is_hidden: true }) == ""
  expect used(each(deduced, event(:say("Ann", []), "suicide"))) == "killer will"
  expect used(Event { ..deduced, is_hidden: true }) == "will"
}

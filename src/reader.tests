import ./samples { event, mystery }

fn hidden(seen: Event) -> Event { Event { ..seen, is_hidden: true } }

fn sight(fact: Fact) -> Event { event(:witness(["Ann"]), fact) }

// Returns the clues that the reader lacks at the last event.
fn lacked(events: [Event]) -> Text {
  follow(mystery([]), events)[events.size - 1].missing.map(fact => "{fact}").join(" ")
}

test "a solution is fair once its clues have been shown, in any way" {
  diary = event(each(:witness(["Bob"]), :say("Bob", []), :narrate), "diary")
  expect lacked([diary, event(:deduce("Ann"), "killer")]) == ""
}

test "a lie, a telling act or a hidden event shows the reader nothing" {
  will =
    each(event(:lie("Bob", ["Ann"]), "will"), event(:act("Bob"), "will"), hidden(sight("will")))
  expect lacked([will, event(:deduce("Ann"), "motive")]) == "will"
}

test "the reader can take a step that the page leaves out" {
  solution = event(:deduce("Ann"), "killer")
  expect lacked([sight("boots"), sight("will"), solution]) == ""
  expect lacked([sight("boots"), solution]) == "motive"
}

test "a private deduction is judged when it's first announced" {
  deduced = hidden(event(:deduce("Ann"), "motive"))
  announced = event(:say("Ann", ["Bob"]), "motive")
  expect lacked([deduced]) == ""
  expect lacked([deduced, announced]) == "will"
  expect lacked([deduced, sight("will"), announced]) == ""
  expect lacked([deduced, announced, announced]) == ""
}

test "a reader may watch the crime, and is still owed the detective's clues" {
  expect lacked([sight("motive")]) == ""
  expect lacked([sight("motive"), event(:deduce("Ann"), "motive")]) == "will"
}

test "facts that only follow from each other are out of reach" {
  var circular = mystery([])
  circular.deductions["will"] = [["motive"]]
  expect follow(circular, [event(:deduce("Ann"), "motive")])[0].missing == [Fact("will")]
}

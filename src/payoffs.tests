import ./samples { event, mystery }
import ./story { Action }

fn used(only: Event) -> Text {
  used_facts(mystery([]), [only]).map(fact => "{fact}").sorted().join(" ")
}

test "a deduction uses all that could lead to it, even off the page" {
  deduced = Event { ..event(:deduce("Ann"), "killer"), is_hidden: each(false, true) }
  expect used(deduced) == "boots diary motive will"
}

test "an announcement uses its clues, if the reader hears it" {
  announced = event(:say("Ann", []), "motive")
  expect used(announced) == "will"
  expect used(Event { ..announced, is_hidden: true }) == ""
}

test "nothing else uses a clue" {
  action: Action = each(:witness(["Ann"]), :lie("Ann", []), :act("Ann"), :narrate)
  expect used(event(action, "killer")) == ""
}

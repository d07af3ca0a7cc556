// Terms and lemmas for the steps that prove `build_story` right.
part of scenes

// A tag may name them, since they're declared and aren't known to be absent.
spec fn Stage.may_name(self, known: Names, name: Str) -> Bool {
  known.find_character(name) is some(who) and not @room.is_known_absent(who)
}

// The stage is as the first `done` tags leave it.
spec fn is_stage(known: Names, tagged: [Tagged], done: Int, stage: Stage?) -> Bool {
  open = stage else return staging.setting(tagged, done) == :between_scenes
  staging.setting(tagged, done)
      == (if open.is_offstage { staging.Setting.offstage } else { :on_page })
    and open.room is :holding(present)
    and every who: Character {
      present.has(who) == staging.is_present(known, tagged, done, who)
    }
}

spec fn is_up_to(known: Names, tagged: [Tagged], done: Int, story: Story, stage: Stage?) -> Bool {
  is_stage(known, tagged, done, stage)
    and (stage is none or story.scenes.size > 0)
    and staging.are_scenes(known, tagged, done, story.scenes)
}

// Only a @deduction adds to the deductions.
proof fn one_more_tag(known: Names, tagged: [Tagged], at: Int, deductions: Map<Fact, List<Clues>>) {
  require 0 <= at < tagged.size
  claim if tagged[at].1 is not :deduction(_, _)
      and staging.are_deductions(known, tagged, at, deductions) {
    staging.are_deductions(known, tagged, at + 1, deductions)
  }
}

// It adds one way to deduce its own fact.
proof fn one_more_way(
  known: Names,
  tagged: [Tagged],
  at: Int,
  fact: Fact,
  clues: Clues,
  before: Map<Fact, List<Clues>>,
  after: Map<Fact, List<Clues>>,
) {
  require tagged.get(at) is some((_, :deduction(name, _))) and known.find_fact(name) == fact
  require staging.is_way(known, tagged, at, clues)
  require after.get(fact) is some(ways) and ways == (before.get(fact) else []) + [clues]
  require every other: Fact { other == fact or after.get(other) == before.get(other) }
  claim if staging.are_deductions(known, tagged, at, before) {
    staging.are_deductions(known, tagged, at + 1, after)
  }

  prove every other: Fact {
    other == fact
      or identical(
        staging.deductions_of(known, tagged, at + 1, other),
        staging.deductions_of(known, tagged, at, other),
      )
  }

  prove identical(
    staging.deductions_of(known, tagged, at + 1, fact),
    staging.deductions_of(known, tagged, at, fact) + [at],
  )
}

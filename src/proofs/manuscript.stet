// A lemma for the steps that prove `read` right.
part of manuscript

proof fn facts_stay_apart(known: Names, tagged: [Tagged], story: Story) {
  require staging.are_deductions(known, tagged, tagged.size, story.deductions)
  require staging.are_falsehoods(tagged, story.refuters)
  require every (_, tag) in tagged { staging.keeps_truth_apart(known, tagged, tag) }
  claim deceit.keeps_facts_apart(story)

  prove every fact, ways in story.deductions {
    every nth, clues in ways {
      every clue in clues { story.is_false(fact) or not story.is_false(clue) }
    }
  } by {
    positions = staging.deductions_of(known, tagged, tagged.size, fact)
    prove staging.is_way(known, tagged, positions[nth], clues)
    prove staging.keeps_truth_apart(known, tagged, tagged[positions[nth]].1)
  }
}

// Finds what refutes each falsehood, and keeps falsehoods apart from facts.
import ../names { Names }
import ../refusal { Mistake, refuse_any }
import ../staging
import ../story { Fact, Refuters }
import ../tags { Tag, Tagged }

// A tag has a falsehood where it needs a fact, or a fact where it needs a falsehood.
type WrongKind =
  | false_refuter(Fact)
  | refutes_truth(Fact)
  | narrated_falsehood(Fact)
  | false_clue(Fact)

WrongKind is Shown {
  fn text(self) -> Text {
    match self {
      :false_refuter(falsehood) => "\"{falsehood}\" is a falsehood, so it can't refute anything"
      :refutes_truth(fact) => "\"{fact}\" isn't a falsehood, so it can't be refuted"
      :narrated_falsehood(falsehood) => "\"{falsehood}\" is a falsehood, so it can't be narrated"
      :false_clue(falsehood) => "\"{falsehood}\" is a falsehood, so no fact can be deduced from it"
    }
  }
}

// Also refuses any tag that would have a falsehood pass for a fact, or a fact for a falsehood.
pub fn find_refuters(known: Names, tagged: [Tagged]) -> Refuters {
  claim succeeds == every (_, tag) in tagged { staging.keeps_truth_apart(known, tagged, tag) }
  claim if succeeds { staging.are_refuters(known, tagged, tagged.size, result) }

  var refuters: Refuters = Map(), mistakes = List<Mistake>()
  for at, (_, tag) in tagged {
    invariant staging.are_falsehoods(tagged[..at], refuters)
    invariant every _, found in refuters { found.size == 0 }

    if tag is :fact(name, _, :falsehood) { refuters[Fact(name)] = [] }
  }

  for at, (place, tag) in tagged {
    invariant mistakes.is_empty()
      == every done in 0..at { staging.keeps_truth_apart(known, tagged, tagged[done].1) }
    invariant if mistakes.is_empty() { staging.are_refuters(known, tagged, at, refuters) }

    {
      refuse_falsehoods(refuters, known, tag, proof_only(tagged))
      record_refutes(edit refuters, known, tag, proof_only(tagged))
    } catch e {
      mistakes.push(Mistake { place, message: "{e}" })
    }
  }

  refuse_any(mistakes)
  refuters
}

// Only a fact can be narrated, or be a clue to a fact.
fn refuse_falsehoods(refuters: Refuters, known: Names, tag: Tag, tagged: ProofOnly<[Tagged]>) {
  proved require staging.are_falsehoods(tagged, refuters)
  claim succeeds == (tag is :refutes(_, _) or staging.keeps_truth_apart(known, tagged, tag))

  if tag is :deduction(name, clues) and not refuters.has(known.fact(name)) {
    if first_falsehood(refuters, known, clues) is some(clue) { fail WrongKind.false_clue(clue) }
  }

  if tag is :event(:narrates, facts, _) and first_falsehood(refuters, known, facts) is some(fact) {
    fail WrongKind.narrated_falsehood(fact)
  }
}

fn first_falsehood(refuters: Refuters, known: Names, named: [Text]) -> Fact? {
  known.facts(named).first_where(fact => refuters.has(fact))
}

// A @refutes has to name a fact, and then falsehoods.
fn record_refutes(edit refuters: Refuters, known: Names, tag: Tag, tagged: ProofOnly<[Tagged]>) {
  proved require staging.are_falsehoods(tagged, refuters)
  claim succeeds == (tag is not :refutes(_, _) or staging.keeps_truth_apart(known, tagged, tag))
  claim staging.are_falsehoods(tagged, refuters)
  claim if succeeds {
    every falsehood, found in refuters {
      every fact: Fact {
        found.has(fact)
          == ((old refuters)[falsehood].has(fact)
            or staging.says_refutes(known, tag, fact, falsehood))
      }
    }
  }

  if tag is :refutes(name, named) {
    refuter = known.fact(name)
    if refuters.has(refuter) { fail WrongKind.false_refuter(refuter) }
    add_refuter(edit refuters, refuter, known.facts(named))
  }
}

fn add_refuter(edit refuters: Refuters, refuter: Fact, refuted: [Fact]) {
  claim succeeds == every fact in refuted { (old refuters).has(fact) }
  claim every fact: Fact { refuters.has(fact) == (old refuters).has(fact) }
  claim if succeeds {
    every falsehood, found in refuters {
      every fact: Fact {
        found.has(fact)
          == ((old refuters)[falsehood].has(fact) or (fact == refuter and refuted.has(falsehood)))
      }
    }
  }

  for at, falsehood in refuted {
    invariant every fact: Fact { refuters.has(fact) == (old refuters).has(fact) }
    invariant every fact in refuted[..at] { refuters.has(fact) }
    invariant every other, found in refuters {
      every fact: Fact {
        found.has(fact)
          == ((old refuters)[other].has(fact) or (fact == refuter and refuted[..at].has(other)))
      }
    }

    edit found = refuters.get(falsehood) else fail WrongKind.refutes_truth(falsehood)
    found.push_unique(refuter)
  }
}

pub fn unrefuted_falsehoods(refuters: Refuters, tagged: [Tagged]) -> List<Mistake> {
  claim result.is_empty() == every (_, tag) in tagged {
    if tag is :fact(name, _, :falsehood) {
      refuters.get(Fact(name)) is some(found) and found.size > 0
    }
  }

  var mistakes = List<Mistake>()
  for (place, tag) in tagged {
    if tag is :fact(name, _, :falsehood) and refuters[Fact(name)].is_empty() {
      mistakes.push(Mistake { place, message: "no @refutes disproves \"{name}\"" })
    }
  }

  mistakes
}

// Gathers the characters, facts, clues and falsehoods that a book declares.
import ../names { Names }
import ../refusal { Mistake, refuse_any }
import ../staging
import ../story { Fact, Place }
import ../tags { Tag, Tagged }

pub data Declarations {
  names: Names = Names.new(),
  descriptions: Map<Fact, Text> = Map(),
  clues: Set<Fact> = Set(),
}

pub fn declare_names(tagged: [Tagged]) -> Declarations {
  claim if succeeds {
    every name: Text {
      result.names.find_character(name) == staging.character_named(tagged, tagged.size, name)
    }
  }

  claim if succeeds {
    every name: Text {
      result.names.find_fact(name) == staging.fact_named(tagged, tagged.size, name)
    }
  }

  claim if succeeds { staging.are_clues(tagged, tagged.size, result.clues) }

  var declared = Declarations {}, mistakes = List<Mistake>()
  for at, (place, tag) in tagged {
    invariant if mistakes.is_empty() {
      every name: Text {
        declared.names.find_character(name) == staging.character_named(tagged, at, name)
      }
    }

    invariant if mistakes.is_empty() {
      every name: Text {
        declared.names.find_fact(name) == staging.fact_named(tagged, at, name)
      }
    }

    invariant if mistakes.is_empty() { staging.are_clues(tagged, at, declared.clues) }

    declared.add(tag, place) catch e { mistakes.push(Mistake { place, message: e.message }) }
  }

  refuse_any(mistakes)
  declared
}

fn Declarations.add(edit self, tag: Tag, place: Place) {
  if tag is :character(name) { @names.declare_character(name, place) }
  if tag is :fact(name, description, kind) {
    @names.declare_fact(name, place)
    @descriptions[Fact(name)] = description
    if kind == :clue { @clues.add(Fact(name)) }
  }
}

// A tagged novel, with its prose left out.
import ./story_time { StoryTime }

// Both are names, spelled as they were declared. A falsehood is named like a fact, and is a Fact
// that its story marks as false.
pub type Character = distinct Text
pub type Fact = distinct Text

// Where a tag is in the manuscript.
pub data Place { file: Text, line: Int }

Place is Shown {
  fn text(self) -> Text { "{@file}:{@line}" }
}

pub type Action =
  | witness(witnesses: List<Character>)
  | say(speaker: Character, listeners: List<Character>)
  | lie(speaker: Character, listeners: List<Character>)
  | deduce(who: Character)
  | act(who: Character)  // Someone behaves as only a person who knows the fact would.
  | narrate              // The narrator tells the reader, and no character.

// One thing that happens to one fact. If it's hidden, the reader doesn't see it happen.
pub data Event { action: Action, fact: Fact, is_hidden: Bool, place: Place }

pub data Scene { time: StoryTime, events: List<Event> }

// All that it takes to deduce a fact in one way.
pub type Clues = List<Fact>

pub data Story {
  deductions: Map<Fact, List<Clues>>,  // The ways to deduce each fact. Any one of them will do.
  clues: Set<Fact>,                    // The facts that are declared by @clue.
  scenes: List<Scene>,                 // These are in page order.
  refuters: Refuters = Map(),
}

// Each falsehood, with the facts that refute it, in the order of their @refutes tags.
pub type Refuters = Map<Fact, List<Fact>>

pub fn Story.is_false(self, fact: Fact) -> Bool { @refuters.has(fact) }

// Nothing refutes a true fact.
pub fn Story.refuters_of(self, fact: Fact) -> [Fact] { @refuters.get(fact) else [] }

// Every event, in page order.
pub spec fn Story.pages(self) -> [Event] { @scenes.flat_map(scene => scene.events) }

pub fn Story.events(self) -> List<Event> {
  claim result == @pages()

  @scenes.flat_map(scene => scene.events)
}

// Returns what stands between someone and deducing `fact`, by the way that they're closest to
// completing. It's empty if they can deduce it, and the fact itself if nobody ever could.
pub fn Story.missing_clues(self, fact: Fact, has: fn(Fact) -> Bool) -> List<Fact> {
  claim result.is_empty()
    == (@deductions.get(fact) is some(all) and any clues in all {
      every clue in clues { has(clue) }
    })

  claim if @deductions.get(fact) is some(all) and all.size > 0 {
    (any clues in all { result == clues.filter(clue => not has(clue)) })
      and every clues in all { result.size <= clues.count(clue => not has(clue)) }
  } else {
    result == [fact]
  }

  // Of ways that lack as many, it takes the first.
  claim if @deductions.get(fact) is some(all)
      and all.min_by(clues => clues.count(clue => not has(clue))) is some(first) {
    result == first.filter(clue => not has(clue))
  }

  ways = @deductions.get(fact) else return [fact]
  nearest = ways.min_by(clues => clues.count(clue => not has(clue))) else return [fact]
  nearest.filter(clue => not has(clue))
}

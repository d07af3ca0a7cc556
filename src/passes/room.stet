// Who is in a scene, at some line of it.
import ../story { Character }

// After a @present with an undeclared name, there's no telling who is there. The book is refused
// for that name, and an unknown room gives no grounds for any further error.
pub type Room = holding(List<Character>) | unknown

// Those who are known to be here, in the order that they arrived.
pub fn Room.people(self) -> [Character] {
  if self is :holding(people) { people } else { [] }
}

pub fn Room.is_known_absent(self, who: Character) -> Bool {
  self is :holding(people) and not people.has(who)
}

pub fn Room.is_known_empty(self) -> Bool { self is :holding(people) and people.is_empty() }

pub fn Room.admit(edit self, take arriving: List<Character>) {
  claim (self is :unknown) == (old self is :unknown)
  claim if self is :holding(people) {
    every who: Character {
      people.has(who) == ((old self).people().has(who) or (old arriving).has(who))
    }
  }

  if edit self is :holding(people) {
    for who in take arriving { people.push_unique(who) }
  }
}

pub fn Room.dismiss(edit self, leaving: [Character]) {
  claim (self is :unknown) == (old self is :unknown)
  claim if self is :holding(people) {
    every who: Character {
      people.has(who) == ((old self).people().has(who) and not leaving.has(who))
    }
  }

  if edit self is :holding(people) { people.retain(who => not leaving.has(who)) }
}

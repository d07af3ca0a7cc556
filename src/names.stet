// The characters and facts that a manuscript declares. Names are looked up whatever their case.
import unicode
import ./story { Character, Fact, Place }

data Declared { name: Text, place: Place }

pub type Names { characters: Map<Text, Declared> = Map(), facts: Map<Text, Declared> = Map() }

pub data BadName { message: Text }

pub fn Names.new() -> Names { Names {} }

pub fn Names.declare_character(edit self, name: Str, place: Place) {
  if unicode.words(unicode.name_key(name)).has("to") {
    fail BadName { message: "a name can't have the word \"to\", which @says puts before listeners" }
  }

  declare(edit @characters, name, place)
}

pub fn Names.declare_fact(edit self, name: Str, place: Place) { declare(edit @facts, name, place) }

pub fn Names.character(self, name: Str) -> Character {
  Character(look_up(@characters, name, "@character"))
}

pub fn Names.fact(self, name: Str) -> Fact { Fact(look_up(@facts, name, "@fact or @clue")) }

fn declare(edit declared: Map<Text, Declared>, name: Str, place: Place) {
  key = unicode.name_key(name)
  if declared.get(key) is some(first) {
    fail BadName { message: "\"{name}\" is already declared, at {first.place}" }
  }

  declared[key] = Declared { name, place }
}

fn look_up(declared: Map<Text, Declared>, name: Str, declaring_tag: Str) -> Text {
  found = declared.get(unicode.name_key(name))
    else fail BadName { message: "no {declaring_tag} declares \"{name}\"" }
  found.name
}

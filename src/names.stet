// The characters and facts that a manuscript declares. A name's case and spacing don't matter, and
// nor do the ways in which editors and keyboards differ over it.
import unicode
import ./story { Character, Fact, Place }

data Declared { name: Text, place: Place }

pub type Names { characters: Map<Text, Declared> = Map(), facts: Map<Text, Declared> = Map() }

pub data BadName { message: Text }

pub BadName is Shown {
  fn text(self) -> Text { @message }
}

pub spec fn is_same_name(a: Str, b: Str) -> Bool { key_of(a) == key_of(b) }

fn key_of(name: Str) -> Text {
  visible = unicode.split_where(name, unicode.is_default_ignorable).join("")
  with_plain_letters(unicode.name_key(unicode.words(visible).join(" ")))
}

// Straightens the quotes in lower-case text, and makes each kind of i a plain one.
fn with_plain_letters(text: Str) -> Text {
  var plain = "", is_on_i = false
  for c in unicode.nfd(text).chars {
    if unicode.category(c) != :nonspacing_mark { is_on_i = c is 'i' | 'ı' }
    match c {
      '‘' | '’' => plain.push('\'')
      '“' | '”' => plain.push('"')
      'ı' => plain.push('i')
      '\u{307}' if is_on_i => {}  // İ in lower case is an i with this dot above it.
      else => plain.push_char(c)
    }
  }

  plain
}

pub fn Names.new() -> Names { Names {} }

pub fn Names.declare_character(edit self, name: Str, place: Place) {
  claim every other: Text { @find_fact(other) == (old self).find_fact(other) }
  claim if succeeds {
    every other: Text {
      if is_same_name(other, name) {
        (old self).find_character(other) is none and @find_character(other) == Character(name)
      } else {
        @find_character(other) == (old self).find_character(other)
      }
    }
  }

  if unicode.words(key_of(name)).has("to") {
    fail BadName { message: "a name can't have the word \"to\", which @says puts before listeners" }
  }

  declare(edit @characters, name, place)
}

pub fn Names.declare_fact(edit self, name: Str, place: Place) {
  claim every other: Text { @find_character(other) == (old self).find_character(other) }
  claim if succeeds {
    every other: Text {
      if is_same_name(other, name) {
        (old self).find_fact(other) is none and @find_fact(other) == Fact(name)
      } else {
        @find_fact(other) == (old self).find_fact(other)
      }
    }
  }

  declare(edit @facts, name, place)
}

pub fn Names.find_character(self, name: Str) -> Character? {
  Character((try @characters.get(key_of(name))).name)
}

pub fn Names.find_fact(self, name: Str) -> Fact? { Fact((try @facts.get(key_of(name))).name) }

pub fn Names.character(self, name: Str) -> Character {
  claim if @find_character(name) is some(who) { succeeds and result == who } else { fails }

  @find_character(name) else fail BadName { message: "no @character declares \"{name}\"" }
}

pub fn Names.fact(self, name: Str) -> Fact {
  claim if @find_fact(name) is some(fact) { succeeds and result == fact } else { fails }

  @find_fact(name) else fail BadName { message: "no @fact or @clue declares \"{name}\"" }
}

// Returns each fact once, however often it's named.
pub fn Names.facts(self, named: [Text]) -> List<Fact> {
  claim succeeds == every name in named { @find_fact(name) is not none }
  claim if succeeds {
    result.all_distinct(fact => fact) and every fact: Fact {
      result.has(fact) == any name in named { @find_fact(name) == fact }
    }
  }

  without_repeats(named.map(name => @fact(name)))
}

pub fn without_repeats<T: Key + Copy>(items: [T]) -> List<T> { Set.of(items).keys() }

fn declare(edit declared: Map<Text, Declared>, name: Str, place: Place) {
  key = key_of(name)
  if declared.get(key) is some(first) {
    fail BadName { message: "\"{name}\" is already declared, at {first.place}" }
  }

  declared[key] = Declared { name, place }
}

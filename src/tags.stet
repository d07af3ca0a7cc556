// The grammar of tags. It reads one line at a time, and leaves it to prose.stet to judge what isn't
// a tag. Names aren't looked up here.
import unicode
import ./gaps { Gap }
import ./prose
import ./story { Place }
import ./story_time { StoryTime }

pub type Tag =
  | heading       // A Markdown heading, which ends a scene.
  | scene_break   // So does a row such as * * *.
  | end_of_file   // And so does this. It's put after a file's last tag, and is never on a line.
  | chapter_line  // Prose that begins with "chapter". It stops a gap, but doesn't end a scene.
  | character(name: Text)
  | fact(name: Text, description: Text, kind: FactKind)
  | deduction(fact: Text, clues: List<Text>)
  | refutes(fact: Text, falsehoods: List<Text>)
  | scene(time: StoryTime, is_offstage: Bool)
  | scene_after(gap: Gap, is_offstage: Bool)  // It becomes a `scene` once its time is worked out.
  | present(names: List<Text>)
  | leaves(names: List<Text>)
  | event(deed: Deed, facts: List<Text>, is_hidden: Bool)

pub type Tagged = (Place, Tag)

pub type FactKind = fact | clue | falsehood

// Where a list of people is none, it means whoever is present.
pub type Deed =
  | witness(witnesses: List<Text>?)
  | says(speaker: Text, listeners: List<Text>?)
  | lies(speaker: Text, listeners: List<Text>?)
  | deduces(who: Text)
  | acts(who: Text)
  | narrates

table Keyword | form: Str {
  character   | "NAME"
  fact        | "FACT[: DESCRIPTION]"
  clue        | "FACT[: DESCRIPTION]"
  falsehood   | "FALSEHOOD[: DESCRIPTION]"
  deduction   | "FACT: CLUE, ..."
  refutes     | "FACT: FALSEHOOD, ..."
  scene       | "YYYY-MM-DD HH:MM [TITLE]"
  offstage    | "YYYY-MM-DD HH:MM [TITLE]"
  present     | "NAME, ..."
  leaves      | "NAME, ..."
  witness     | "[NAME, ...:] FACT, ..."
  says        | "NAME [to NAME, ...]: FACT, ..."
  lies        | "NAME [to NAME, ...]: FACT, ..."
  deduces     | "NAME: FACT, ..."
  acts        | "NAME: FACT, ..."
  narrates    | "FACT, ..."
  hidden      | "witness|says|lies|deduces|acts ..."
}

pub data BadTag { message: Text }

// Returns none for prose, unless it's a chapter line.
pub fn parse(line: Str) -> Tag? {
  // A line that begins with @ is never taken for prose, a heading or a break.
  claim if succeeds and line.starts_with("@") {
    result is some(tag) and tag is not :heading | :scene_break | :end_of_file | :chapter_line
  }

  // Files that were joined together may have a byte-order mark in the middle.
  (_, text) = unicode.split_prefix_where(line, prose.is_invisible)
  prove if line.starts_with("@") { text == line }
  if prose.stray_tag(text, word => keyword_of(word) is not none) is some(word) {
    fail BadTag {
      message: "@{word} is inside a line. Give the tag its own line, or write \\@ if it's prose",
    }
  }

  if prose.is_heading(text) { return :heading }
  if prose.is_scene_break(text) { return :scene_break }
  tag_text = text.strip_prefix("@")
    else return if prose.is_chapter_line(text) { :chapter_line } else { none }
  words = unicode.words(tag_text)
  if words is [first, second, ..] and keyword_of(first) == :hidden {
    return match parse_words(second, words[2..]) {
      :event(deed, facts, false) if deed is not :narrates => :event(deed, facts, true)
      else => fail expected(:hidden)
    }
  }

  parse_words(words.first() else "", words[min(1, words.size)..])
}

fn keyword_of(word: Str) -> Keyword? { Keyword.from_name(word.lower_ascii()) }

fn expected(keyword: Keyword) -> BadTag {
  BadTag { message: "expected @{keyword.name} {keyword.form}" }
}

fn parse_words(first: Str, rest: [Str]) -> Tag {
  keyword = keyword_of(first)
    else fail BadTag { message: "@{first} isn't a tag. If this line is prose, begin it with \\@" }
  parse_body(keyword, rest.join(" ")) else fail expected(keyword)
}

// The words of `body` have single spaces between them.
fn parse_body(keyword: Keyword, body: Str) -> Tag? {
  (head, tail) = body.cut(':')
  match keyword {
    :character => :character(try name(body))
    :fact => declaration(:fact, head, tail)
    :clue => declaration(:clue, head, tail)
    :falsehood => declaration(:falsehood, head, tail)
    :deduction => :deduction(try name(head), try names(try tail))
    :refutes => :refutes(try name(head), try names(try tail))
    :scene | :offstage if gaps.is_meant_as_gap(body) => {
      gap = gaps.leading_gap(body) catch e { fail BadTag { message: "{e}" } }
      :scene_after(gap, keyword == :offstage)
    }
    :scene | :offstage => :scene(try leading_time(body), keyword == :offstage)
    :present => :present(try names(body))
    :leaves => :leaves(try names(body))
    :witness if tail is none => event(:witness(none), body)
    :witness => event(:witness(try names(head)), try tail)
    :says | :lies => {
      (speaker, listeners) = try speaker_and_listeners(head)
      event(
        if keyword == :says { :says(speaker, listeners) } else { :lies(speaker, listeners) },
        try tail,
      )
    }
    :deduces => event(:deduces(try name(head)), try tail)
    :acts => event(:acts(try name(head)), try tail)
    :narrates => event(:narrates, body)
    :hidden => none  // `parse` deals with one that has a tag after it.
  }
}

fn declaration(kind: FactKind, head: Str, description: Str?) -> Tag? {
  :fact(try name(head), (description else "").trim(), kind)
}

fn event(deed: Deed, facts: Str) -> Tag? { :event(deed, try names(facts), false) }

fn leading_time(body: Str) -> StoryTime? {
  words = body.split(' ').list()
  time = try story_time.parse(words.first_items(2).join(" "))
  if changes_hour(words[2..].join(" "), time.hour()) {
    fail BadTag {
      message: "use the 24-hour clock, as in 21:00 for 9 pm. If that's the title, reword it",
    }
  }

  time
}

// The title begins with an am or a pm that would make this a different hour.
fn changes_hour(title: Str, hour: Int) -> Bool {
  lower = title.lower_ascii()
  words = unicode.split_where(lower, prose.is_between_words).filter(word => not word.is_empty())
  match words {
    ["am", ..] | ["a", "m", ..] => hour == 12
    ["pm", ..] | ["p", "m", ..] => hour < 12
    else => false
  }
}

fn speaker_and_listeners(text: Str) -> (Text, List<Text>?)? {
  (speaker, rest) = text.cut_text(" to ")
  listeners = rest else return (try name(speaker), none)
  (try name(speaker), try names(listeners))
}

fn name(text: Str) -> Text? {
  is_blank = text.chars.all(c => c == ' ' or unicode.is_default_ignorable(c))
  if is_blank or text.has(',') or text.has(':') { none } else { text.trim() }
}

fn names(text: Str) -> List<Text>? {
  var found = List<Text>()
  for part in text.split(',') { found.push(try name(part)) }
  found
}

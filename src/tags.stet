// Reads one line of a manuscript. Names aren't looked up here.
import unicode
import ./gaps { Gap }
import ./story { Place }
import ./story_time { StoryTime }

pub type Tag =
  | heading       // A Markdown heading, which ends a scene.
  | scene_break   // So does a row such as * * *.
  | end_of_file   // And so does this. It's put after a file's last tag, and is never on a line.
  | chapter_line  // Prose that begins with "chapter". It stops a gap, but doesn't end a scene.
  | character(name: Text)
  | fact(name: Text, description: Text, kind: FactKind)
  | deduction(fact: Text, clues: List<Text>)
  | refutes(fact: Text, falsehoods: List<Text>)
  | scene(time: StoryTime, is_offstage: Bool)
  | scene_after(gap: Gap, is_offstage: Bool)  // It becomes a `scene` once its time is worked out.
  | present(names: List<Text>)
  | leaves(names: List<Text>)
  | event(deed: Deed, facts: List<Text>, is_hidden: Bool)

pub type Tagged = (Place, Tag)

pub type FactKind = fact | clue | falsehood

// Where a list of people is none, it means whoever is present.
pub type Deed =
  | witness(witnesses: List<Text>?)
  | says(speaker: Text, listeners: List<Text>?)
  | lies(speaker: Text, listeners: List<Text>?)
  | deduces(who: Text)
  | acts(who: Text)
  | narrates

table Keyword | form: Str {
  character   | "NAME"
  fact        | "FACT[: DESCRIPTION]"
  clue        | "FACT[: DESCRIPTION]"
  falsehood   | "FALSEHOOD[: DESCRIPTION]"
  deduction   | "FACT: CLUE, ..."
  refutes     | "FACT: FALSEHOOD, ..."
  scene       | "YYYY-MM-DD HH:MM [TITLE]"
  offstage    | "YYYY-MM-DD HH:MM [TITLE]"
  present     | "NAME, ..."
  leaves      | "NAME, ..."
  witness     | "[NAME, ...:] FACT, ..."
  says        | "NAME [to NAME, ...]: FACT, ..."
  lies        | "NAME [to NAME, ...]: FACT, ..."
  deduces     | "NAME: FACT, ..."
  acts        | "NAME: FACT, ..."
  narrates    | "FACT, ..."
  hidden      | "witness|says|lies|deduces|acts ..."
}

pub data BadTag { message: Text }

// Returns none for prose, unless it's a chapter line.
pub fn parse(line: Str) -> Tag? {
  // A line that begins with @ is never taken for prose, a heading or a break.
  claim if succeeds and line.starts_with("@") {
    result is some(tag) and tag is not :heading | :scene_break | :end_of_file | :chapter_line
  }

  // Files that were joined together may have a byte-order mark in the middle.
  (_, text) = unicode.split_prefix_where(line, is_invisible)
  prove if line.starts_with("@") { text == line }
  if stray_tag(text) is some(word) {
    fail BadTag {
      message: "@{word} is inside a line. Give the tag its own line, or write \\@ if it's prose",
    }
  }

  if is_heading(text) { return :heading }
  if is_scene_break(text) { return :scene_break }
  tag_text = text.strip_prefix("@")
    else return if begins_with_chapter(text) { :chapter_line } else { none }
  words = unicode.words(tag_text)
  if words is [first, second, ..] and keyword_of(first) == :hidden {
    return match parse_words(second, words[2..]) {
      :event(deed, facts, false) if deed is not :narrates => :event(deed, facts, true)
      else => fail expected(:hidden)
    }
  }

  parse_words(words.first() else "", words[min(1, words.size)..])
}

fn is_invisible(c: Char) -> Bool {
  is_control = c is '\u{0}'..='\u{1f}' | '\u{7f}'..='\u{9f}'
  is_control or c.is_space() or unicode.is_default_ignorable(c)
}

// Returns the word of the first tag that doesn't begin the text, and isn't switched off.
fn stray_tag(text: Str) -> Str? {
  for at, byte in text.bytes {
    if byte != '@' or at == 0 or makes_prose(text[..at]) { continue }
    (word, _) = unicode.split_prefix_where(text[at + 1..], is_letter_or_digit)
    if keyword_of(word) is not none { return word }
  }

  none
}

// An @ after this text is part of a word, as in an address, or else is escaped.
fn makes_prose(text: Str) -> Bool {
  // An accent may be a character of its own, after its letter.
  (base, _) =
    unicode.split_suffix_where(text, c => unicode.category(c) is :nonspacing_mark | :spacing_mark)
  (_, last) = unicode.split_suffix_where(base, is_letter_or_digit)
  not last.is_empty() or text.ends_with("\\")
}

fn is_letter_or_digit(c: Char) -> Bool { unicode.is_letter(c) or unicode.is_digit(c) }

fn is_heading(text: Str) -> Bool {
  (marks, title) = unicode.split_prefix_where(text, c => c == '#')
  not marks.is_empty() and (unicode.trim(title).is_empty() or title[0] is ' ' | '\t')
}

fn is_scene_break(text: Str) -> Bool {
  mark = text.chars.first() else return false
  mark is '*' | '-' | '_'
    and text.chars.all(c => c == mark or is_invisible(c))
    and text.count("{mark}") >= 3
}

// Punctuation and symbols are ignored, though they may end the word, as in Chapter—Two.
fn begins_with_chapter(text: Str) -> Bool {
  var rest: Str = "chapter", has_begun = false
  for c in text.chars {
    if rest.is_empty() and is_between_words(c) { return true }
    if has_begun and c.is_space() { return false }
    if is_invisible(c) or unicode.is_punctuation_or_symbol(c) { continue }
    if rest.chars.first() != c.lower_ascii() { return false }
    rest = rest[1..]
    has_begun = true
  }

  rest.is_empty()
}

// Markdown's other form of heading is a line of prose with a row of = or - just under it.
pub fn underlines(line: Str, above: Str) -> Bool {
  marks = unicode.trim_where(line, is_invisible)
  title = unicode.trim_where(above, is_invisible)
  is_row = marks.bytes.all(mark => mark == '=') or marks.bytes.all(mark => mark == '-')
  is_prose = not title.is_empty() and not title.starts_with("@") and not is_scene_break(title)
  is_row and not marks.is_empty() and is_prose
}

fn keyword_of(word: Str) -> Keyword? { Keyword.from_name(word.lower_ascii()) }

fn expected(keyword: Keyword) -> BadTag {
  BadTag { message: "expected @{keyword.name} {keyword.form}" }
}

fn parse_words(first: Str, rest: [Str]) -> Tag {
  keyword = keyword_of(first)
    else fail BadTag { message: "@{first} isn't a tag. If this line is prose, begin it with \\@" }
  parse_body(keyword, rest.join(" ")) else fail expected(keyword)
}

// The words of `body` have single spaces between them.
fn parse_body(keyword: Keyword, body: Str) -> Tag? {
  (head, tail) = body.cut(':')
  match keyword {
    :character => :character(try name(body))
    :fact => declaration(:fact, head, tail)
    :clue => declaration(:clue, head, tail)
    :falsehood => declaration(:falsehood, head, tail)
    :deduction => :deduction(try name(head), try names(try tail))
    :refutes => :refutes(try name(head), try names(try tail))
    :scene | :offstage if gaps.is_meant_as_gap(body) => {
      gap = gaps.leading_gap(body) catch e { fail BadTag { message: "{e}" } }
      :scene_after(gap, keyword == :offstage)
    }
    :scene | :offstage => :scene(try leading_time(body), keyword == :offstage)
    :present => :present(try names(body))
    :leaves => :leaves(try names(body))
    :witness if tail is none => event(:witness(none), body)
    :witness => event(:witness(try names(head)), try tail)
    :says | :lies => {
      (speaker, listeners) = try speaker_and_listeners(head)
      event(
        if keyword == :says { :says(speaker, listeners) } else { :lies(speaker, listeners) },
        try tail,
      )
    }
    :deduces => event(:deduces(try name(head)), try tail)
    :acts => event(:acts(try name(head)), try tail)
    :narrates => event(:narrates, body)
    :hidden => none  // `parse` deals with one that has a tag after it.
  }
}

fn declaration(kind: FactKind, head: Str, description: Str?) -> Tag? {
  :fact(try name(head), (description else "").trim(), kind)
}

fn event(deed: Deed, facts: Str) -> Tag? { :event(deed, try names(facts), false) }

fn leading_time(body: Str) -> StoryTime? {
  words = body.split(' ').list()
  time = try story_time.parse(words.first_items(2).join(" "))
  if changes_hour(words[2..].join(" "), time.hour()) {
    fail BadTag {
      message: "use the 24-hour clock, as in 21:00 for 9 pm. If that's the title, reword it",
    }
  }

  time
}

// The title begins with an am or a pm that would make this a different hour.
fn changes_hour(title: Str, hour: Int) -> Bool {
  lower = title.lower_ascii()
  words = unicode.split_where(lower, is_between_words).filter(word => not word.is_empty())
  match words {
    ["am", ..] | ["a", "m", ..] => hour == 12
    ["pm", ..] | ["p", "m", ..] => hour < 12
    else => false
  }
}

fn is_between_words(c: Char) -> Bool {
  c.is_space() or (unicode.is_punctuation_or_symbol(c) and c is not '\'' | '’')
}

fn speaker_and_listeners(text: Str) -> (Text, List<Text>?)? {
  (speaker, rest) = text.cut_text(" to ")
  listeners = rest else return (try name(speaker), none)
  (try name(speaker), try names(listeners))
}

fn name(text: Str) -> Text? {
  is_blank = text.chars.all(c => c == ' ' or unicode.is_default_ignorable(c))
  if is_blank or text.has(',') or text.has(':') { none } else { text.trim() }
}

fn names(text: Str) -> List<Text>? {
  var found = List<Text>()
  for part in text.split(',') { found.push(try name(part)) }
  found
}

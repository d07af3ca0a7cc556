// Judges the text around the tags: which lines are headings, breaks or chapter lines, and whether a
// tag has strayed into the middle of one.
import unicode

pub fn is_heading(text: Str) -> Bool {
  (marks, title) = unicode.split_prefix_where(text, c => c == '#')
  not marks.is_empty() and (unicode.trim(title).is_empty() or title[0] is ' ' | '\t')
}

// Markdown's other form of heading is a line of prose with a row of = or - just under it.
pub fn underlines(line: Str, above: Str) -> Bool {
  marks = unicode.trim_where(line, is_invisible)
  title = unicode.trim_where(above, is_invisible)
  is_row = marks.bytes.all(mark => mark == '=') or marks.bytes.all(mark => mark == '-')
  is_prose = not title.is_empty() and not title.starts_with("@") and not is_scene_break(title)
  is_row and not marks.is_empty() and is_prose
}

pub fn is_scene_break(text: Str) -> Bool {
  mark = text.chars.first() else return false
  mark is '*' | '-' | '_'
    and text.chars.all(c => c == mark or is_invisible(c))
    and text.count("{mark}") >= 3
}

// The line's first word is "chapter". Anything that's ignored may come before the word or inside
// it, as in **C**hapter, but a space may only come before it.
pub fn is_chapter_line(text: Str) -> Bool {
  var rest = skip(text, c => c.is_space() or is_ignored(c))
  for letter in "chapter".chars {
    rest = skip(rest, is_ignored)
    if rest.chars.first()?.lower_ascii() != letter { return false }
    rest = rest[1..]
  }

  is_end_of_word(rest)
}

// Punctuation may end a word, as in Chapter—Two, but the word goes on in Chapter's and Chapter2.
fn is_end_of_word(rest: Str) -> Bool {
  next = rest.chars.first_where(c => is_between_words(c) or not is_ignored(c)) else return true
  is_between_words(next)
}

fn is_ignored(c: Char) -> Bool {
  if c is 'a'..='z' | 'A'..='Z' { return false }  // Most lines begin so, and this is quick to test.
  not c.is_space() and (is_invisible(c) or unicode.is_punctuation_or_symbol(c))
}

fn skip(text: Str, is_skipped: fn(Char) -> Bool) -> Str {
  unicode.split_prefix_where(text, is_skipped).1
}

// Returns the word of the first tag that doesn't begin the text, and isn't switched off.
pub fn stray_tag(text: Str, is_keyword: fn(Str) -> Bool) -> Str? {
  for at, byte in text.bytes {
    if byte != '@' or at == 0 or makes_prose(text[..at]) { continue }
    (word, _) = unicode.split_prefix_where(text[at + 1..], is_letter_or_digit)
    if is_keyword(word) { return word }
  }

  none
}

// An @ after this text is part of a word, as in an address, or else is escaped.
fn makes_prose(text: Str) -> Bool {
  // An accent may be a character of its own, after its letter.
  (base, _) =
    unicode.split_suffix_where(text, c => unicode.category(c) is :nonspacing_mark | :spacing_mark)
  (_, last) = unicode.split_suffix_where(base, is_letter_or_digit)
  not last.is_empty() or text.ends_with("\\")
}

fn is_letter_or_digit(c: Char) -> Bool { unicode.is_letter(c) or unicode.is_digit(c) }

pub fn is_invisible(c: Char) -> Bool {
  is_control = c is '\u{0}'..='\u{1f}' | '\u{7f}'..='\u{9f}'
  is_control or c.is_space() or unicode.is_default_ignorable(c)
}

pub fn is_between_words(c: Char) -> Bool {
  c.is_space() or (unicode.is_punctuation_or_symbol(c) and c is not '\'' | '’')
}

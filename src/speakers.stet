// Finds a speaker's name that's written in the text, as in "ALICE: Hello".

import unicode
import ./lines { spaces }

// Which labels name a speaker. A <v> tag always does.
pub type SpeakerLabels =
  | names     // "Alice Smith: Hello", as well as those below.
  | capitals  // "ALICE: Hello" and "[Alice]: Hello", which leaves "Theorem: …" as text.
  | tags_only

// `size` covers the name, all that's in front of it, and its colon.
pub data SpeakerLabel { name: Str, size: Size }

// A phrase with more words than this is more likely a title or a sentence than a name.
const max_name_words = 4

// Words that stay in lower case in the middle of a name.
const particles: List<Text> = ["al", "bin", "da", "de", "del", "der", "di", "la", "van", "von"]

// Captions begin a line with one of these when someone else starts to speak.
const change_marks: List<Text> = [">>>", ">>", "-", "–", "—"]

pub fn marks_change_of_speaker(line: Str) -> Bool {
  (mark, rest) = cut_change_mark(line) else return false

  // A short dash may be a minus sign, or half of a pause.
  not (mark is "-" | "–" and rest.get(0) is '0'..='9' | '-')
}

// The mark that a line begins with, and what follows that.
fn cut_change_mark(line: Str) -> (Str, Str)? {
  from line

  seen = unicode.split_prefix_where(line, char => is_indent(char) or is_direction_mark(char)).1
  for mark in change_marks {
    if seen.strip_prefix(mark) is some(rest) { return (seen.first_bytes(mark.size), rest) }
  }

  none
}

// ASCII whitespace, or a no-break space.
fn is_indent(char: Char) -> Bool {
  char is ' ' | '\t' | '\n' | '\u{c}' | '\r' | '\u{a0}' | '\u{2007}' | '\u{202f}'
}

fn is_direction_mark(char: Char) -> Bool {
  char is '\u{61c}' | '\u{200e}' | '\u{200f}' | '\u{202a}'..='\u{202e}' | '\u{2066}'..='\u{2069}'
}

pub fn read_speaker_label(line: Str, labels: SpeakerLabels) -> SpeakerLabel? {
  claim if result is some(label) { line.is_boundary(label.size) }

  if labels == :tags_only or not line.has(':') { return none }

  rest = cut_change_mark(line)?.1 else line
  seen = unicode.split_prefix_where(rest, char => char.is_space() or is_direction_mark(char)).1
  start = line.size - seen.size
  colon = start + try find_outer_colon(line.bytes[start..])

  // With no space after it, the colon is part of something like a time or a web address.
  if line.get(colon + 1) is some(next) and not spaces.has(next) { return none }

  name = try read_name(unicode.trim(seen.first_bytes(colon - start)), labels)
  SpeakerLabel { name, size: colon + 1 }
}

// Finds the text's first colon that's in no parentheses, nor in the brackets that it begins with.
fn find_outer_colon(text: [u8]) -> Size? {
  claim if result is some(at) { at < text.size and text[at] == ':' }

  first = if text.starts_with("[") { try text.find(']') } else { 0 }
  var depth = 0
  for at in first..text.size {
    match text[at] {
      '(' => depth += 1
      ')' if depth > 0 => depth -= 1
      ':' if depth == 0 => return at
      else => {}
    }
  }

  none
}

fn read_name(text: Str, labels: SpeakerLabels) -> Str? {
  // What stands in front of a break such as &#10; is the line above, and would be lost as part of
  // the name.
  if text.chars.any(is_line_break) { return none }

  if text.strip_prefix("[")?.strip_suffix("]") is some(inside) {
    name = unicode.trim(inside)
    is_time = name.has(':') and not name.chars.any(char => unicode.is_letter(char))
    return if name.is_empty() or is_time or name.has(']') { none } else { name }
  }

  // A remark may follow the name, as in "MAN (on radio)".
  (name, remarks) = unicode.split_prefix_where(text, char => char != '(')
  if labels == :capitals and name.chars.any(char => unicode.is_lower(char)) { return none }
  if is_name(name) and is_all_in_parentheses(remarks) { text } else { none }
}

fn is_line_break(char: Char) -> Bool { char is '\n'..='\r' | '\u{85}' | '\u{2028}' | '\u{2029}' }

// Whether only whitespace is outside the parentheses, and each one is closed.
fn is_all_in_parentheses(text: Str) -> Bool {
  var depth = 0
  for char in text.chars {
    match char {
      '(' => depth += 1
      ')' if depth > 0 => depth -= 1
      else => if depth == 0 and not char.is_space() { return false }
    }
  }

  depth == 0
}

fn is_name(text: Str) -> Bool {
  words = unicode.words(text)
  [first, ..] = words else return false
  if words.size > max_name_words or not is_capitalized(first) { return false }

  for at, word in words {
    is_particle = at + 1 < words.size and particles.has(word)
    is_number = word.trim_prefix("#").bytes.parse_digits(10) is not none
    if not (is_capitalized(word) or is_particle or is_number) { return false }
  }

  true
}

fn is_capitalized(word: Str) -> Bool {
  word.first_chars(1).chars.any(char => unicode.is_upper(char)) and word.chars.all(may_be_in_name)
}

// A script without capitals may have no spaces either, so a whole sentence would pass for a word.
fn may_be_in_name(char: Char) -> Bool {
  if unicode.category(char) == :other_letter { return unicode.script(char) == :latin }

  char is '.' | '\'' | '’' | '-' | '_' or not unicode.is_punctuation_or_symbol(char)
}

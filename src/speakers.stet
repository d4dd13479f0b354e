// Finds where the text shows a new speaker: by a label, as in "ALICE: Hello", or by a change mark,
// as in "- Hello".

import unicode
import ./lines { spaces }

// Which labels name a speaker. A <v> tag always does.
pub type SpeakerLabels =
  | names     // "Alice Smith: Hello", as well as those below.
  | capitals  // "ALICE: Hello" and "[Alice]: Hello", which leaves "Theorem: …" as text.
  | tags_only

// `size` covers the name, all that's in front of it, and its colon.
pub data SpeakerLabel { name: Str, size: Size }

// How a line shows that someone starts to speak.
pub type SpeakerChange = labeled(SpeakerLabel) | marked

// A phrase with more words than this is more likely a title or a sentence than a name.
const max_name_words = 4

// A name without brackets ends at its first remark, or else at its colon.
const name_ends = ascii_set("(:")

// Words that stay in lower case in the middle of a name.
const particles: List<Text> = ["al", "bin", "da", "de", "del", "der", "di", "la", "van", "von"]

// Captions begin a line with one of these when someone else starts to speak.
const change_marks: List<Text> = [">>>", ">>", "-", "–", "—"]

// A label comes first, since it may have a mark in front of it. `has_words_after` says that the cue
// has more words after this line.
pub fn read_speaker_change(
  line: Str,
  speaker_labels: SpeakerLabels,
  has_words_after: Bool,
) -> SpeakerChange? {
  if read_speaker_label(line, speaker_labels) is some(label) {
    // A name with nothing after it in the cue is a lead-in, such as "Example:", and stays as text.
    is_lead_in = not has_words_after and unicode.trim(line[label.size..]).is_empty()
    if not is_lead_in { return :labeled(label) }
  }

  if has_change_mark(line) { :marked } else { none }
}

pub fn has_change_mark(line: Str) -> Bool {
  (mark, rest) = cut_change_mark(line) else return false

  // A short dash may be a minus sign, or half of a pause.
  not (mark is "-" | "–" and rest.get(0) is '0'..='9' | '-')
}

// The mark that a line begins with, and what follows that.
fn cut_change_mark(line: Str) -> (Str, Str)? {
  from line

  seen = unicode.split_prefix_where(line, may_precede_mark).1
  for mark in change_marks {
    if seen.strip_prefix(mark) is some(rest) { return (seen.first_bytes(mark.size), rest) }
  }

  none
}

// These two differ in their spaces. Any may stand in front of a name, but only ASCII and no-break
// ones in front of a mark. So after U+3000, "BO:" is a label, and "-" is just text.
fn may_precede_name(char: Char) -> Bool { char.is_space() or is_direction_mark(char) }

fn may_precede_mark(char: Char) -> Bool {
  char is ' ' | '\t' | '\n' | '\u{c}' | '\r' | '\u{a0}' | '\u{2007}' | '\u{202f}'
    or is_direction_mark(char)
}

fn is_direction_mark(char: Char) -> Bool {
  char is '\u{61c}' | '\u{200e}' | '\u{200f}' | '\u{202a}'..='\u{202e}' | '\u{2066}'..='\u{2069}'
}

pub fn read_speaker_label(line: Str, speaker_labels: SpeakerLabels) -> SpeakerLabel? {
  claim if result is some(label) { line.is_boundary(label.size) }

  if speaker_labels == :tags_only or not line.has(':') { return none }

  rest = cut_change_mark(line)?.1 else line
  seen = unicode.split_prefix_where(rest, may_precede_name).1
  start = line.size - seen.size
  colon = start + try find_label_colon(line.last_bytes(seen.size))

  // With no space after it, the colon is part of something like a time or a web address.
  if line.get(colon + 1) is some(next) and not spaces.has(next) { return none }

  name = try read_name(unicode.trim(seen.first_bytes(colon - start)), speaker_labels)
  SpeakerLabel { name, size: colon + 1 }
}

// Finds the colon that follows a name and any remarks on it, as in "MAN (at 10:30):".
fn find_label_colon(text: Str) -> Size? {
  claim if result is some(at) { at < text.size and text[at] == ':' }

  name_end = if text.starts_with("[") {
    try text.find(']') + 1
  } else {
    try text.bytes.find_in(name_ends)
  }

  end = name_end + try skip_remarks(text[name_end..])
  if text.get(end) == ':' { end } else { none }
}

// Finds the first character that's neither whitespace nor in parentheses.
fn skip_remarks(text: Str) -> Size? {
  var depth = 0
  for (at, char) in unicode.char_indices(text) {
    match char {
      '(' => depth += 1
      ')' if depth > 0 => depth -= 1
      else => if depth == 0 and not char.is_space() { return at }
    }
  }

  none
}

// Reads what stands in front of a label's colon.
fn read_name(text: Str, speaker_labels: SpeakerLabels) -> Str? {
  // What stands in front of a break such as &#10; is the line above, and would be lost as part of
  // the name.
  if text.chars.any(is_line_break) { return none }

  if text.strip_prefix("[")?.strip_suffix("]") is some(inside) {
    name = unicode.trim(inside)
    is_time = name.has(':') and not name.chars.any(char => unicode.is_letter(char))
    return if name.is_empty() or is_time or name.has(']') { none } else { name }
  }

  // Remarks are kept with the name, but needn't look like one.
  name = text.cut('(').0
  if speaker_labels == :capitals and name.chars.any(char => unicode.is_lower(char)) { return none }
  if is_name(name) { text } else { none }
}

fn is_line_break(char: Char) -> Bool { char is '\n'..='\r' | '\u{85}' | '\u{2028}' | '\u{2029}' }

fn is_name(text: Str) -> Bool {
  words = unicode.words(text)
  [first, ..] = words else return false
  if words.size > max_name_words or not is_capitalized(first) { return false }

  for at, word in words {
    is_particle = at + 1 < words.size and particles.has(word)
    is_number = word.trim_prefix("#").bytes.parse_digits(10) is not none
    if not (is_capitalized(word) or is_particle or is_number) { return false }
  }

  true
}

fn is_capitalized(word: Str) -> Bool {
  word.first_chars(1).chars.any(char => unicode.is_upper(char)) and word.chars.all(may_be_in_name)
}

// A script without capitals may have no spaces either, so a whole sentence would pass for a word.
fn may_be_in_name(char: Char) -> Bool {
  if unicode.category(char) == :other_letter { return unicode.script(char) == :latin }

  char is '.' | '\'' | '’' | '-' | '_' or not unicode.is_punctuation_or_symbol(char)
}

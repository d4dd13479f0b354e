// Splits a file into lines, and says what each one is.

part proofs/lines

import unicode
import ./spellings { Respelled, has_arrow, is_usually_spelled, may_start_with_time }
import ./times { Millis, decimal_marks, digits, is_usual_form, read_time, usual_value }

pub const spaces = ascii_set(" \t")
const carriage_returns = ascii_set("\r")
const byte_order_mark = "\u{feff}"

pub type Kind =
  | blank
  | empty_row  // Spaces directly below a timing line, which automatic captions write as padding.
  | number     // Only digits.
  | timing     // A timing line, whether or not it can be read.
  | text
  | aside         // Part of a header, a comment, a style sheet or a region.
  | stray_header  // Part of a later segment's header that has no blank line above it.

// A timing line that could be read.
pub data Timing {
  start: Millis,
  end: Millis,
  has_stray_digits: Bool,  // The end time has digits past the third, and more than the start has.
  rest: Str,               // Whatever follows the end time.
}

// A line ends at LF, CR LF or CR. A file that was converted twice has CR CR LF, which counts once,
// or no label would be directly above its timing line. Files that were joined have a byte order
// mark at each one's start, so any line may have one.
pub fn split_lines(source: Str) -> List<Str> {
  claim result.map(line => line.bytes) == source.bytes.parts('\n').flat_map(part => lines_in(part))

  var lines = List<Str>()
  for part in source.split('\n') {
    invariant lines.map(line => line.bytes) + _rest.remaining().flat_map(later => lines_in(later))
      == source.bytes.parts('\n').flat_map(any_part => lines_in(any_part))

    spec above = lines.map(line => line.bytes)
    for line in part.trim_end_chars(carriage_returns).split('\r') {
      invariant lines.map(done => done.bytes) + _rest.remaining().map(later => without_mark(later))
        == above + lines_in(part)

      lines.push(line.trim_prefix(byte_order_mark))
    }
  }

  lines
}

// The lines in the text between two LFs.
spec fn lines_in(part: [u8]) -> List<List<u8>> {
  part.trim_end_chars("\r").parts('\r').map(line => without_mark(line))
}

spec fn without_mark(line: [u8]) -> List<u8> {
  if appears_at(line, "\u{feff}", 0) { line[3..] } else { line }
}

pub fn read_timing(line: Str) -> Timing? {
  claim if result is not none { may_be_timing(line) }
  claim if is_usual_timing(line) {
    result is some(timing) and timing.start == usual_start(line) and timing.end == usual_end(line)
  }

  read_usual_spelling(line) else read_other_spelling(unicode.trim(line))
}

fn read_other_spelling(text: Str) -> Timing? {
  if not may_start_with_time(text) or is_usually_spelled(text) { return none }

  usual = Respelled(text)
  Timing { start, end, has_stray_digits, rest } = try read_usual_spelling(usual.text)
  rest_size = text.size - usual.origin(usual.text.size - rest.size)
  Timing { start, end, has_stray_digits, rest: text.last_bytes(rest_size) }
}

fn read_usual_spelling(line: Str) -> Timing? {
  claim if result is not none { line.bytes.contains("->") }
  claim if is_usual_timing(line) {
    result is some(timing) and timing.start == usual_start(line) and timing.end == usual_end(line)
  }

  (before, after) = try cut_at_arrow(line)
  (end, rest) = after.cut_in(spaces)
  Timing {
    start: try read_time(before),
    end: try read_time(end),
    has_stray_digits: decimal_places(end) > max(decimal_places(before), 3),
    rest: (rest else "").trim(),
  }
}

// Whether a line is two usual times with " --> " between them. After those it may have a space and
// any ASCII text, such as settings.
pub spec fn is_usual_timing(line: [u8]) -> Bool {
  start = word_at(line, 0)
  is_usual_form(start)
    and appears_at(line, " --> ", start.size)
    and is_usual_form(word_at(line, start.size + 5))
    and every byte in line { ' ' <= byte <= '~' }
}

pub spec fn usual_start(line: [u8]) -> Int { usual_value(word_at(line, 0)) }
pub spec fn usual_end(line: [u8]) -> Int { usual_value(word_at(line, word_at(line, 0).size + 5)) }

// The bytes from `at` up to the next space.
spec fn word_at(line: [u8], at: Int) -> [u8] {
  if 0 <= at <= line.size { line[at..at + line[at..].find_or_end(' ')] } else { [] }
}

fn decimal_places(time: Str) -> Size { time.cut_in(decimal_marks).1?.size else 0 }

// An arrow is "-->", with any number of dashes.
fn cut_at_arrow(line: Str) -> (Str, Str)? {
  spec size = word_at(line, 0).size

  claim if result is not none { line.bytes.contains("->") }
  claim if is_usual_timing(line) {
    result is some((start, others))
      and start == word_at(line, 0)
      and word_at(others, 0) == word_at(line, size + 5)
  }

  // Most lines have no arrow, and one byte is quicker to look for.
  if not line.has('-') { return none }

  (before, after) = line.cut_text("->")
  proof if is_usual_timing(line) { usual_line_cuts_at_arrow(line) }
  (trim(before.trim_end_chars("-")), trim(try after))
}

// The ASCII pass changes no answer. It's there since the prover can't tell where `unicode.trim`
// cuts, unless it cuts nothing.
fn trim(text: Str) -> Str {
  claim if every byte in text.bytes { ' ' <= byte <= '~' } { result == text.trim() }

  unicode.trim(text.trim())
}

pub spec fn is_blank(line: Str) -> Bool { unicode.trim(line).size == 0 }

// Whether a line holds only a number.
pub spec fn is_number(line: Str) -> Bool {
  not is_blank(line) and every byte in unicode.trim(line).bytes { '0' <= byte <= '9' }
}

// Every timing line, even a damaged one, has an arrow or starts with digits and has a colon.
pub spec fn may_be_timing(line: Str) -> Bool {
  text = unicode.trim(line)
  line.bytes.contains("->")
    or (any arrow in ["->", "→", "–>", "—>", "-&gt;", "–&gt;", "—&gt;"] { text.contains(arrow) })
    or (text.size > 0 and '0' <= text[0] <= '9' and (text.has(':') or text.contains("：")))
}

// Whether a line holds what its kind says.
pub spec fn is_of_kind(line: Str, kind: Kind) -> Bool {
  match kind {
    :blank | :empty_row => is_blank(line)
    :number => is_number(line)
    :timing => may_be_timing(line)
    :text | :stray_header => not is_blank(line) and not is_number(line)
    :aside => not is_blank(line)
  }
}

pub fn classify(lines: [Str]) -> List<Kind> {
  claim result.size == lines.size
  claim every at in 0..lines.size {
    is_of_kind(lines[at], result[at]) and result[at] is not :aside | :stray_header
  }

  claim every at in 0..lines.size {
    if read_timing(lines[at]) is not none { result[at] == :timing }
  }

  var kinds = List<Kind>()
  for at, line in lines {
    is_meant = is_meant_as_timing(kinds, line, below: lines.get(at + 1) else "")
    kind = if is_meant { :timing } else { kind_of(line) }

    // If padding counted as a blank line, the speech below it could pass for a comment or a label.
    is_padding = kind == :blank and not line.is_empty() and kinds.last() == :timing
    kinds.push(if is_padding { :empty_row } else { kind })
  }

  kinds
}

// Where a timing line belongs, an arrow is enough to show that one was meant.
fn is_meant_as_timing(above: [Kind], line: Str, below: Str) -> Bool {
  claim if result { may_be_timing(line) }

  if above is not [] | [:number] | [.., :blank] | [.., :blank, :number] { return false }
  if line.contains("-->") { return true }
  if not (has_arrow(unicode.trim(line)) and Respelled(line).text.contains("-->")) { return false }

  // WebVTT lets a cue's name have any arrow but the usual one.
  above.last() == :number or kind_of(below) != :timing
}

fn kind_of(line: Str) -> Kind {
  claim is_of_kind(line, result) and result is not :aside | :stray_header
  claim if read_timing(line) is not none { result == :timing }

  if read_timing(line) is not none { return :timing }

  text = unicode.trim(line)
  if text.is_empty() { return :blank }
  if text.bytes.all(byte => byte.is_digit()) { return :number }
  if not (has_arrow(text) or may_start_with_time(text)) { return :text }

  // Respelling joins two times that have only a colon and a space between them.
  if is_damaged_timing(text) or is_damaged_timing(Respelled(text).text) { :timing } else { :text }
}

// A damaged timing line still has to end the cue above it, which would otherwise take its text.
// But captions have arrows and times too, so neither is enough by itself.
fn is_damaged_timing(text: Str) -> Bool {
  if cut_at_arrow(text) is some((before, _)) {
    return starts_like_time(before) or has_time_after_arrow(text) or is_negative_timing(text)
  }

  if not starts_like_time(text) { return false }

  // The arrow is gone, or is in pieces. Either the end time is still there, or the line was cut
  // short.
  (first, rest) = text.cut_in(spaces)
  words = (rest else "").words_n(5)
  if words.first_items(3).find_where(word => starts_like_time(word)) is some(end_time) {
    // A sentence, such as "10:15:00 to 10:45:00 is lunch", has words on both sides of that time.
    return not (words[..end_time].any(is_spoken) and is_spoken(words.get(end_time + 1) else ""))
  }

  if first.bytes.find_in(decimal_marks) is none { return false }
  if first.count(":") >= 2 {
    return not (rest else "").chars.any(char => unicode.is_letter(char))
  }

  // Without its hours it may be a lap time, so it needs the start of its arrow too.
  rest is some(others) and others.trim_start().trim_start_chars("-").is_empty()
}

// Whether a timing line could be read, but for a minus sign directly against its start time. A file
// that was shifted too far back has those.
pub fn is_negative_timing(line: Str) -> Bool {
  text = unicode.trim(line)
  unsigned = text.strip_prefix("-") else text.strip_prefix("−") else return false
  unsigned.get(0) is '0'..='9' and read_timing(unsigned) is not none
}

// False of a piece of an arrow, and of a setting.
fn is_spoken(word: Str) -> Bool {
  word.first_chars(1).chars.any(char => unicode.is_letter(char)) and not word.has(':')
}

// This finds a timing line that ran into another line, whatever arrows that line has of its own.
pub fn has_time_after_arrow(text: Str) -> Bool {
  has_arrow(text)
    and Respelled(text).text.split_text("->")[1..].any(after => starts_like_time(trim(after)))
}

// True of 0:00:0…, 00:00.0… and 00:00,0…, but not of 10:30 or of a lap time such as 1:23.456.
fn starts_like_time(text: [u8]) -> Bool {
  leading = text.skip(0, digits)
  [':', tens, units, mark, next, ..] = text[leading..] else return false
  if not (tens.is_digit() and units.is_digit() and next.is_digit()) { return false }

  (mark == ':' and leading >= 1) or (decimal_marks.has(mark) and leading >= 2)
}

// Reads a timing line, such as "00:00:01,000 --> 00:00:04,000 align:start".

part proofs/timings

import unicode
import ./lines { spaces }
import ./spellings { Respelled, is_usually_spelled, may_start_with_time }
import ./times { Millis, decimal_marks, is_usual_form, read_time, usual_value }

// A timing line that could be read.
pub data Timing {
  start: Millis,
  end: Millis,
  has_stray_digits: Bool,  // The end time has digits past the third, and more than the start has.
  rest: Str,               // Whatever follows the end time.
}

pub fn read_timing(line: Str) -> Timing? {
  claim if result is not none { may_be_timing(line) }
  claim if is_usual_timing(line) {
    result is some(timing) and timing.start == usual_start(line) and timing.end == usual_end(line)
  }

  read_usual_spelling(line) else read_other_spelling(unicode.trim(line))
}

fn read_other_spelling(text: Str) -> Timing? {
  if not may_start_with_time(text) or is_usually_spelled(text) { return none }

  usual = Respelled(text)
  Timing { start, end, has_stray_digits, rest } = try read_usual_spelling(usual.text)
  rest_size = text.size - usual.origin(usual.text.size - rest.size)
  Timing { start, end, has_stray_digits, rest: text.last_bytes(rest_size) }
}

fn read_usual_spelling(line: Str) -> Timing? {
  claim if result is not none { line.bytes.contains("->") }
  claim if is_usual_timing(line) {
    result is some(timing) and timing.start == usual_start(line) and timing.end == usual_end(line)
  }

  (before, after) = try cut_at_arrow(line)
  (end, rest) = after.cut_in(spaces)
  Timing {
    start: try read_time(before),
    end: try read_time(end),
    has_stray_digits: decimal_places(end) > max(decimal_places(before), 3),
    rest: (rest else "").trim(),
  }
}

fn decimal_places(time: Str) -> Size { time.cut_in(decimal_marks).1?.size else 0 }

// An arrow is "-->", with any number of dashes.
pub fn cut_at_arrow(line: Str) -> (Str, Str)? {
  spec size = word_at(line, 0).size

  claim if result is not none { line.bytes.contains("->") }
  claim if is_usual_timing(line) {
    result is some((start, others))
      and start == word_at(line, 0)
      and word_at(others, 0) == word_at(line, size + 5)
  }

  // Most lines have no arrow, and one byte is quicker to look for.
  if not line.has('-') { return none }

  (before, after) = line.cut_text("->")
  proof if is_usual_timing(line) { usual_line_cuts_at_arrow(line) }
  (trim(before.trim_end_chars("-")), trim(try after))
}

// The ASCII pass changes no answer. It's there since the prover can't tell where `unicode.trim`
// cuts, unless it cuts nothing.
fn trim(text: Str) -> Str {
  claim if every byte in text.bytes { ' ' <= byte <= '~' } { result == text.trim() }

  unicode.trim(text.trim())
}

// Every timing line, even a damaged one, has an arrow or starts with digits and has a colon.
pub spec fn may_be_timing(line: Str) -> Bool {
  text = unicode.trim(line)
  line.bytes.contains("->")
    or (any arrow in ["->", "→", "–>", "—>", "-&gt;", "–&gt;", "—&gt;"] { text.contains(arrow) })
    or (text.size > 0 and '0' <= text[0] <= '9' and (text.has(':') or text.contains("：")))
}

// Whether a line is two usual times with " --> " between them. After those it may have a space and
// any ASCII text, such as settings.
pub spec fn is_usual_timing(line: [u8]) -> Bool {
  start = word_at(line, 0)
  is_usual_form(start)
    and appears_at(line, " --> ", start.size)
    and is_usual_form(word_at(line, start.size + 5))
    and every byte in line { ' ' <= byte <= '~' }
}

pub spec fn usual_start(line: [u8]) -> Int { usual_value(word_at(line, 0)) }
pub spec fn usual_end(line: [u8]) -> Int { usual_value(word_at(line, word_at(line, 0).size + 5)) }

// The bytes from `at` up to the next space.
spec fn word_at(line: [u8], at: Int) -> [u8] {
  if 0 <= at <= line.size { line[at..at + line[at..].find_or_end(' ')] } else { [] }
}

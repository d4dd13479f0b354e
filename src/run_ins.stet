// Puts back the line break that's lost where a timing line ran into the line above, as in
// "Two00:00:05,000 --> 00:00:08,000".

import unicode
import ./lines { read_timing, spaces }
import ./reader { Source }
import ./spellings { Respelled, has_arrow }
import ./times { read_time }
import ./warnings { Problem, ReadingLog, Warning }

// A file's lines, once those line breaks are put back.
pub type Mended {
  pub readonly lines: List<Str>,
  firsts: List<Size>,  // Where each of the file's own lines begins in `lines`.
}

pub fn Mended.new(written: [Str]) -> Mended {
  var lines = List<Str>(), firsts = List<Size>()
  var unmended: Source? = none  // Few files need this, and it takes a pass over every line.
  for at, line in written {
    firsts.push(lines.size)
    (front, timings) = cut_off_timings(line)
    if not timings.is_empty() and unmended is none { unmended = Source(written) }

    // A comment may just speak of a cue.
    if timings.is_empty() or unmended?.would_be_aside(at, front) == true {
      lines.push(line)
    } else {
      lines.push(front)
      lines.append(timings)
    }
  }

  Mended { lines, firsts }
}

// The number of the file's line that one of `lines` is on. Both count from 1.
pub fn Mended.file_line(self, line: Int) -> Int {
  if @firsts.size == @lines.size { line } else { @firsts.partition_point(first => first < line) }
}

// A warning about `lines`, with the file's own line numbers.
pub fn Mended.renumbered(self, warning: Warning) -> Warning {
  problem: Problem = match warning.problem {
    :overlap(other_line) => :overlap(other_line: @file_line(other_line))
    else => warning.problem
  }

  Warning { line: @file_line(warning.line), problem }
}

// Warns of each line that was cut.
pub fn Mended.check(self, written: [Str], edit log: ReadingLog) {
  require written.size == @firsts.size

  for at, first in @firsts {
    end = @firsts.get(at + 1) else @lines.size
    if end > first + 1 { log.warn(at, :missing_line_break(written[at])) }
  }
}

// Returns what stands in front, and the timing lines that ran into it. Once the last is cut off,
// what's left is a line like any other, so it may end in another.
fn cut_off_timings(line: Str) -> (Str, List<Str>) {
  if not has_arrow(line) or read_timing(line) is not none { return (line, []) }

  usual = Respelled(line)
  var front = line, timings = List<Str>()

  // No search goes past the arrow after its own, so a line full of them is read in linear time.
  var end: Int = usual.text.size
  for position, arrow in reverse usual.text.bytes.find_all_bytes("->") {
    // With a second arrow, what's left could be read only if the whole line could.
    if position == 0 and read_timing(front) is not none { break }

    start = find_start_time(usual.text.first_bytes(end), arrow) else {
      // Speech has other arrows more often, so those are passed over.
      end = arrow + 2
      if line.first_bytes(usual.origin(end)).ends_with("-->") { break }
      continue
    }

    end = start
    left = front.first_bytes(usual.origin(start))
    timings.push(front[left.size..])
    front = left
  }

  timings.reverse()
  (front, timings)
}

// Where the start time begins, in front of the "->" at `arrow`. It has its digits in the same
// places as the end time, which is all that tells it from speech that ends in a digit.
fn find_start_time(text: Str, arrow: Size) -> Size? {
  up_to_arrow = text.first_bytes(arrow).trim_end_chars("-")
  before = unicode.split_suffix_where(up_to_arrow, char => char.is_space()).0
  end = unicode.trim(try text.slice(arrow + 2, text.size)).cut_in(spaces).0
  start = before.last_bytes(end.size)
  if not have_same_shape(start, end) { return none }
  if try read_time(start) <= try read_time(end) { before.size - start.size } else { none }
}

fn have_same_shape(start: [u8], end: [u8]) -> Bool {
  if start.size != end.size { return false }

  for at, byte in start {
    if byte.is_digit() != end[at].is_digit() { return false }
  }

  true
}

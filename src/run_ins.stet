// Puts back the line break that's lost where a timing line ran into the line above, as in
// "Two00:00:05,000 --> 00:00:08,000".

part proofs/run_ins

import unicode
import ./cues { Cue }
import ./damaged_timings { is_negative_timing }
import ./lines { spaces }
import ./reader { Source, is_sound_timing, is_timed_by }
import ./spellings { Respelled, has_arrow }
import ./timeline { has_each_overlap, names_an_overlap, overlap }
import ./times { read_time }
import ./timings { read_timing }
import ./warnings { Problem, ReadingLog, Warning }

// A file's lines, once those line breaks are put back.
pub type Mended {
  pub readonly lines: List<Str>,
  pub readonly firsts: List<Size>,  // Where each of the file's own lines begins in `lines`.
}
  claim @firsts.size <= @lines.size
  claim every at, first in @firsts { at <= first <= at + @lines.size - @firsts.size }
  claim every a in 0..@firsts.size {
    every b in a + 1..@firsts.size { @firsts[a] < @firsts[b] }
  }

// The lines that one of the file's own became.
pub spec fn Mended.parts(self, at: Int) -> [Str] { parts_of(@lines, @firsts, at) }

spec fn parts_of(lines: [Str], firsts: [Size], at: Int) -> [Str] {
  first = firsts.get(at) else return []
  end = firsts.get(at + 1) else lines.size
  if first <= end <= lines.size { lines[first..end] } else { [] }
}

// Mending only adds line breaks, and none to a timing line that can be read.
spec fn are_parts_of(line: Str, parts: [Str]) -> Bool {
  parts.flat_map(part => part.bytes) == line.bytes
    and (read_timing(line) is none or parts == [line])
}

pub fn Mended.new(written: [Str]) -> Mended {
  claim result.firsts.size == written.size
  claim every at, line in written { are_parts_of(line, result.parts(at)) }

  var lines = List<Str>(), firsts = List<Size>()
  var unmended: Source? = none  // Few files need this, and it takes a pass over every line.
  for at, line in written {
    invariant firsts.size == at and every first in firsts { first < lines.size }
    invariant every done in 0..at { are_parts_of(written[done], parts_of(lines, firsts, done)) }

    firsts.push(lines.size)
    (front, timings) = cut_off_timings(line)
    if not timings.is_empty() and unmended is none { unmended = Source(written) }

    // A comment may just speak of a cue.
    if timings.is_empty() or unmended?.would_be_aside(at, front) == true {
      lines.push(line)
      prove identical(parts_of(lines, firsts, at), [line])
    } else {
      spec parts = [front] + timings
      prove are_parts_of(line, parts)
      lines.push(front)
      lines.append(timings)
    }
  }

  Mended { lines, firsts }
}

// The number of the file's line that one of `lines` is on. Both count from 1.
pub fn Mended.file_line(self, line: Int) -> Int {
  claim every at, first in @firsts {
    if first < line <= first + @parts(at).size { result == at + 1 }
  }

  if @firsts.size == @lines.size { line } else { @firsts.partition_point(first => first < line) }
}

// Whether `cues` are those that were read from `lines`, with the file's own line numbers.
pub spec fn Mended.renumbers(self, found: [Cue], cues: [Cue]) -> Bool {
  cues.size == found.size and every at, cue in found {
    identical(cues[at], Cue { ..cue, line: @file_line(cue.line) })
  }
}

// A warning about `lines`, with the file's own line numbers.
pub fn Mended.renumbered(self, warning: Warning) -> Warning {
  problem: Problem = match warning.problem {
    :overlap(other_line) => :overlap(other_line: @file_line(other_line))
    else => warning.problem
  }

  Warning { line: @file_line(warning.line), problem }
}

// Warns of each line that was parted.
pub fn Mended.check(self, written: [Str], edit log: ReadingLog) {
  require written.size == @firsts.size

  claim every at in 0..written.size {
    if @parts(at).size > 1 { is_quoted(written, at, log.warnings) }
  }

  for at, first in @firsts {
    end = @firsts.get(at + 1) else @lines.size
    if end > first + 1 { log.warn(at, :missing_line_break(written[at])) }
  }
}

pub spec fn is_quoted(written: [Str], at: Int, warnings: [Warning]) -> Bool {
  0 <= at < written.size and any warning in warnings {
    warning.line == at + 1 and warning.problem is :missing_line_break(text) and text == written[at]
  }
}

// Returns what stands in front, and the timing lines that ran into it. Once the last is cut off,
// what's left is a line like any other, so it may end in another.
fn cut_off_timings(line: Str) -> (Str, List<Str>) {
  claim result.0.bytes + result.1.flat_map(timing => timing.bytes) == line.bytes
  claim if read_timing(line) is not none { result.1.is_empty() }

  if not has_arrow(line) or read_timing(line) is not none { return (line, []) }

  usual = Respelled(line)
  var front = line, timings = List<Str>()

  // No search goes past the arrow after its own, so a line full of them is read in linear time.
  var end: Size = usual.text.size, next = usual.text.bytes.find_last_bytes("->")
  while next is some(arrow) {
    decreases (next else -1) + 1

    // With a second arrow, what's left could be read only if the whole line could.
    next = usual.text.bytes[..arrow].find_last_bytes("->")
    if next is none and read_timing(front) is not none { break }

    start = find_start_time(usual.text.first_bytes(end), arrow) else {
      // Speech has other arrows more often, so those are passed over.
      end = arrow + 2
      if line.first_bytes(usual.origin(end)).ends_with("-->") { break }
      continue
    }

    end = start
    left = front.first_bytes(usual.origin(start))

    // A minus sign belongs to the start time, unless it has a number of its own, as in "-5".
    if next is none and left.bytes.last() is not '0'..='9' and is_negative_timing(front) { break }

    timings.push(front[left.size..])
    front = left
  }

  timings.reverse()
  (front, timings)
}

// Where the start time begins, in front of the "->" at `arrow`. It has its digits in the same
// places as the end time, which is all that tells it from speech that ends in a digit.
fn find_start_time(text: Str, arrow: Size) -> Size? {
  up_to_arrow = text.first_bytes(arrow).trim_end_chars("-")
  before = unicode.split_suffix_where(up_to_arrow, char => char.is_space()).0
  end = unicode.trim(try text.slice(arrow + 2, text.size)).cut_in(spaces).0
  start = before.last_bytes(end.size)
  if not have_same_shape(start, end) { return none }
  if try read_time(start) <= try read_time(end) { before.size - start.size } else { none }
}

fn have_same_shape(start: [u8], end: [u8]) -> Bool {
  if start.size != end.size { return false }

  for at, byte in start {
    if byte.is_digit() != end[at].is_digit() { return false }
  }

  true
}

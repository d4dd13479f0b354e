// The terms in which the claims say how a file's lines become cues. None of this runs.

part of reader

const whitespace = ascii_set(" \t\n\r\u{c}")

// Whether a line is a readable timing line that doesn't end before it starts, and isn't a comment.
pub spec fn is_sound_timing(line: Str) -> Bool {
  read_timing(line) is some(timing) and timing.start <= timing.end and not headed.opens_aside(line)
}

// Whether a cue has just the times that its timing line gives.
pub spec fn is_timed_by(lines: [Str], cue: Cue) -> Bool {
  1 <= cue.line <= lines.size
    and read_timing(lines[cue.line - 1]) is some(timing)
    and cue.start == timing.start
    and cue.end == timing.end
}

// Whether a cue has the label that the line above its timing line gives it. A number there is
// always its label. Nothing else can be, but for a line that's alone above the timing line.
pub spec fn has_its_cue_label(lines: [Str], cue: Cue) -> Bool {
  above = cue.line - 2
  if not (0 <= above < lines.size) { return cue.label is none }

  if cue.label is some(label) {
    label == unicode.trim(lines[above])
      and (is_number(lines[above]) or above == 0 or is_blank(lines[above - 1]))
  } else {
    not is_number(lines[above])
  }
}

// Whether a cue's raw text is any speech on its timing line, and then each raw line down to the
// next timing line, once and in order.
pub spec fn Source.is_raw_text_of(self, cue: Cue) -> Bool {
  if not (1 <= cue.line <= @lines.size) { return false }

  timing = read_timing(@lines[cue.line - 1]) else return false
  trailing_speech = read_settings(timing.rest).trailing_speech
  cue.raw == @raw_lines_between(trailing_speech, cue.line, @next_timing(cue.line)).join("\n")
}

// The raw lines from `first` up to `end`, after `trailing_speech` if that isn't empty.
spec fn Source.raw_lines_between(self, trailing_speech: [u8], first: Int, end: Int) -> [[u8]] {
  decreases max(end, 0)

  if end <= max(first, 0) {
    return if trailing_speech.size == 0 { [] } else { [trailing_speech] }
  }

  above = @raw_lines_between(trailing_speech, first, end - 1)
  if @is_raw_line(end - 1) { above + [@lines[end - 1].bytes] } else { above }
}

// Whether a line belongs in the raw text of the cue above it.
spec fn Source.is_raw_line(self, at: Int) -> Bool {
  0 <= at < @lines.size and @kinds[at] is :text | :number and not holds_cue_label(@kinds, at)
}

// The first timing line from `from` on, or the end of the file.
spec fn Source.next_timing(self, from: Int) -> Int {
  require 0 <= from <= @kinds.size
  decreases @kinds.size - from

  claim from <= result <= @kinds.size and (result == @kinds.size or @kinds[result] == :timing)
  claim every at in from..result { @kinds[at] != :timing }

  if from == @kinds.size or @kinds[from] == :timing { from } else { @next_timing(from + 1) }
}

// Whether a cue's raw text has each number below it that neither a timing line follows directly nor
// a comment holds. Unlike `is_raw_text_of`, this goes only by what the lines hold.
pub spec fn keeps_its_numbers(lines: [Str], cue: Cue) -> Bool {
  every at in max(cue.line, 0)..lines.size {
    if is_number(lines[at])
        and not headed.may_be_aside(lines, at)
        and every below in max(cue.line, 0)..min(at + 2, lines.size) {
          not may_be_timing(lines[below])
        } {
      cue.raw.bytes.contains(lines[at])
    }
  }
}

// Whether a line is blank, may be a comment, or can be found in a cue or in a warning.
pub spec fn is_accounted_for(
  lines: [Str],
  at: Int,
  is_headed: Bool,
  cues: [Cue],
  warnings: [Warning],
) -> Bool {
  require 0 <= at < lines.size

  is_blank(lines[at])
    or (is_headed and headed.may_be_aside(lines, at))
    or (any cue in cues { is_in_cue(lines, at, cue) })
    or (any warning in warnings { is_in_warning(lines, at, warning) })
}

// Whether a line is a cue's label, its timing line, or in its raw text with no other cue between.
spec fn is_in_cue(lines: [Str], at: Int, cue: Cue) -> Bool {
  if not (0 <= at < lines.size and cue.line >= 1) { return false }
  if at < cue.line - 1 {
    return at == cue.line - 2 and cue.label is some(label) and label == unicode.trim(lines[at])
  }

  at == cue.line - 1
    or (cue.raw.bytes.contains(lines[at])
      and every between in cue.line..=at { not is_sound_timing(lines[between]) })
}

// Whether a warning says that lines were skipped, and quotes this one among them.
spec fn is_in_warning(lines: [Str], at: Int, warning: Warning) -> Bool {
  any first in 0..=at {
    any end in at + 1..=lines.size { quotes_lines(lines, first, end, warning) }
  }
}

spec fn quotes_lines(lines: [Str], first: Int, end: Int, warning: Warning) -> Bool {
  0 <= first < warning.line <= end <= lines.size
    and warning.problem is :unreadable_timing(text)
      | :ends_before_start(text)
      | :text_before_first_cue(text)
      | :header_inside_cue(text)
    and text.bytes
      == lines[first..end].map(line => line.bytes).join("\n").trim_end_chars(whitespace)
}

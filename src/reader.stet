// Turns each block of lines into a cue. A cue is made from its own block alone, which keeps damage
// from spreading.

part reader_rules, proofs/reader

import unicode
import ./blocks { Block, find_blocks, holds_cue_label, is_one_cue }
import ./cues { Cue }
import ./damaged_timings { has_time_after_arrow }
import ./headed
import ./line_kinds { Kind, classify, is_blank, is_number, is_of_kind }
import ./numbering { check_numbering }
import ./rows { RawLine }
import ./settings { read_settings }
import ./speakers { SpeakerLabels }
import ./speech { read_turns }
import ./timings { may_be_timing, read_timing }
import ./warnings { ReadingLog, Warning }

// A file's lines, and what each one is.
pub type Source { pub readonly lines: [Str], kinds: List<Kind>, pub readonly is_headed: Bool }
  where lines.size == kinds.size
  claim every at in 0..@lines.size {
    if is_sound_timing(@lines[at]) { @kinds[at] == :timing }
  }
  claim every at in 0..@lines.size { is_of_kind(@lines[at], @kinds[at]) }
  claim every at in 0..@lines.size {
    if @kinds[at] == :aside { @is_headed and headed.may_be_aside(@lines, at) }
  }
  claim every at in 0..@lines.size {
    if @kinds[at] == :stray_header {
      @is_headed and headed.may_be_stray_header(@lines, @kinds, at)
    }
  }
  claim every at in 1..@lines.size {
    if @kinds[at] == :timing and is_number(@lines[at - 1]) { @kinds[at - 1] == :number }
  }

pub fn Source.new(lines: [Str]) -> Source {
  claim result.lines == lines

  var kinds = classify(lines)
  is_headed = headed.is_headed(lines)
  if is_headed {
    headed.mark_asides(lines, edit kinds)
    headed.mark_stray_headers(lines, edit kinds)
  }

  Source { lines, kinds, is_headed }
}

pub fn Source.header(self) -> List<Text> { headed.read_header(@lines, @kinds) }

// Whether `text` would be part of a comment or a header, if it were the line at `at`.
pub fn Source.would_be_aside(self, at: Size, text: Str) -> Bool {
  headed.would_be_aside(@kinds.first_items(at), text, @is_headed)
}

// Returns the cues in the file's order.
pub fn Source.read_cues(self, speaker_labels: SpeakerLabels, edit log: ReadingLog) -> List<Cue> {
  claim every cue in result { is_timed_by(@lines, cue) and has_its_cue_label(@lines, cue) }
  claim every cue in result { @is_raw_text_of(cue) }
  claim every at in 0..@lines.size {
    is_accounted_for(@lines, at, @is_headed, result, log.warnings)
  }

  claim every at in 0..@lines.size {
    if is_sound_timing(@lines[at]) {
      any cue in result { cue.line == at + 1 }
    }
  }

  claim every a in 0..result.size {
    every b in a + 1..result.size { result[a].line < result[b].line }
  }

  blocks = find_blocks(@kinds)
  @check_preamble(blocks.first()?.first else @lines.size, edit log)
  @check_stray_headers(edit log)
  if not @is_headed { check_numbering(@lines, blocks, edit log) }

  var cues = List<Cue>()
  for position, block in blocks {
    invariant every at in 0..(blocks.get(position)?.first else @lines.size) {
      is_accounted_for(@lines, at, @is_headed, cues, log.warnings)
    }

    invariant every cue in cues { position > 0 and cue.line <= blocks[position - 1].timing + 1 }

    if block.first > 0 and @kinds[block.first - 1] is not :blank | :padding {
      log.warn(block.first, :missing_blank_line)
    }

    cue = @read_cue(block, speaker_labels, edit log) else continue
    if cues.last() is some(above) and cue.start < above.start {
      log.warn(block.timing, :out_of_order)
    }

    cues.push(cue)
  }

  cues
}

fn Source.check_preamble(self, end: Size, edit log: ReadingLog) {
  require end <= @lines.size

  claim every at in 0..end {
    if @kinds[at] is :text | :number {
      log.warnings.last() is some(warning) and is_in_warning(@lines, at, warning)
    }
  }

  first = @kinds[..end].find_where(kind => kind is :text | :number) else return
  log.warn(first, :text_before_first_cue(@written(first, end)))
  prove log.warnings.last() is some(warning) and quotes_lines(@lines, first, end, warning)
}

// Speech could look like such a header, so it's never left out without a warning.
fn Source.check_stray_headers(self, edit log: ReadingLog) {
  claim (old log.warnings).is_prefix_of(log.warnings)
  claim every at in 0..@lines.size {
    if @kinds[at] == :stray_header {
      any warning in log.warnings { is_in_warning(@lines, at, warning) }
    }
  }

  var first: Size = 0
  for at, kind in @kinds {
    invariant first == at or (first < at and @kinds.get(at) == :stray_header)
    invariant every done in 0..first {
      if @kinds[done] == :stray_header {
        any warning in log.warnings { is_in_warning(@lines, done, warning) }
      }
    }

    if kind != :stray_header {
      first = at + 1
    } else if @kinds.get(at + 1) != :stray_header {
      log.warn(first, :header_inside_cue(@written(first, at + 1)))
      prove log.warnings.last() is some(warning) and quotes_lines(@lines, first, at + 1, warning)
      first = at + 1
    }
  }
}

fn Source.read_cue(
  self,
  block: Block,
  speaker_labels: SpeakerLabels,
  edit log: ReadingLog,
) -> Cue? {
  require block.end <= @lines.size
  proved require is_one_cue(@kinds, block)

  claim if is_sound_timing(@lines[block.timing]) { result is not none }
  claim if result is some(cue) { cue.line == block.timing + 1 and is_timed_by(@lines, cue) }
  claim if result is some(cue) { has_its_cue_label(@lines, cue) and @is_raw_text_of(cue) }

  // The block's lines are in the cue, or else in a new warning.
  claim (old log.warnings).is_prefix_of(log.warnings)
  claim if result is some(cue) {
    every at in block.first..block.end {
      @kinds[at] is :blank | :padding | :aside | :stray_header or is_in_cue(@lines, at, cue)
    }
  } else {
    log.warnings.last() is some(warning) and quotes_lines(@lines, block.first, block.end, warning)
  }

  timing = read_timing(@lines[block.timing]) else {
    log.warn(block.timing, :unreadable_timing(@written(block.first, block.end)))
    return none
  }

  if timing.end < timing.start {
    log.warn(block.timing, :ends_before_start(@written(block.first, block.end)))
    return none
  }

  settings = read_settings(timing.rest)
  if timing.has_stray_digits or not settings.are_usual or has_time_after_arrow(timing.rest) {
    log.warn(block.timing, :odd_timing_line(@lines[block.timing]))
  }

  raw_lines = @raw_lines(block, settings.trailing_speech, edit log)
  cue = Cue {
    line: block.timing + 1,
    label: if block.has_cue_label() { unicode.trim(@lines[block.first]) } else { none },
    start: timing.start,
    end: timing.end,
    settings: settings.values,
    raw: raw_lines.map(line => line.text).join("\n"),
    turns: read_turns(raw_lines, timing.start, timing.end, speaker_labels, edit log),
  }

  proof raw_lines_are_in_raw_text(self, cue)
  cue
}

// `trailing_speech` is any speech on the timing line itself.
fn Source.raw_lines(
  self,
  block: Block,
  trailing_speech: Str,
  edit log: ReadingLog,
) -> List<RawLine> {
  require block.end <= @lines.size
  proved require is_one_cue(@kinds, block)

  claim (old log.warnings).is_prefix_of(log.warnings)
  claim result.map(line => line.text.bytes)
    == @raw_lines_between(trailing_speech, block.timing + 1, @next_timing(block.timing + 1))

  var raw_lines = List<RawLine>()
  if not trailing_speech.is_empty() {
    raw_lines.push(RawLine { index: block.timing, text: trailing_speech })
  }

  for at in block.timing + 1..block.end {
    invariant raw_lines.map(line => line.text.bytes)
      == @raw_lines_between(trailing_speech, block.timing + 1, at)

    if @kinds[at] is :blank | :padding | :aside | :stray_header { continue }
    if @kinds[at - 1] == :blank { log.warn(at, :text_after_blank_line) }
    raw_lines.push(RawLine { index: at, text: @lines[at] })
  }

  raw_lines
}

// The lines from `first` up to `end`, for a warning to hold.
fn Source.written(self, first: Size, end: Size) -> Text {
  require first <= end <= @lines.size

  @lines[first..end].join("\n").trim_end()
}

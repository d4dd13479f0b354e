// Turns each block of lines into a cue. A cue is made from its own block alone, which keeps damage
// from spreading.

import unicode
import ./blocks { Block, find_blocks, is_one_cue }
import ./cues { Cue }
import ./headed
import ./lines {
  Kind, classify, is_blank, is_number, is_of_kind, is_usual_timing, read_timing, usual_end,
  usual_start,
}
import ./numbering { check_numbering }
import ./settings { read_settings }
import ./speakers { SpeakerLabels }
import ./speech { Speech }
import ./warnings { ReadingLog }

// A file's lines, and what each one is.
pub type Source { pub readonly lines: [Str], kinds: List<Kind>, pub readonly is_headed: Bool }
  where lines.size == kinds.size
  claim every at in 0..@lines.size {
    if is_sound_timing(@lines[at]) { @kinds[at] == :timing }
  }
  claim every at in 0..@lines.size { is_of_kind(@lines[at], @kinds[at]) }
  claim every at in 0..@lines.size {
    if @kinds[at] == :aside { @is_headed and headed.may_be_aside(@lines, at) }
  }
  claim every at in 1..@lines.size {
    if @kinds[at] == :timing and is_number(@lines[at - 1]) { @kinds[at - 1] == :number }
  }

// Whether a line is a readable timing line that doesn't end before it starts, and isn't a comment.
pub spec fn is_sound_timing(line: Str) -> Bool {
  read_timing(line) is some(timing) and timing.start <= timing.end and not headed.opens_aside(line)
}

pub proof fn usual_timing_is_sound(line: Str) {
  require is_usual_timing(line) and usual_start(line) <= usual_end(line)

  claim is_sound_timing(line)

  prove '0' <= line[0] <= '9'
  prove line.trim().size > 0 and line.trim()[0] == line[0]
}

// Whether a cue has just the times that its timing line gives.
pub spec fn is_timed_by(lines: [Str], cue: Cue) -> Bool {
  1 <= cue.line <= lines.size
    and read_timing(lines[cue.line - 1]) is some(timing)
    and cue.start == timing.start
    and cue.end == timing.end
}

// Whether a cue has the label that the line above its timing line gives it. A number there is
// always its label. Nothing else can be, but for a line that's alone above the timing line.
pub spec fn is_labeled_by(lines: [Str], cue: Cue) -> Bool {
  above = cue.line - 2
  if not (0 <= above < lines.size) { return cue.label is none }

  if cue.label is some(label) {
    label == unicode.trim(lines[above])
      and (is_number(lines[above]) or above == 0 or is_blank(lines[above - 1]))
  } else {
    not is_number(lines[above])
  }
}

pub fn Source.new(lines: [Str]) -> Source {
  claim result.lines == lines

  var kinds = classify(lines)
  is_headed = headed.is_headed(lines)
  if is_headed { headed.mark_asides(lines, edit kinds) }
  Source { lines, kinds, is_headed }
}

pub fn Source.header(self) -> List<Text> { headed.read_header(@lines, @kinds) }

// Returns the cues in the file's order.
pub fn Source.read_cues(self, labels: SpeakerLabels, edit log: ReadingLog) -> List<Cue> {
  claim every cue in result { is_timed_by(@lines, cue) and is_labeled_by(@lines, cue) }
  claim every at in 0..@lines.size {
    if is_sound_timing(@lines[at]) {
      any cue in result { cue.line == at + 1 }
    }
  }

  claim every a in 0..result.size {
    every b in a + 1..result.size { result[a].line < result[b].line }
  }

  blocks = find_blocks(@kinds)
  @check_preamble(blocks.first()?.first else @lines.size, edit log)
  if not @is_headed { check_numbering(@lines, blocks, edit log) }

  var cues = List<Cue>()
  for position, block in blocks {
    invariant every cue in cues { is_timed_by(@lines, cue) and is_labeled_by(@lines, cue) }
    invariant every cue in cues { position > 0 and cue.line <= blocks[position - 1].timing + 1 }

    if block.first > 0 and @kinds[block.first - 1] is not :blank | :empty_row {
      log.warn(block.first, :missing_blank_line)
    }

    cue = @read_cue(block, labels, edit log) else continue
    if cues.last() is some(above) and cue.start < above.start {
      log.warn(block.timing, :out_of_order)
    }

    cues.push(cue)
  }

  cues
}

fn Source.check_preamble(self, end: Size, edit log: ReadingLog) {
  require end <= @lines.size

  first = @kinds[..end].find_where(kind => kind is :text | :number) else return
  log.warn(first, :text_before_first_cue(@written(first, end)))
}

fn Source.read_cue(self, block: Block, labels: SpeakerLabels, edit log: ReadingLog) -> Cue? {
  require block.end <= @lines.size
  proved require is_one_cue(@kinds, block)

  claim if result is some(cue) { is_labeled_by(@lines, cue) }
  claim if is_sound_timing(@lines[block.timing]) { result is not none }
  claim if result is some(cue) { cue.line == block.timing + 1 and is_timed_by(@lines, cue) }

  timing = read_timing(@lines[block.timing]) else {
    log.warn(block.timing, :unreadable_timing(@written(block.first, block.end)))
    return none
  }

  if timing.end < timing.start {
    log.warn(block.timing, :ends_before_start(@written(block.first, block.end)))
    return none
  }

  settings = read_settings(timing.rest)
  if timing.has_stray_digits or not settings.are_usual {
    log.warn(block.timing, :odd_timing_line(@lines[block.timing]))
  }

  spoken = @spoken_lines(block, settings.run_on, edit log)
  var speech = Speech(timing.start, timing.end, labels)
  for at, line in spoken {
    if not speech.add_line(line.text, is_last: at + 1 == spoken.size) {
      log.warn(line.index, :bad_word_time)
    }
  }

  Cue {
    line: block.timing + 1,
    label: if block.has_label() { unicode.trim(@lines[block.first]) } else { none },
    start: timing.start,
    end: timing.end,
    settings: settings.values,
    raw: spoken.map(line => line.text).join("\n"),
    turns: speech.finish(),
  }
}

type SpokenLine { index: Size, text: Str }

// `run_on` is any speech on the timing line itself.
fn Source.spoken_lines(self, block: Block, run_on: Str, edit log: ReadingLog) -> List<SpokenLine> {
  require block.end <= @lines.size

  var spoken = List<SpokenLine>()
  if not run_on.is_empty() {
    spoken.push(SpokenLine { index: block.timing, text: run_on })
  }

  for at in block.timing + 1..block.end {
    if @kinds[at] is :blank | :empty_row | :aside { continue }
    if @kinds[at - 1] == :blank { log.warn(at, :text_after_blank_line) }
    spoken.push(SpokenLine { index: at, text: @lines[at] })
  }

  spoken
}

// The lines from `first` up to `end`, for a warning to hold.
fn Source.written(self, first: Size, end: Size) -> Text {
  require first <= end <= @lines.size

  @lines[first..end].join("\n").trim_end()
}

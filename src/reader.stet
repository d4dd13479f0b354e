// Turns each block of lines into a cue. A cue is made from its own block alone, which keeps damage
// from spreading.

import unicode
import ./blocks { Block, find_blocks }
import ./cues { Cue }
import ./lines { Kind, classify, read_timing }
import ./warnings { Warning, warn }

// A file's lines, and what each one is.
type Source { lines: [Str], kinds: List<Kind> } where lines.size == kinds.size

// Returns the cues in the file's order.
pub fn read_cues(lines: [Str], edit warnings: List<Warning>) -> List<Cue> {
  source = Source { lines, kinds: classify(lines) }
  blocks = find_blocks(source.kinds)
  source.check_preamble(blocks.first()?.first else lines.size, edit warnings)

  var cues = List<Cue>()
  for block in blocks {
    if block.first > 0 and source.kinds[block.first - 1] != :blank {
      warn(edit warnings, block.first, :missing_blank_line)
    }

    if source.read_cue(block, edit warnings) is some(cue) { cues.push(cue) }
  }

  cues
}

fn Source.check_preamble(self, end: Size, edit warnings: List<Warning>) {
  require end <= @lines.size

  first = @kinds[..end].find_where(kind => kind != :blank) else return
  warn(edit warnings, first, :text_before_first_cue(@written(first, end)))
}

fn Source.read_cue(self, block: Block, edit warnings: List<Warning>) -> Cue? {
  require block.end <= @lines.size

  timing = read_timing(@lines[block.timing]) else {
    warn(edit warnings, block.timing, :unreadable_timing(@written(block.first, block.end)))
    return none
  }

  if timing.end < timing.start {
    warn(edit warnings, block.timing, :ends_before_start(@written(block.first, block.end)))
    return none
  }

  var spoken = List<Str>()
  if not timing.rest.is_empty() { spoken.push(timing.rest) }
  for at in block.timing + 1..block.end {
    if @kinds[at] == :blank { continue }
    if @kinds[at - 1] == :blank { warn(edit warnings, at, :text_after_blank_line) }
    spoken.push(@lines[at])
  }

  Cue {
    line: block.timing + 1,
    label: if block.has_label() { unicode.trim(@lines[block.first]) } else { none },
    start: timing.start,
    end: timing.end,
    raw: spoken.join("\n"),
  }
}

// The lines from `first` up to `end`, for a warning to hold.
fn Source.written(self, first: Size, end: Size) -> Text {
  require first <= end <= @lines.size

  @lines[first..end].join("\n").trim_end()
}

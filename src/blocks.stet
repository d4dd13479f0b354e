// Divides a file's lines among its cues. Only timing lines start a cue, so blank lines and numbers
// can be missing or wrong.

import ./line_kinds { Kind }

// One cue's lines, by index: from `first` up to but not including `end`. If `first` isn't the
// timing line, it's the cue's label.
pub data Block { first: Size, timing: Size, end: Size } where first <= timing < end

pub fn Block.has_cue_label(self) -> Bool { @first < @timing }

// Whether a line labels the cue below it. Text does so only if it's alone between a blank line and
// a timing line, where it's a cue's name or a damaged number.
fn is_cue_label(kinds: [Kind], at: Size) -> Bool {
  if at + 1 >= kinds.size or kinds[at + 1] != :timing { return false }

  match kinds[at] {
    :number => true
    :text => at == 0 or kinds[at - 1] == :blank
    :blank | :padding | :timing | :aside | :stray_header => false
  }
}

pub fn find_blocks(kinds: [Kind]) -> List<Block> {
  // Each timing line has a block, and each block has just one timing line.
  claim every at in 0..kinds.size {
    if kinds[at] == :timing {
      any block in result { block.timing == at }
    }
  }

  claim every block in result { is_one_cue(kinds, block) }
  claim every a in 0..result.size {
    every b in a + 1..result.size { result[a].timing < result[b].timing }
  }

  // The blocks follow one another to the end of the file, so no line is left out or used twice.
  claim every at in 1..result.size { result[at - 1].end == result[at].first }
  claim if result.last() is some(last) { last.end == kinds.size }

  timings = timing_lines(kinds)
  List.filled_by(timings.size, at => Block {
    first: first_line(kinds, timings[at]),
    timing: timings[at],
    end: if at + 1 < timings.size { first_line(kinds, timings[at + 1]) } else { kinds.size },
  })
}

// Whether a block runs from a timing line, or its label, up to the next one.
pub spec fn is_one_cue(kinds: [Kind], block: Block) -> Bool {
  block.end <= kinds.size
    and block.first
      == (if holds_cue_label(kinds, block.timing - 1) { block.timing - 1 } else { block.timing })
    and (block.end == kinds.size
      or kinds[block.end] == :timing
      or holds_cue_label(kinds, block.end))
    and every at in block.first..block.end {
      (kinds[at] == :timing) == (at == block.timing)
        and holds_cue_label(kinds, at) == (at < block.timing)
    }
}

// A number is a label exactly when a timing line follows it directly. Other text also has to be
// alone.
pub spec fn holds_cue_label(kinds: [Kind], at: Int) -> Bool {
  0 <= at < kinds.size - 1
    and kinds[at + 1] == :timing
    and (kinds[at] == :number or (kinds[at] == :text and (at == 0 or kinds[at - 1] == :blank)))
}

fn timing_lines(kinds: [Kind]) -> List<Size> {
  claim every at in 0..kinds.size {
    if kinds[at] == :timing { result.has(at) }
  }

  claim every at in result { at < kinds.size and kinds[at] == :timing }
  claim every a in 0..result.size {
    every b in a + 1..result.size { result[a] < result[b] }
  }

  var found = List<Size>()
  for at, kind in kinds {
    if kind == :timing { found.push(at) }
  }

  found
}

fn first_line(kinds: [Kind], timing: Size) -> Size {
  if timing > 0 and is_cue_label(kinds, timing - 1) { timing - 1 } else { timing }
}

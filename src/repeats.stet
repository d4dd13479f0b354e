// Finds the lines that a cue shows again. Automatic captions roll, so a line may be in three cues.

import ./cue_lines { CueLines, Line }
import ./times { Millis }

// What a transcript does with the lines that a cue repeats from the one before.
pub type Repeats = dropped | kept

// A cue that starts more than this after the one before it ends has no repeats.
const max_gap: Millis = 100

// A cue that's shorter than this can't be read, and only moves the lines up.
const min_readable: Millis = 100

pub fn drop_repeats(edit cues: [CueLines]) {
  // This goes backward, since a cue is compared with all the lines of the one before.
  for at in reverse 1..cues.size {
    count = count_repeats(cues[at - 1], cues[at])
    cues[at].lines.remove_range(0, count)
  }
}

fn count_repeats(before: CueLines, cue: CueLines) -> Size {
  if cue.start - before.end > max_gap or cue.lines.is_empty() { return 0 }

  // Otherwise a cue with nothing new is taken for something that was said twice.
  may_be_whole = cue.end - cue.start < min_readable or cue.start < before.end
  longest_run(before.lines, if may_be_whole { cue.lines } else { cue.lines[..cue.lines.size - 1] })
}

// How many of the first lines `below` are also the last lines `above`.
//
// A line with no speaker is the same as one with any, so this can't be found by its prefixes as a
// phrase is. But lines that differed in one run tend to spoil others too, so those are tried first.
// That spares two long cues from being compared all the way down for each size.
fn longest_run(above: [Line], below: [Line]) -> Size {
  var differences = List<(Size, Size)>()
  for size in reverse 1..=min(above.size, below.size) {
    shift = above.size - size
    last = above[shift..]
    known = differences.last_where(((upper, lower)) => {
      differ_at(last, below, upper - shift) or differ_at(last, below, lower)
    })

    if known is not none { continue }

    at = first_difference(last, below) else return size
    differences.push((shift + at, at))
  }

  0
}

fn first_difference(above: [Line], below: [Line]) -> Size? {
  for at in 0..above.size {
    if differ_at(above, below, at) { return at }
  }

  none
}

fn differ_at(above: [Line], below: [Line], at: Int) -> Bool {
  upper = above.get(at) else return false
  lower = below.get(at) else return false
  upper.text != lower.text
    or (upper.speaker is some(one) and lower.speaker is some(other) and one.number != other.number)
}

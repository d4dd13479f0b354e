// Finds the lines that a cue shows again. Automatic captions roll, so a line may be in three cues.

import ./cue_lines { CueLines, Line }
import ./times { Millis }

// What a transcript does with the lines that a cue repeats from the one before.
pub type Repeats = dropped | kept

// A cue that starts more than this after the one before it ends has no repeats.
const max_gap: Millis = 100

// A cue that's shorter than this can't be read, and only moves the lines up.
const min_readable: Millis = 100

// Whether each of the `fresh` cues is one that was `shown`, less the longest run of first lines
// that may be its repeats.
pub spec fn lacks_just_repeats(fresh: [CueLines], shown: [CueLines]) -> Bool {
  fresh.size == shown.size and every at in 0..shown.size { is_fresh(fresh[at].lines, shown, at) }
}

spec fn is_fresh(lines: [Line], shown: [CueLines], at: Int) -> Bool {
  cue = shown.get(at) else return false
  count = cue.lines.size - lines.size
  if count < 0 or not identical(lines, cue.lines[count..]) { return false }

  before = shown.get(at - 1) else return count == 0
  is_repeat_count(before, cue, count)
}

spec fn is_repeat_count(before: CueLines, cue: CueLines, count: Int) -> Bool {
  (count == 0 or may_repeat(before, cue, count))
    and every longer in count + 1..=cue.lines.size { not may_repeat(before, cue, longer) }
}

spec fn may_repeat(before: CueLines, cue: CueLines, count: Int) -> Bool {
  cue.start <= before.end + 100
    and is_run(before.lines, cue.lines, count)
    and (count < cue.lines.size or cue.end < cue.start + 100 or cue.start < before.end)
}

// Whether the first `size` lines below are the last ones above.
spec fn is_run(above: [Line], below: [Line], size: Int) -> Bool {
  0 <= size <= min(above.size, below.size)
    and every at in 0..size { are_same(above[above.size - size + at], below[at]) }
}

spec fn are_same(a: Line, b: Line) -> Bool {
  a.text == b.text
    and (a.speaker is none or b.speaker is none or a.speaker?.number == b.speaker?.number)
}

pub fn without_repeats(take cues: List<CueLines>) -> List<CueLines> {
  claim lacks_just_repeats(result, old cues)

  // This goes backward, since a cue is compared with all the lines of the one before.
  for at in reverse 1..cues.size {
    invariant every done in at..cues.size { is_fresh(cues[done].lines, old cues, done) }

    count = count_repeats(cues[at - 1], cues[at])
    cues[at].lines.remove_range(0, count)
  }

  cues
}

fn count_repeats(before: CueLines, cue: CueLines) -> Size {
  claim result <= cue.lines.size and is_repeat_count(before, cue, result)

  if cue.start - before.end > max_gap or cue.lines.is_empty() { return 0 }

  // Otherwise a cue with nothing new is taken for something that was said twice.
  may_be_whole = cue.end - cue.start < min_readable or cue.start < before.end
  longest_run(before.lines, if may_be_whole { cue.lines } else { cue.lines[..cue.lines.size - 1] })
}

// How many of the first lines `below` are also the last lines `above`.
//
// A line with no speaker is the same as one with any, so this can't be found by its prefixes as a
// phrase is. But lines that differed in one run tend to spoil others too, so those are tried first.
// That spares two long cues from being compared all the way down for each size.
fn longest_run(above: [Line], below: [Line]) -> Size {
  claim is_run(above, below, result)
  claim every longer in result + 1..=below.size { not is_run(above, below, longer) }

  var differences = List<(Size, Size)>()
  for size in reverse 1..=min(above.size, below.size) {
    shift = above.size - size
    last = above[shift..]
    known = differences.last_where(((upper, lower)) => {
      differ_at(last, below, upper - shift) or differ_at(last, below, lower)
    })

    if known is not none { continue }

    at = first_difference(last, below) else return size
    differences.push((shift + at, at))
  }

  0
}

fn first_difference(above: [Line], below: [Line]) -> Size? {
  for at in 0..above.size {
    if differ_at(above, below, at) { return at }
  }

  none
}

fn differ_at(above: [Line], below: [Line], at: Int) -> Bool {
  upper = above.get(at) else return false
  lower = below.get(at) else return false
  upper.text != lower.text
    or (upper.speaker is some(one) and lower.speaker is some(other) and one.number != other.number)
}

// Finds the cues that are showing at a moment, and those that overlap.
//
// A search goes backward from the last cue that has started. When it meets one that has ended, it
// skips all the cues before it that ended no later. So one very long cue, such as a title or a
// mistyped hour, doesn't make each search visit every cue.

import ./cues { Cue }
import ./warnings { Warning }

// The `outlasted[at]` cues directly before the one at `at` end no later than it does.
pub spec fn is_index(cues: [Cue], outlasted: [Size]) -> Bool {
  outlasted.size == cues.size and every at in 0..outlasted.size {
    outlasted[at] <= at
      and every passed in at - outlasted[at]..at { cues[passed].end <= cues[at].end }
  }
}

pub spec fn is_in_order(cues: [Cue]) -> Bool {
  every a in 0..cues.size {
    every b in a..cues.size { cues[a].start <= cues[b].start }
  }
}

pub fn build_index(cues: [Cue]) -> List<Size> {
  claim is_index(cues, result)

  var outlasted = List<Size>()
  for at, cue in cues {
    outlasting = last_ending_after(cues[..at], outlasted, at, cue.end)
    outlasted.push(if outlasting is some(found) { at - found - 1 } else { at })
  }

  outlasted
}

// Returns the last of the first `count` cues that ends after `time`.
fn last_ending_after(cues: [Cue], outlasted: [Size], count: Size, time: Int) -> Size? {
  proved require is_index(cues, outlasted) and count <= cues.size

  claim if result is some(found) { found < count }
  claim if result is some(found) {
    cues[found].end > time and every at in found + 1..count { cues[at].end <= time }
  } else {
    every at in 0..count { cues[at].end <= time }
  }

  var left: Int = count
  while left > 0 {
    // Every cue that has been passed or skipped has ended.
    invariant 0 <= left <= count and every at in left..count { cues[at].end <= time }
    decreases left

    if cues[left - 1].end > time { return left - 1 }
    left -= 1 + outlasted[left - 1]
  }

  none
}

// Returns the indexes of the cues that have started and haven't ended, in order.
pub fn find_showing(cues: [Cue], outlasted: [Size], time: Int) -> List<Size> {
  proved require is_index(cues, outlasted) and is_in_order(cues)

  claim every at in result { at < cues.size and cues[at].start <= time < cues[at].end }
  claim every at in 0..cues.size {
    if cues[at].start <= time < cues[at].end { result.has(at) }
  }

  claim every a in 0..result.size {
    every b in a + 1..result.size { result[a] < result[b] }
  }

  started = cues.partition_point(cue => cue.start <= time)
  var found = List<Size>(), left: Size = started
  while last_ending_after(cues, outlasted, left, time) is some(showing) {
    invariant left <= started
    invariant every at in found { left <= at < started and time < cues[at].end }
    invariant every at in left..started {
      if time < cues[at].end { found.has(at) }
    }

    decreases left

    found.push(showing)
    left = showing
  }

  found.reversed()
}

// The line of each cue that's showing at a time.
pub spec fn lines_showing(cues: [Cue], time: Int) -> [Int] {
  cues.filter(cue => cue.start <= time < cue.end).map(cue => cue.line)
}

// Whether there's a moment when both cues are showing.
pub spec fn overlap(a: Cue, b: Cue) -> Bool { max(a.start, b.start) < min(a.end, b.end) }

// Returns the nearest cue before the one at `at` that overlaps it. Naming just one keeps the number
// of warnings down to the number of cues, even if they all overlap.
fn find_overlap(cues: [Cue], outlasted: [Size], at: Size) -> Size? {
  proved require is_index(cues, outlasted) and is_in_order(cues) and at < cues.size

  claim if result is some(earlier) {
    earlier < at and overlap(cues[earlier], cues[at])
  } else {
    every earlier in 0..at { not overlap(cues[earlier], cues[at]) }
  }

  if cues[at].start == cues[at].end { return none }
  last_ending_after(cues, outlasted, at, cues[at].start)
}

pub fn overlap_warnings(cues: [Cue], outlasted: [Size]) -> List<Warning> {
  proved require is_index(cues, outlasted) and is_in_order(cues)

  // Each overlap is reported on the later cue, and each warning names two cues that do overlap.
  claim every at in 0..cues.size {
    if any earlier in 0..at { overlap(cues[earlier], cues[at]) } {
      any warning in result {
        warning.line == cues[at].line and warning.problem is :overlap(_)
      }
    }
  }

  claim every warning in result { names_an_overlap(cues, warning) }

  var found = List<Warning>()
  for at, cue in cues {
    if find_overlap(cues, outlasted, at) is some(earlier) {
      found.push(Warning { line: cue.line, problem: :overlap(other_line: cues[earlier].line) })
    }
  }

  found
}

pub spec fn names_an_overlap(cues: [Cue], warning: Warning) -> Bool {
  warning.problem is :overlap(other_line) and any at in 0..cues.size {
    cues[at].line == warning.line and any earlier in 0..at {
      cues[earlier].line == other_line and overlap(cues[earlier], cues[at])
    }
  }
}

// Whether each cue that overlaps an earlier one has a warning of that.
pub spec fn has_each_overlap(cues: [Cue], warnings: [Warning]) -> Bool {
  every at in 0..cues.size {
    if any earlier in 0..at { overlap(cues[earlier], cues[at]) } {
      any warning in warnings {
        warning.line == cues[at].line and warning.problem is :overlap(_)
      }
    }
  }
}

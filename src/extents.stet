// Finds the earliest start and latest end of a stretch of words. A long phrase may have a hit at
// every word, so stretches that overlap share their work.

import ./cue_lines { PassageWord }
import ./times { Millis }

pub data Extent { start: Millis, end: Millis }

// Whether an extent is the earliest start and the latest end of `words[first..=last]`.
pub spec fn is_extent(start: Int, end: Int, words: [PassageWord], first: Int, last: Int) -> Bool {
  0 <= first <= last < words.size
    and (every at in first..=last { start <= words[at].start and words[at].end <= end })
    and (any at in first..=last { words[at].start == start })
    and (any at in first..=last { words[at].end == end })
}

fn extent_of(word: PassageWord) -> Extent { Extent { start: word.start, end: word.end } }

fn Extent.join(self, other: Extent) -> Extent {
  Extent { start: min(@start, other.start), end: max(@end, other.end) }
}

// A stretch is measured in two parts, on either side of the pivot. That's a word which it shares
// with the stretches before it, or else its last.
pub type Extents {
  pub readonly words: [PassageWord],
  pivot: Size = 0,
  behind: List<Extent> = [],  // Of the pivot and the `at` words before it.
  ahead: List<Extent> = [],   // Of the pivot and the `at` words after it.
}
  claim @behind.is_empty() == @ahead.is_empty()
  claim every at, part in @behind { is_extent(part.start, part.end, @words, @pivot - at, @pivot) }
  claim every at, part in @ahead { is_extent(part.start, part.end, @words, @pivot, @pivot + at) }

pub fn Extents.new(words: [PassageWord]) -> Extents { Extents { words } }

// Measures `words[first..=last]`. Stretches that only move forward take linear time in all.
pub fn Extents.measure(edit self, first: Size, last: Size) -> Extent {
  require first <= last < @words.size

  claim is_extent(result.start, result.end, @words, first, last) and @words == old @words

  if @behind.is_empty() or not (first <= @pivot <= last) {
    @pivot = last
    @behind = [extent_of(@words[last])]
    @ahead = [extent_of(@words[last])]
  }

  for at in @behind.size..=@pivot - first {
    @behind.push(@behind[at - 1].join(extent_of(@words[@pivot - at])))
  }

  for at in @ahead.size..=last - @pivot {
    @ahead.push(@ahead[at - 1].join(extent_of(@words[@pivot + at])))
  }

  @behind[@pivot - first].join(@ahead[last - @pivot])
}

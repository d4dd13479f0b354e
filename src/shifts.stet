// Moves cues to later or earlier times, and brings their warnings up to date.

part proofs/shifts

import ./cues {
  Cue, Span, Turn, Word, are_parted, can_split, spoken_bytes, stretch_start, span_words,
}
import ./timeline { is_in_order, is_index, overlap_warnings }
import ./times { Millis }
import ./warnings { Warning }

// Why a shift is refused.
pub data TimeTooLarge {}

TimeTooLarge is Shown {
  fn text(self) -> Text {
    "the shift would take a time past the largest that a file can give"
  }
}

pub spec fn moved_time(time: Int, amount: Int) -> Int {
  if time + amount < 0 { 0 } else { time + amount }
}

// The cues that a shift doesn't leave out.
pub spec fn remaining(cues: [Cue], amount: Int) -> [Cue] {
  cues.filter(cue => cue.start + amount >= 0 or cue.end + amount > 0)
}

// Whether a shift leaves out a cue, and that cue has words.
pub spec fn loses_words(cue: Cue, amount: Int) -> Bool {
  cue.start + amount < 0
    and cue.end + amount <= 0
    and any turn in cue.turns { not span_words(turn.spans, turn.spans.size).is_empty() }
}

// Whether a warning says that a shift left out the cue.
pub spec fn quotes_cue(warning: Warning, cue: Cue) -> Bool {
  warning.line == cue.line and warning.problem is :left_out_by_shift(raw) and raw == cue.raw
}

// Whether the cues have a time that's later than `limit`.
pub spec fn go_past(cues: [Cue], limit: Int) -> Bool {
  any cue in cues {
    cue.end > limit or any turn in cue.turns { spans_go_past(turn.spans, limit) }
  }
}

spec fn spans_go_past(spans: [Span], limit: Int) -> Bool {
  any span in spans { span.start > limit or span.end > limit }
}

// Whether a cue and its spans have moved by an amount, and are otherwise as they were.
pub spec fn is_moved(before: Cue, after: Cue, amount: Int) -> Bool {
  after.start == moved_time(before.start, amount)
    and after.end == moved_time(before.end, amount)
    and (after.line, after.label, after.raw) == (before.line, before.label, before.raw)
    and identical(after.settings, before.settings)
    and after.turns.size == before.turns.size
    and every at, turn in before.turns {
      after.turns[at].speaker == turn.speaker
        and are_moved(turn.spans, after.turns[at].spans, amount)
    }
}

spec fn are_moved(before: [Span], after: [Span], amount: Int) -> Bool {
  after.size == before.size and every at, span in before {
    after[at].start == moved_time(span.start, amount)
      and after[at].end == moved_time(span.end, amount)
      and after[at].text == span.text
      and after[at].style == span.style
      and after[at].is_spoken == span.is_spoken
      and (at == 0 or are_parted(after[at - 1], after[at]) == are_parted(before[at - 1], span))
  }
}

// Whether the words are the same ones, moved by an amount.
pub spec fn are_words_moved(before: [Word], after: [Word], amount: Int) -> Bool {
  after.size == before.size and every at, word in before {
    after[at].text == word.text
      and after[at].start == moved_time(word.start, amount)
      and after[at].end == moved_time(word.end, amount)
  }
}

// Returns the cues that are left after a shift, at their new times.
pub fn shift_cues(cues: [Cue], amount: Int) -> List<Cue> fails TimeTooLarge {
  spec left = remaining(cues, amount)

  claim fails == go_past(cues, Int.max_value() - amount)
  claim if succeeds {
    result.size == left.size and every at, cue in left { is_moved(cue, result[at], amount) }
  }

  var kept = List<Cue>()
  for cue in cues {
    if not is_cut(cue, amount) { kept.push(shift_cue(cue, amount)) }
  }

  kept
}

// Returns the warnings after a shift of `cues` that keeps only `kept`, whose index is `outlasted`.
pub fn shift_warnings(
  warnings: [Warning],
  cues: [Cue],
  amount: Int,
  kept: [Cue],
  outlasted: [Size],
) -> List<Warning> {
  proved require is_index(kept, outlasted) and is_in_order(kept)

  // The cues that are kept overlap just as they did, so only leaving one out can change a warning.
  if kept.size == cues.size { return warnings }

  var found = warnings.filter(warning => warning.problem is not :overlap(_))
  found.append(overlap_warnings(kept, outlasted))
  found.append(left_out_warnings(cues, amount))

  // Both sorts are stable, so the warnings of this shift and earlier ones come last on their lines.
  // On a long list, two sorts by an Int are quicker than one by a pair.
  found.sort_by_int(warning => Int(warning.problem is :left_out_by_shift(_)))
  found.sort_by_int(warning => warning.line)
  found
}

// Quotes each cue with words that a shift leaves out.
fn left_out_warnings(cues: [Cue], amount: Int) -> List<Warning> {
  claim every cue in cues {
    if loses_words(cue, amount) {
      any warning in result { quotes_cue(warning, cue) }
    }
  }

  claim every warning in result {
    any cue in cues { loses_words(cue, amount) and quotes_cue(warning, cue) }
  }

  var found = List<Warning>()
  for cue in cues {
    if is_cut(cue, amount) and cue.turns.any(turn => not turn.words().is_empty()) {
      found.push(Warning { line: cue.line, problem: :left_out_by_shift(cue.raw) })
    }
  }

  found
}

// Whether a cue would start before zero, and be over by then. Only a negative amount is added,
// since that can't overflow.
fn is_cut(cue: Cue, amount: Int) -> Bool {
  amount < 0 and cue.start + amount < 0 and cue.end + amount <= 0
}

fn shift_cue(cue: Cue, amount: Int) -> Cue fails TimeTooLarge {
  claim fails == go_past([cue], Int.max_value() - amount)
  claim if succeeds { is_moved(cue, result, amount) }

  var turns = List<Turn>()
  for turn in cue.turns {
    turns.push(Turn { speaker: turn.speaker, spans: shift_spans(turn.spans, amount) })
  }

  Cue { ..cue, start: shift_time(cue.start, amount), end: shift_time(cue.end, amount), turns }
}

fn shift_spans(spans: [Span], amount: Int) -> List<Span> fails TimeTooLarge {
  claim fails == spans_go_past(spans, Int.max_value() - amount)
  claim if succeeds { are_moved(spans, result, amount) }

  var moved = copy spans
  for at, span in spans {
    moved[at].start = shift_time(span.start, amount)
    moved[at].end = shift_time(span.end, amount)

    // Spans that are brought to zero get the same times, which would join their words.
    if at > 0 and are_parted(spans[at - 1], span) and not are_parted(moved[at - 1], moved[at]) {
      moved[at].was_timed_apart = true
    }
  }

  moved
}

fn shift_time(time: Millis, amount: Int) -> Millis fails TimeTooLarge {
  moved = time.checked_add(amount) else fail TimeTooLarge {}
  max(moved, 0)
}

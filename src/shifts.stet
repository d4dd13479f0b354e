// Moves cues to later or earlier times.

import ./cues { Cue, Span, Turn, are_parted }
import ./times { Millis }

// Why a shift is refused.
pub data TimeTooLarge {}

TimeTooLarge is Shown {
  fn text(self) -> Text {
    "the shift would take a time past the largest that a file can give"
  }
}

// Returns the cues that are left after a shift, at their new times.
pub fn shift_cues(cues: [Cue], amount: Int) -> List<Cue> fails TimeTooLarge {
  var kept = List<Cue>()
  for cue in cues {
    if not is_cut(cue, amount) { kept.push(shift_cue(cue, amount)) }
  }

  kept
}

// Whether a cue would start before zero, and be over by then. Only a negative amount is added,
// since that can't overflow.
fn is_cut(cue: Cue, amount: Int) -> Bool {
  amount < 0 and cue.start + amount < 0 and cue.end + amount <= 0
}

fn shift_cue(cue: Cue, amount: Int) -> Cue fails TimeTooLarge {
  var turns = List<Turn>()
  for turn in cue.turns {
    turns.push(Turn { speaker: turn.speaker, spans: shift_spans(turn.spans, amount) })
  }

  Cue { ..cue, start: shift_time(cue.start, amount), end: shift_time(cue.end, amount), turns }
}

fn shift_spans(spans: [Span], amount: Int) -> List<Span> fails TimeTooLarge {
  var moved = copy spans
  for at, span in spans {
    moved[at].start = shift_time(span.start, amount)
    moved[at].end = shift_time(span.end, amount)

    // Spans that are brought to zero get the same times, which would join their words.
    if at > 0 and are_parted(spans[at - 1], span) and not are_parted(moved[at - 1], moved[at]) {
      moved[at].was_timed_apart = true
    }
  }

  moved
}

fn shift_time(time: Millis, amount: Int) -> Millis fails TimeTooLarge {
  moved = time.checked_add(amount) else fail TimeTooLarge {}
  max(moved, 0)
}

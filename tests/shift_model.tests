// Compares shifted tracks with what the rules give, for generated files and amounts.

import timedtext { Cue, Repeats, TimeTooLarge, Track, format_time }
import ./helpers { cue, problems, said, times, track_of }

// With few moments, cues often tie and overlap, and times often land on zero.
type Second = Int where 0 <= it <= 6
type Seconds = Int where -7 <= it <= 3
type Nudge = Int where -1 <= it <= 1

type Piece = letter | space | italic | reading | line_break | ann | dash | stamp(Second)

// A cue that ends before it starts is skipped, and a timestamp that's out of place is ignored.
type Draft { start: Second, end: Second, pieces: List<Piece> }

fn Draft.written(self, delay: Int) -> Text {
  text = @pieces.map(piece => match piece {
    :letter => "a"
    :space => " b "
    :italic => "<i>c</i>"
    :reading => "<rt>d</rt>"
    :line_break => "e\ne"
    :ann => "<v Ann>"
    :dash => "</v><br>- f"
    :stamp(second) => "<{format_time(second * 1000 + delay)}>g"
  })

  cue(@start * 1000 + delay, @end * 1000 + delay, text.join(""))
}

fn drafted(drafts: [Draft], delay: Int = 0) -> Track {
  track_of(drafts.map(draft => draft.written(delay)))
}

// The start and end of a cue, and of each of its spans and words.
fn all_times(cue: Cue) -> List<Int> {
  var found: List<Int> = [cue.start, cue.end]
  for span in cue.turns.flat_map(turn => turn.spans) { found.append([span.start, span.end]) }
  for word in cue.words() { found.append([word.start, word.end]) }
  found
}

fn expect_same_but_for_times(before: Cue, after: Cue) {
  expect Cue { ..after, start: before.start, end: before.end, turns: before.turns } == before
  expect after.words().map(word => word.text) == before.words().map(word => word.text)

  looks = [before.turns, after.turns].map(turns => turns.map(turn => {
    (turn.speaker, turn.spans.map(span => (span.text, span.style, span.is_spoken)))
  }))

  expect looks[1] == looks[0]
}

// Each cue's line, with that of the nearest earlier cue that shows along with it.
fn plain_overlaps(cues: [Cue]) -> List<(Int, Int)> {
  var found = List<(Int, Int)>()
  for at, cue in cues {
    nearest = cues[..at].last_where(other => max(other.start, cue.start) < min(other.end, cue.end))
    if nearest is some(other) { found.push((cue.line, other.line)) }
  }

  found.sorted()
}

fn overlaps(track: Track) -> List<(Int, Int)> {
  track.warnings.filter_map(warning => {
    if warning.problem is :overlap(other_line) { some((warning.line, other_line)) } else { none }
  })
}

test "each of several shifts gives the track that the rules do" (
  drafts: List<Draft>,
  shifts: List<(Seconds, Nudge)>,
) {
  var track = drafted(drafts)
  var lasting = problems(track).filter(((_, problem)) => problem is not :overlap(_))
  for (seconds, nudge) in shifts.first_items(4) {
    amount = seconds * 1000 + nudge
    moved = track.shifted(amount)
    kept = track.cues.filter(cue => cue.start + amount >= 0 or cue.end + amount > 0)
    expect moved.cues.size == kept.size
    for at, cue in kept {
      expect all_times(moved.cues[at]) == all_times(cue).map(time => max(time + amount, 0))
      expect_same_but_for_times(cue, moved.cues[at])
    }

    for time in -1000..8000 by 500 {
      plain = moved.cues.filter(cue => cue.start <= time and time < cue.end)
      expect moved.showing_at(time).map(cue => cue.line) == plain.map(cue => cue.line)
    }

    for cue in track.cues {
      if not kept.has(cue) and not cue.text().is_blank() {
        place = lasting.count(((line, _)) => line <= cue.line)
        lasting.insert(place, (cue.line, :left_out_by_shift(cue.raw)))
      }
    }

    expect problems(moved).filter(((_, problem)) => problem is not :overlap(_)) == lasting
    expect overlaps(moved) == plain_overlaps(moved.cues)
    expect moved.warnings.map(warning => warning.line).is_sorted()
    track = moved
  }
}

test "a later track is what a file with the later times gives" (
  drafts: List<Draft>,
  delay: u32,
  repeats: Repeats,
) {
  moved = drafted(drafts).shifted(delay)
  rewritten = drafted(drafts, delay)
  expect moved.cues.map(cue => cue.turns) == rewritten.cues.map(cue => cue.turns)
  expect overlaps(moved) == overlaps(rewritten)
  expect said(moved.transcript(repeats)) == said(rewritten.transcript(repeats))
  expect times(moved.transcript(repeats)) == times(rewritten.transcript(repeats))
  expect moved.shifted(-Int(delay)).cues == drafted(drafts).cues
}

test "a shift is refused just when the latest end would be too large" (drafts: List<Draft>) {
  track = drafted(drafts)
  latest = track.cues.map(cue => Int(cue.end)).max() else 0
  expect track.shifted(Int.max_value() - latest).cues.size == track.cues.size
  if latest > 0 {
    expect track.shifted(Int.max_value() - latest + 1) fails TimeTooLarge {}
  }
}

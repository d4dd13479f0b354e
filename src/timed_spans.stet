// Collects a cue's spans, and gives each the times between the timestamps on either side of it.

import ./cues { Span, Style }
import ./times { Millis }

// The spans from `first_open` on have no timestamp after them yet, so they last to the cue's end.
pub type TimedSpans {
  cue_start: Millis,
  cue_end: Millis,
  now: Millis,
  first_open: Size = 0,
  pub readonly spans: List<Span> = [],
}
  claim @cue_start <= @now <= @cue_end and @first_open <= @spans.size

  // No span is timed outside its cue, or before the span in front of it.
  claim every span in @spans {
    @cue_start <= span.start <= @now and span.start <= span.end <= @cue_end
  }
  claim every at in 1..@spans.size { @spans[at - 1].start <= @spans[at].start }

pub fn TimedSpans.new(start: Millis, end: Millis) -> TimedSpans {
  require start <= end

  TimedSpans { cue_start: start, cue_end: end, now: start }
}

// With `may_join`, the text goes on the last span if that's the same in every other way.
pub fn TimedSpans.add(edit self, text: Str, style: Style, is_spoken: Bool, may_join: Bool) {
  if may_join
      and @first_open < @spans.size
      and @spans[@spans.size - 1].style == style
      and @spans[@spans.size - 1].is_spoken == is_spoken {
    @spans[@spans.size - 1].text.add(text)
  } else {
    @spans.push(Span { text, style, start: @now, end: @cue_end, is_spoken })
  }
}

// Moves on to a timestamp. Returns false, and changes nothing, if it goes back or is past the cue.
pub fn TimedSpans.advance(edit self, time: Millis) -> Bool {
  claim result == (old @now <= time <= @cue_end)
  claim if result { @now == time } else { identical(self, old self) }

  if not (@now <= time <= @cue_end) { return false }

  for at in @first_open..@spans.size { @spans[at].end = time }
  @first_open = @spans.size
  @now = time
  true
}

pub fn TimedSpans.finish(take self) -> List<Span> { @spans }

// Decodes a cue's lines into turns of styled, timed spans. No tag or speaker reaches past the end
// of its cue.

import ./cues { Span, Style, Turn, spoken_text }
import ./rows { RawLine, Row, read_rows, trim_end_of, trim_start_of }
import ./speakers { SpeakerLabels, has_change_mark, read_speaker_change }
import ./tags { Effect, Token }
import ./timed_spans { TimedSpans }
import ./times { Millis }
import ./warnings { ReadingLog }

// The lines become rows of tokens. Each row may begin a turn, and its tokens then become spans of
// the current one. A line gets one warning if any of its timestamps had to be ignored.
pub fn read_turns(
  lines: [RawLine],
  start: Millis,
  end: Millis,
  speaker_labels: SpeakerLabels,
  edit log: ReadingLog,
) -> List<Turn> {
  require start <= end

  claim (old log.warnings).is_prefix_of(log.warnings)

  var speech = Speech { speaker_labels, timed: TimedSpans(start, end) }
  var last_warned: Size? = none
  for row in take read_rows(lines, speaker_labels) {
    line_index = row.line_index
    if not speech.add_row(row) and last_warned != line_index {
      log.warn(line_index, :bad_word_time)
      last_warned = line_index
    }
  }

  speech.finish()
}

// Where a turn begins.
type Voice { speaker: Text?, first_span: Size, is_from_tag: Bool = false }

// What a cue has said so far.
type Speech {
  speaker_labels: SpeakerLabels,
  timed: TimedSpans,
  voice: Voice = Voice { speaker: none, first_span: 0 },
  earlier_voices: List<Voice> = [],
  style: Style = Style {},
  outer_colors: List<Text?> = [],  // The color to go back to when each open tag ends.
}
  // Turns begin in order, so each span is in just one.
  claim are_in_order(@earlier_voices, @voice.first_span) and @voice.first_span <= @timed.spans.size

spec fn are_in_order(voices: [Voice], end: Int) -> Bool {
  every at in 0..voices.size {
    voices[at].first_span <= end
      and every earlier in 0..at { voices[earlier].first_span <= voices[at].first_span }
  }
}

// Returns false if a timestamp in the row had to be ignored.
fn Speech.add_row(edit self, take row: Row) -> Bool {
  @follow_speaker(edit row)

  // Where one speaker goes on past a <br>, the spaces around it are kept.
  speaks_on = @has_spoken() and row.is_inside_text()
  if not speaks_on { row.trim_start() }
  if not row.has_text_after { row.trim_end() }
  if speaks_on or (@has_spoken() and row.has_text()) {
    @add_text("\n", is_spoken: not row.begins_in_reading)
  }

  @add_tokens(row.tokens)
}

// Begins a turn if the row shows that the speaker has changed, and takes any label out of it.
fn Speech.follow_speaker(edit self, edit row: Row) {
  // A voice tag that's open, or begins anywhere in the row, outranks what the text says.
  if @voice.is_from_tag or row.tokens.any(token => token is :voice(some(_))) { return }

  // Most rows have no tags, and needn't be copied to be read.
  spoken = match row.tokens {
    [] => return
    [:text(text, is_spoken)] if is_spoken => text[..]
    else => row.spoken_text()[..]
  }

  match read_speaker_change(spoken, @speaker_labels, row.has_words_after) else return {
    :labeled(label) => {
      @begin_turn(label.name, is_from_tag: false)
      row.drop_spoken(label.size)
    }

    // Someone who was named and hasn't spoken yet speaks this row, though it has a mark.
    :marked => if @has_spoken() { @begin_turn(none, is_from_tag: false) }
  }
}

fn Speech.add_tokens(edit self, tokens: [Token]) -> Bool {
  var are_times_good = true
  for token in tokens {
    match token {
      :text(text, is_spoken) => @add_text(text, is_spoken)
      :line_break => {}  // It ends a row, so no row has one.
      :effect(effect, is_on) => set_effect(edit @style, effect, is_on)
      :reading_start(_) => @style.ruby_text = true
      :reading_end | :ruby_start => @style.ruby_text = false
      :color_start(color) => {
        @outer_colors.push(@style.color)
        if color is not none { @style.color = color }
      }
      :color_end => if @outer_colors.pop() is some(outer) { @style.color = outer }
      :voice(speaker) => @begin_turn(speaker, is_from_tag: speaker is not none)
      :time(stamp) => if not (stamp is some(time) and @timed.advance(time)) {
        are_times_good = false
      }
    }
  }

  are_times_good
}

fn Speech.begin_turn(edit self, take speaker: Text?, is_from_tag: Bool) {
  next = Voice { speaker, first_span: @timed.spans.size, is_from_tag }
  @earlier_voices.push(replace(edit @voice, next))
}

// Whether the current turn has any text yet.
fn Speech.has_spoken(self) -> Bool { @timed.spans.size > @voice.first_span }

fn Speech.add_text(edit self, text: Str, is_spoken: Bool) {
  if text.is_empty() { return }
  @timed.add(text, @style, is_spoken, may_join: @has_spoken())
}

fn Speech.finish(take self) -> List<Turn> {
  var spans = (take @timed).finish(), voices = take @earlier_voices, turns = List<Turn>()
  voices.push(take @voice)
  while voices.pop() is some(voice) {
    own = without_blank_ends(spans.split_off(voice.first_span))

    // A name is kept even if nothing follows it, since it was taken out of the text.
    if not own.is_empty() or voice.speaker is not none {
      turns.push(Turn { speaker: voice.speaker, spans: own })
    }
  }

  turns.reverse()
  turns
}

// Drops the blank spans at both ends of a turn, except as `find_first_kept` says. The spans that
// are then at its ends lose only ASCII whitespace, so a no-break space in one of those stays.
fn without_blank_ends(take spans: List<Span>) -> List<Span> {
  last = spans.find_last_where(span => not span.text.is_blank()) else return []
  spans.truncate(last + 1)
  if find_first_kept(spans) is some(first) { spans.remove_range(0, first) }

  if edit spans.first() is some(span) { trim_start_of(edit span.text) }
  if edit spans.last() is some(span) { trim_end_of(edit span.text) }
  spans
}

// No-break spaces in front of a change mark stay, even if a tag gives them a blank span of their
// own. So "&nbsp;<i>- Me" keeps its space, and "&nbsp;<i>Me" doesn't. This goes by the turn's text
// alone, and holds too where the mark changed no speaker, as in a voice tag.
fn find_first_kept(spans: [Span]) -> Size? {
  first_seen = try spans.find_where(span => not span.text.is_blank())
  if first_seen == 0 or not has_change_mark(spoken_text(spans)) { return first_seen }

  spans.find_where(span => not span.text.trim().is_empty())
}

fn set_effect(edit style: Style, effect: Effect, is_on: Bool) {
  match effect {
    :bold => style.bold = is_on
    :italic => style.italic = is_on
    :underline => style.underline = is_on
    :strikethrough => style.strikethrough = is_on
  }
}

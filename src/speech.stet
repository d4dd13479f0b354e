// Decodes a cue's lines into turns of styled, timed spans. No tag or speaker reaches past the end
// of its cue.

import unicode
import ./cues { Span, Style, Turn, spoken_text }
import ./readings { drop_spoken, spoken_part }
import ./speakers { SpeakerLabels, has_change_mark, read_speaker_change }
import ./tags { Effect, Token }
import ./timed_spans { TimedSpans }
import ./times { Millis }

// Where a turn begins.
type Voice { speaker: Text?, first_span: Size, is_from_tag: Bool = false }

pub type Speech {
  labels: SpeakerLabels,
  timed: TimedSpans,
  voice: Voice = Voice { speaker: none, first_span: 0 },
  earlier_voices: List<Voice> = [],
  style: Style = Style {},
  is_in_closed_reading: Bool = false,
  outer_colors: List<Text?> = [],  // The color to go back to when each open tag ends.
}
  // Turns begin in order, so each span is in just one.
  claim are_in_order(@earlier_voices, @voice.first_span) and @voice.first_span <= @timed.spans.size

spec fn are_in_order(voices: [Voice], end: Int) -> Bool {
  every at in 0..voices.size {
    voices[at].first_span <= end
      and every earlier in 0..at { voices[earlier].first_span <= voices[at].first_span }
  }
}

pub fn Speech.new(start: Millis, end: Millis, labels: SpeakerLabels) -> Speech {
  require start <= end

  Speech { labels, timed: TimedSpans(start, end) }
}

// Whether a line has anything besides tags and whitespace.
pub fn has_words(line: [Token]) -> Bool { line.any(is_words) }

fn is_words(token: Token) -> Bool { token is :text(text) and not unicode.trim(text).is_empty() }

// Where a row stands. Rows are the parts of a line between its <br> tags.
type Place {
  is_inside_text: Bool,   // The line has text on both sides of the <br> in front of the row.
  has_text_after: Bool,   // A later row of the line has text.
  has_words_after: Bool,  // A later row of the cue has words.
}

// `is_last` says that no line below has words. Returns false if a timestamp in the line had to be
// ignored.
pub fn Speech.add_line(edit self, edit tokens: [Token], is_last: Bool) -> Bool {
  first_text = tokens.find_where(is_text) else tokens.size
  last_text = tokens.find_last_where(is_text) else 0
  last_words = tokens.find_last_where(is_words) else 0

  var are_times_good = true, start: Size = 0
  for end in 0..=tokens.size {
    if end < tokens.size and tokens[end] is not :line_break { continue }

    place = Place {
      is_inside_text: first_text < start <= last_text,
      has_text_after: end < last_text,
      has_words_after: end < last_words or not is_last,
    }

    if not @add_row(edit tokens[start..end], place) { are_times_good = false }
    start = end + 1
  }

  are_times_good
}

fn is_text(token: Token) -> Bool { token is :text(text) and not text.trim().is_empty() }

// A speaker may change at any row. But where one speaks on, the spaces around a <br> are kept.
fn Speech.add_row(edit self, edit tokens: [Token], place: Place) -> Bool {
  @follow_speaker(edit tokens, place.has_words_after)

  // What's kept is found in the plain text, since tags may stand anywhere around it.
  plain = plain_text(tokens)
  speaks_on = place.is_inside_text and @has_spoken()
  first = if speaks_on { 0 } else { plain.size - plain.trim_start().size }
  end = if place.has_text_after { plain.size } else { plain.trim_end().size }
  keep_text(edit tokens, first, end)
  if speaks_on or (first < end and @has_spoken()) { @add_text("\n") }

  var are_times_good = true
  for token in tokens {
    match token {
      :text(text) => @add_text(text)
      :line_break => {}  // It ends a row, so no row has one.
      :effect(effect, is_on) => set_effect(edit @style, effect, is_on)
      :reading_start(is_closed) => {
        @style.ruby_text = true
        @is_in_closed_reading = is_closed
      }
      :reading_end | :ruby_start => {
        @style.ruby_text = false
        @is_in_closed_reading = false
      }
      :color_start(color) => {
        @outer_colors.push(@style.color)
        if color is not none { @style.color = color }
      }
      :color_end => if @outer_colors.pop() is some(outer) { @style.color = outer }
      :voice(speaker) => @begin_turn(speaker, is_from_tag: speaker is not none)
      :time(stamp) => if not (stamp is some(time) and @timed.advance(time)) {
        are_times_good = false
      }
    }
  }

  are_times_good
}

// Begins a turn if the row shows that the speaker has changed, and takes any label out of it.
fn Speech.follow_speaker(edit self, edit tokens: [Token], has_words_after: Bool) {
  // A voice tag that's open, or begins anywhere in the row, outranks what the text says.
  if @voice.is_from_tag or tokens.any(token => token is :voice(some(_))) { return }

  spoken = spoken_part(tokens, @is_in_closed_reading)
  match read_speaker_change(spoken, @labels, has_words_after) else return {
    :labeled(label) => {
      @begin_turn(label.name, is_from_tag: false)
      drop_spoken(edit tokens, @is_in_closed_reading, label.size)
    }

    // Someone who was named and hasn't spoken yet speaks this row, though it has a mark.
    :marked => if @has_spoken() { @begin_turn(none, is_from_tag: false) }
  }
}

fn Speech.begin_turn(edit self, take speaker: Text?, is_from_tag: Bool) {
  next = Voice { speaker, first_span: @timed.spans.size, is_from_tag }
  @earlier_voices.push(replace(edit @voice, next))
}

// Whether the current turn has any text yet.
fn Speech.has_spoken(self) -> Bool { @timed.spans.size > @voice.first_span }

fn Speech.add_text(edit self, text: Str) {
  if text.is_empty() { return }
  @timed.add(text, @style, is_spoken: not @is_in_closed_reading, may_join: @has_spoken())
}

pub fn Speech.finish(take self) -> List<Turn> {
  var spans = (take @timed).finish(), voices = take @earlier_voices, turns = List<Turn>()
  voices.push(take @voice)
  while voices.pop() is some(voice) {
    own = without_blank_ends(spans.split_off(voice.first_span))

    // A name is kept even if nothing follows it, since it was taken out of the text.
    if not own.is_empty() or voice.speaker is not none {
      turns.push(Turn { speaker: voice.speaker, spans: own })
    }
  }

  turns.reverse()
  turns
}

// Drops the blank spans at both ends of a turn, except as `find_first_kept` says. The spans that
// are then at its ends lose only ASCII whitespace, so a no-break space in one of those stays.
fn without_blank_ends(take spans: List<Span>) -> List<Span> {
  last = spans.find_last_where(span => not span.text.is_blank()) else return []
  spans.truncate(last + 1)
  if find_first_kept(spans) is some(first) { spans.remove_range(0, first) }

  if edit spans.first() is some(span) { span.text = span.text.trim_start() }
  if edit spans.last() is some(span) { span.text = span.text.trim_end() }
  spans
}

// No-break spaces in front of a change mark stay, even if a tag gives them a blank span of their
// own. So "&nbsp;<i>- Me" keeps its space, and "&nbsp;<i>Me" doesn't. This goes by the turn's text
// alone, and holds too where the mark changed no speaker, as in a voice tag.
fn find_first_kept(spans: [Span]) -> Size? {
  first_seen = try spans.find_where(span => not span.text.is_blank())
  if first_seen == 0 or not has_change_mark(spoken_text(spans)) { return first_seen }

  spans.find_where(span => not span.text.trim().is_empty())
}

spec fn joined_text(tokens: [Token]) -> [u8] {
  last = tokens.last() else return []
  before = joined_text(tokens[..tokens.size - 1])
  if last is :text(text) { before + text.bytes } else { before }
}

// The text of the first few tokens is the start of the text of them all.
proof fn joined_text_grows(tokens: [Token], count: Int) {
  require 0 <= count <= tokens.size

  claim joined_text(tokens[..count]).is_prefix_of(joined_text(tokens))
}

fn plain_text(tokens: [Token]) -> Text {
  claim result == joined_text(tokens)

  var plain = ""
  for token in tokens {
    if token is :text(text) { plain.add(text) }
  }

  plain
}

// Drops the text that's outside `first..end` of the tokens' plain text.
fn keep_text(edit tokens: [Token], first: Size, end: Size) {
  proved require joined_text(tokens).is_boundary(first) and joined_text(tokens).is_boundary(end)

  var to_drop = first, to_keep: Size = max(end - first, 0)
  for at, edit token in tokens {
    invariant identical(tokens[at..], (old tokens)[at..])
    invariant to_drop == max(first - joined_text((old tokens)[..at]).size, 0)
    invariant to_keep == max(end - max(first, joined_text((old tokens)[..at]).size), 0)

    :text(text) = edit token else continue
    proof joined_text_grows(old tokens, at + 1)
    dropped = min(to_drop, text.size)
    kept = min(to_keep, text.size - dropped)
    to_drop -= dropped
    to_keep -= kept
    if kept < text.size { text = text[dropped..dropped + kept] }
  }
}

fn set_effect(edit style: Style, effect: Effect, is_on: Bool) {
  match effect {
    :bold => style.bold = is_on
    :italic => style.italic = is_on
    :underline => style.underline = is_on
    :strikethrough => style.strikethrough = is_on
  }
}

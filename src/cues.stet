// A cue, as callers see it.

part word_rules

import unicode
import ./times { Millis }

pub data Cue {
  line: Int,     // Where its timing line is in the file, counting from 1. Cues may share one.
  label: Text?,  // Its number or name, as written.
  start: Millis,
  end: Millis,
  settings: Map<Text, Text>,  // What follows its end time, such as "align" and "start".
  raw: Text,                  // Its lines as written, without the blank ones.
  turns: List<Turn>,
} where start <= end

// What one speaker says in a cue. The speaker is none if the cue doesn't name one.
pub data Turn { speaker: Text?, spans: List<Span> }

// A stretch of text in one style. The text is decoded, so escape it before you put it in HTML. Its
// times are those of the timestamps on either side of it, or the cue's where there's none.
pub data Span {
  text: Text,
  style: Style,
  start: Millis,
  end: Millis,
  is_spoken: Bool = true,  // False of a ruby reading that's closed, which only repeats its text.

  // It has the times of the span before it only because a shift brought both to zero.
  was_timed_apart: Bool = false,
}

// Whether a timestamp parts a span from the one before it, so that no word is in both.
pub fn are_parted(before: Span, span: Span) -> Bool {
  span.start != before.start or span.end != before.end or span.was_timed_apart
}

// A word, with times as a Span has them.
pub data Word { text: Text, start: Millis, end: Millis }

pub data Style {
  bold: Bool = false,
  italic: Bool = false,
  underline: Bool = false,
  strikethrough: Bool = false,
  ruby_text: Bool = false,  // It gives the reading of the text before it.
  color: Text? = none,      // Letters and digits in lower case, such as "red" or "#ff8800".
}

// The spoken text, without tags, speaker labels or ruby readings. Each turn begins a line.
pub fn Cue.text(self) -> Text {
  @turns.map(turn => turn.text()).filter(text => not text.is_empty()).join("\n")
}

pub fn Turn.text(self) -> Text {
  text = spoken_text(@spans)

  // A reading at either end may have had a space beside it.
  if @spans.all(span => span.is_spoken) { text } else { text.trim() }
}

pub fn spoken_text(spans: [Span]) -> Text {
  claim result == spoken_bytes(spans)

  var text = ""
  for span in spans {
    if span.is_spoken { text.add(span.text) }
  }

  text
}

// Each speaker that the cue names, once, in the order that they first speak.
pub fn Cue.speakers(self) -> List<Text> { Set.of(@turns.filter_map(turn => turn.speaker)).keys() }

// The spoken text, split at whitespace and at timestamps. No time is estimated, so words with no
// timestamp between them have the same times.
pub fn Cue.words(self) -> List<Word> {
  claim result == @turns.flat_map(turn => span_words(turn.spans, turn.spans.size))
  claim every turn in @turns { can_split(turn.spans, turn.spans.size) }
  claim terminates

  @turns.flat_map(turn => turn.words())
}

pub fn Turn.words(self) -> List<Word> {
  claim result == span_words(@spans, @spans.size) and can_split(@spans, @spans.size)

  var words = List<Word>(), first: Size = 0

  // A word may change its style partway through, so spans that aren't parted are read together.
  for at, span in @spans {
    invariant first == stretch_start(@spans, at) and words == span_words(@spans, at)

    if at + 1 < @spans.size and not are_parted(span, @spans[at + 1]) { continue }

    joined = spoken_text(@spans[first..=at])
    texts = unicode.words(joined)
    spec earlier = words
    for done, text in texts {
      invariant words
        == earlier
          + texts[..done].map(each => Word { text: each, start: span.start, end: span.end })

      words.push(Word { text, start: span.start, end: span.end })
    }

    first = at + 1
  }

  words
}

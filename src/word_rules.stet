// Says how a turn's spans become words, for the claim that a shift moves each word.

part of cues

pub spec fn spoken_bytes(spans: [Span]) -> [u8] {
  last = spans.last() else return []
  before = spoken_bytes(spans[..spans.size - 1])
  if last.is_spoken { before + last.text.bytes } else { before }
}

// Where the stretch of spans that aren't parted begins, which has the span at `at`.
pub spec fn stretch_start(spans: [Span], at: Int) -> Int {
  claim 0 <= result <= max(at, 0)

  if at <= 0 { return 0 }
  if at >= spans.size or are_parted(spans[at - 1], spans[at]) { return at }
  stretch_start(spans, at - 1)
}

// The words of the stretches that end among the first `count` spans.
pub spec fn span_words(spans: [Span], count: Int) -> [Word] {
  if count <= 0 or count > spans.size { return [] }

  before = span_words(spans, count - 1)
  last = spans[count - 1]
  if count < spans.size and not are_parted(last, spans[count]) { return before }

  joined = spoken_text(spans[stretch_start(spans, count - 1)..count])
  before + unicode.words(joined).map(text => Word { text, start: last.start, end: last.end })
}

// Whether there's the memory to split those stretches into words.
pub spec fn can_split(spans: [Span], count: Int) -> Bool {
  if count <= 0 or count > spans.size { return true }
  if not can_split(spans, count - 1) { return false }
  if count < spans.size and not are_parted(spans[count - 1], spans[count]) { return true }

  stretch = spans[stretch_start(spans, count - 1)..count]
  spoken_text(stretch) returns _ and unicode.words(spoken_text(stretch)) returns _
}

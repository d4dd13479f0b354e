// Lemmas that say that words move with their spans.

part of shifts

pub proof fn words_move(before: Cue, after: Cue, amount: Int) {
  require is_moved(before, after, amount)

  claim are_words_moved(before.words(), after.words(), amount)

  if (every turn in before.turns { can_split(turn.spans, turn.spans.size) })
      and (every turn in after.turns { can_split(turn.spans, turn.spans.size) }) {
    turns_words_move(before, after, amount, before.turns.size)
  }
}

proof fn turns_words_move(before: Cue, after: Cue, amount: Int, count: Int) {
  require is_moved(before, after, amount) and 0 <= count <= before.turns.size
  require every turn in before.turns { can_split(turn.spans, turn.spans.size) }
  require every turn in after.turns { can_split(turn.spans, turn.spans.size) }

  claim are_words_moved(
    before.turns[..count].flat_map(turn => span_words(turn.spans, turn.spans.size)),
    after.turns[..count].flat_map(turn => span_words(turn.spans, turn.spans.size)),
    amount,
  )

  if count > 0 {
    turns_words_move(before, after, amount, count - 1)
    spans = before.turns[count - 1].spans
    spans_words_move(spans, after.turns[count - 1].spans, amount, spans.size)
  }
}

proof fn spans_words_move(before: [Span], after: [Span], amount: Int, count: Int) {
  require are_moved(before, after, amount) and 0 <= count <= before.size
  require can_split(before, count) and can_split(after, count)

  claim are_words_moved(span_words(before, count), span_words(after, count), amount)

  if count > 0 {
    spans_words_move(before, after, amount, count - 1)
    stretches_stay(before, after, amount, count - 1)
    text_stays(before, after, amount, stretch_start(before, count - 1), count)
  }
}

proof fn stretches_stay(before: [Span], after: [Span], amount: Int, at: Int) {
  require are_moved(before, after, amount)

  claim stretch_start(after, at) == stretch_start(before, at)

  if at > 0 { stretches_stay(before, after, amount, at - 1) }
}

proof fn text_stays(before: [Span], after: [Span], amount: Int, first: Int, end: Int) {
  require are_moved(before, after, amount) and 0 <= first <= end <= before.size

  claim spoken_bytes(after[first..end]) == spoken_bytes(before[first..end])

  if first < end { text_stays(before, after, amount, first, end - 1) }
}

// Compares the transcript with a slow, plain one, which is made from what a file was written from.

import timedtext { PassageWord, Repeats, format_time }
import ./helpers { cue, said, times, track_of }

table Opening | written: Str | speaker: Str {
  goes_on     | ""           | "?"
  ann         | "<v Ann>"    | "Ann"
  bo          | "<v Bo>"     | "Bo"
  nobody      | "</v>"       | "?"
  dash        | "</v>- "     | "?"
}

// T is a timestamp. `spaced` has each word, with the space in front of it.
table Saying | written: Str | spaced: Str {
  short      | "a"          | " a"
  other      | "b"          | " b"
  two        | "a b"        | " a, b"
  padded     | "a \t b "    | " a, b"
  whole      | "ab"         | " ab"
  parted     | "a<T>b"      | " a,b"
  nothing    | "&nbsp;"     | ""
}

table Gap  | millis: Int {
  touching | 0
  near     | 100
  apart    | 101
  breath   | 2999
  pause    | 3000
  inside   | -1
  backward | -6000
}

table Length | millis: Int {
  usual      | 1000
  instant    | 0
  flash      | 99
  brief      | 100
  long       | 5000
}

type Rolled = Int where 0 <= it <= 3

// A cue begins with the last few rows of the one above it.
type Draft {
  is_below_skipped: Bool,
  gap: Gap,
  length: Length,
  rolled: Rolled,
  rows: List<(Opening, Saying)>,
}

type Written { start: Int, end: Int, skipped_above: Int, position: Int, rows: List<Row> }
type Row { speaker: Text, has_dash: Bool, spaced: List<Text> }

fn plain_rows(drawn: [(Opening, Saying)], length: Length) -> List<Row> {
  var rows = List<Row>(), speaker = "?"
  for (opening, saying) in drawn {
    if opening != :goes_on { speaker = opening.speaker }
    var spaced: List<Text> = if opening == :dash { [" -"] } else { [] }

    // A cue with no length has no room for a timestamp.
    heard: Saying = if saying == :parted and length == :instant { :whole } else { saying }
    if heard != :nothing { spaced.append(heard.spaced.split(',').map(word => "{word}")) }

    // A row with no words matters only if it begins a named turn.
    if not spaced.is_empty() or opening is :ann | :bo {
      rows.push(Row { speaker, has_dash: opening == :dash, spaced })
    }
  }

  rows
}

fn are_same(a: Row, b: Row) -> Bool {
  a.spaced.join("") == b.spaced.join("")
    and (a.speaker == b.speaker or a.speaker == "?" or b.speaker == "?")
}

fn plain_repeats(before: Written, after: Written) -> Int {
  if after.start > before.end + 100 { return 0 }

  above = before.rows.filter(row => not row.spaced.is_empty())
  below = after.rows.filter(row => not row.spaced.is_empty())
  overlaps = max(before.start, after.start) < min(before.end, after.end)
  var longest = 0
  for size in 1..=min(above.size, below.size) {
    is_run = every at in 0..size { are_same(above[above.size - size + at], below[at]) }
    if is_run and (size < below.size or after.end - after.start < 100 or overlaps) {
      longest = size
    }
  }

  longest
}

type Plain { speaker: Text, text: Text = "", words: List<PassageWord> = [] }

fn Plain.start(self) -> Int { @words.map(word => word.start).min() else 0 }
fn Plain.end(self) -> Int { @words.map(word => word.end).max() else 0 }

test "the transcript is the one that the rules give" (drafts: List<Draft>, repeats: Repeats) {
  var file = List<Text>(), written = List<Written>(), drawn = List<(Opening, Saying)>()
  for position, draft in drafts {
    if draft.is_below_skipped { file.push("\n00:0?.000 --> 00:03.000\n<v Cy>c\n") }
    start = max((written.last()?.end else 0) + draft.gap.millis, 0)
    end = start + draft.length.millis
    drawn = drawn.last_items(draft.rolled) + draft.rows.first_items(3)
    lines = List.filled_by(drawn.size, at => {
      drawn[at].0.written + drawn[at].1.written.replace("T", format_time(start + at + 1))
    })

    skipped_above = file.size - position
    file.push(cue(start, end, lines.join("\n")))
    rows = plain_rows(drawn, draft.length)
    written.push(Written { start, end, skipped_above, position, rows })
  }

  track = track_of(file)
  written.sort_by(each => (each.start, each.position))

  // Passages begin empty, and those that stay so are dropped.
  var plain: List<Plain> = [Plain { speaker: "?" }]
  var last_word_below = 0, named_below: Int? = none
  for at, current in written {
    var to_skip = if at > 0 and repeats == :dropped {
      plain_repeats(written[at - 1], current)
    } else {
      0
    }

    var words = Deque<timedtext.Word>()
    for word in track.cues[at].words() { words.push_back(word) }
    for row in current.rows {
      if to_skip > 0 {
        for _ in row.spaced { _ = words.pop_front() }
        if not row.spaced.is_empty() { to_skip -= 1 }
        continue
      }

      if row.speaker != "?" { named_below = current.skipped_above }
      if row.has_dash or (row.speaker != "?" and row.speaker != plain[plain.size - 1].speaker) {
        plain.push(Plain { speaker: row.speaker })
      }

      for spaced in row.spaced {
        word = try words.pop_front()
        last = copy plain[plain.size - 1]
        if current.skipped_above != last_word_below {
          is_known = named_below == current.skipped_above
          plain.push(Plain { speaker: if is_known { last.speaker } else { "?" } })
        } else if word.start >= last.end() + 3000 {
          plain.push(Plain { speaker: last.speaker })
        }

        last_word_below = current.skipped_above
        named_below = none
        edit open = plain[plain.size - 1]
        open.text.add(spaced)
        line = track.cues[at].line
        open.words.push(PassageWord { text: word.text, start: word.start, end: word.end, line })
      }
    }

    expect words.is_empty()
  }

  plain.retain(passage => not passage.words.is_empty())
  transcript = track.transcript(repeats)
  expect (file, said(transcript)) == (file, plain.map(each => "{each.speaker}|{each.text.trim()}"))
  expect times(transcript) == plain.map(passage => (passage.start(), passage.end()))
  expect transcript.passages.map(passage => passage.words) == plain.map(passage => passage.words)
}

table Line | written: Str {
  a        | "</v>a"
  b        | "</v>b"
  anns     | "<v Ann>a"
  bos      | "<v Bo>a"
}

fn Line.is_same_as(self, other: Line) -> Bool {
  self == other or (self, other) is (:a, :anns | :bos) | (:anns | :bos, :a)
}

test "the longest run is found among many lines that are nearly the same" (
  above: List<Line>,
  below: List<Line>,
) {
  var longest = 0
  for size in 1..=min(above.size, below.size) {
    is_run = every at in 0..size { above[above.size - size + at].is_same_as(below[at]) }
    if is_run { longest = size }
  }

  texts = [above, below].map(lines => lines.map(line => "{line.written}").join("\n"))
  transcript = track_of(texts.map(text => cue(0, 1000, text))).transcript()
  expect transcript.passages.sum(passage => passage.words.size) == above.size + below.size - longest
}

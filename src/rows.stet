// Divides a cue's text into rows of tokens. A row ends at a <br> or at the end of a line, and a
// speaker may change at the start of any.

import unicode
import ./speakers { SpeakerLabels, read_speaker_label }
import ./tags { Token, tokenize }

// A line of a cue as it was written, and its index in the file.
pub data RawLine { index: Size, text: Str }

pub data Row {
  line_index: Size,
  tokens: List<Token>,
  begins_in_reading: Bool = false,  // A closed ruby reading goes on from the row above.
  has_text_before: Bool = false,    // An earlier row of the line has text.
  has_text_after: Bool = false,     // A later row of the line has text.
  has_words_after: Bool = false,    // A later row of the cue has words.
}

pub fn read_rows(lines: [RawLine], speaker_labels: SpeakerLabels) -> List<Row> {
  var rows = split_rows(lines)
  if rows.any(row => row.tokens.any(token => token is :reading_start(_))) {
    mark_closed_readings(edit rows)
    join_broken_speaker_labels(edit rows, speaker_labels)
  }

  mark_surroundings(edit rows)
  rows
}

fn split_rows(lines: [RawLine]) -> List<Row> {
  var rows = List<Row>()
  rows.reserve(lines.size)
  for line in lines {
    var tokens = tokenize(line.text)

    // Rows are cut from the back, so that no token is moved twice.
    first = rows.size
    for at in reverse 0..tokens.size {
      if tokens[at] is :line_break {
        rows.push(Row { line_index: line.index, tokens: tokens.split_off(at + 1) })
        tokens.truncate(at)
      }
    }

    rows.push(Row { line_index: line.index, tokens })
    rows[first..].reverse()
  }

  rows
}

// Marks what's in the readings that have an end tag, in any of the cue's rows. A new <ruby> ends a
// reading too, but then its end tag was lost, and it may hold speech.
fn mark_closed_readings(edit rows: [Row]) {
  var is_end_next = false
  for edit row in reverse rows {
    for edit token in reverse row.tokens {
      match token {
        :reading_end => is_end_next = true
        :ruby_start => is_end_next = false
        :reading_start(_) => token = :reading_start(is_closed: is_end_next)
        else => {}
      }
    }
  }

  var is_in_reading = false
  for edit row in rows {
    row.begins_in_reading = is_in_reading
    for edit token in row.tokens {
      match edit token {
        :reading_start(is_closed) => is_in_reading = is_closed
        :reading_end => is_in_reading = false
        :text(_, is_spoken) => is_spoken = not is_in_reading
        else => {}
      }
    }
  }
}

// A reading may go over the end of a row. Where it's in a speaker's label, this makes one row of
// that label, on the line of its colon.
fn join_broken_speaker_labels(edit rows: List<Row>, speaker_labels: SpeakerLabels) {
  var kept: Size = 0        // The rows in front of this are the result so far.
  var label_left: Size = 0  // How much of a label's spoken text is in the rows to come.
  for at in 0..rows.size {
    goes_on_above = label_left > 0
    if not rows[at].begins_in_reading {
      label_left = broken_speaker_label_size(rows[at..], speaker_labels)
    }

    if label_left > 0 {
      label_left = max(label_left - rows[at].spoken_text().size, 0)
    }

    if goes_on_above {
      tokens = replace(edit rows[at].tokens, [])
      rows[kept - 1].tokens.push(:text("\n", is_spoken: false))
      rows[kept - 1].tokens.append(tokens)
      rows[kept - 1].line_index = rows[at].line_index
    } else {
      rows.swap(kept, at)
      kept += 1
    }
  }

  rows.truncate(kept)
}

// The size of any speaker's label in the first row and those that readings link to it, if they're
// read as one. It's 0 if no row is linked.
fn broken_speaker_label_size(rows: [Row], speaker_labels: SpeakerLabels) -> Size {
  require not rows.is_empty()

  last = rows[1..].find_where(row => not row.begins_in_reading) else (rows.size - 1)
  if last == 0 { return 0 }

  var spoken = ""
  for row in rows[..=last] { spoken.add(row.spoken_text()) }
  read_speaker_label(spoken, speaker_labels)?.size else 0
}

// Tells each row what the others around it have.
fn mark_surroundings(edit rows: [Row]) {
  for at in 1..rows.size {
    above = rows[at - 1]
    rows[at].has_text_before =
      above.line_index == rows[at].line_index and (above.has_text_before or above.has_text())
  }

  for at in reverse 0..rows.size - 1 {
    below = rows[at + 1]
    has_text =
      below.line_index == rows[at].line_index and (below.has_text_after or below.has_text())
    has_words = below.has_words_after or below.has_words()
    rows[at].has_text_after = has_text
    rows[at].has_words_after = has_words
  }
}

// Whether the line has text on both sides of a <br> in front of the row.
pub fn Row.is_inside_text(self) -> Bool { @has_text_before and (@has_text_after or @has_text()) }

// Text is what trimming a row leaves, and that takes only ASCII whitespace. So a no-break space is
// text, and keeps the <br> in front of it.
pub fn Row.has_text(self) -> Bool {
  @tokens.any(token => token is :text(text, _) and not text.trim().is_empty())
}

// Any whitespace parts words. So a no-break space is no word, and doesn't make a speaker of the
// "Example:" above it. A reading counts here, though it isn't spoken.
fn Row.has_words(self) -> Bool {
  @tokens.any(token => token is :text(text, _) and not unicode.trim(text).is_empty())
}

// The row without its tags and closed readings, which is where labels and marks are looked for.
pub fn Row.spoken_text(self) -> Text {
  claim result == joined_text(@tokens)

  var spoken = ""
  for token in @tokens {
    if token is :text(text, is_spoken) and is_spoken { spoken.add(text) }
  }

  spoken
}

spec fn joined_text(tokens: [Token]) -> [u8] {
  last = tokens.last() else return []
  before = joined_text(tokens[..tokens.size - 1])
  if last is :text(text, is_spoken) and is_spoken { before + text.bytes } else { before }
}

// Drops the first `size` bytes of the spoken text, and the readings among them.
pub fn Row.drop_spoken(edit self, size: Size) {
  var left = size
  for edit token in @tokens {
    if left == 0 { return }

    :text(text, is_spoken) = edit token else continue
    if is_spoken {
      dropped = min(left, text.size)
      text = text.last_bytes(text.size - dropped)
      left -= dropped
    } else {
      text.clear()
    }
  }
}

// These drop the ASCII whitespace at one end of the row, whatever tags stand in it.
pub fn Row.trim_start(edit self) {
  for edit token in @tokens {
    :text(text, _) = edit token else continue
    trim_start_of(edit text)
    if not text.is_empty() { return }
  }
}

pub fn Row.trim_end(edit self) {
  for edit token in reverse @tokens {
    :text(text, _) = edit token else continue
    trim_end_of(edit text)
    if not text.is_empty() { return }
  }
}

// Most text has no ASCII whitespace to lose, and these spare it a copy.
pub fn trim_start_of(edit text: Text) {
  if text.trim_start().size < text.size { text = text.trim_start() }
}

pub fn trim_end_of(edit text: Text) { text.truncate(text.trim_end().size) }

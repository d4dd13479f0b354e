// Looks past closed ruby readings, which aren't spoken, so that none spoils or hides a label.

import ./speakers { SpeakerLabels, read_speaker_label }
import ./tags { Token }

fn is_in_reading_after(token: Token, was_in_reading: Bool) -> Bool {
  match token {
    :reading_start(is_closed) => is_closed
    :reading_end | :ruby_start => false
    else => was_in_reading
  }
}

// A row's text without its closed readings. It may begin inside one.
pub fn spoken_part(row: [Token], begins_in_reading: Bool) -> Text {
  var spoken = "", is_in_reading = begins_in_reading
  for token in row {
    is_in_reading = is_in_reading_after(token, is_in_reading)
    if token is :text(text) and not is_in_reading { spoken.add(text) }
  }

  spoken
}

// Drops the first `size` bytes of a row's spoken part, and the readings among them.
pub fn drop_spoken(edit row: [Token], begins_in_reading: Bool, size: Size) {
  var left = size, is_in_reading = begins_in_reading
  for edit token in row {
    if left == 0 { return }

    is_in_reading = is_in_reading_after(token, is_in_reading)
    :text(text) = edit token else continue
    if is_in_reading {
      text.clear()
    } else {
      dropped = min(left, text.size)
      text = text.last_bytes(text.size - dropped)
      left -= dropped
    }
  }
}

// A reading may go over a <br> or a line's end. Where it's in a label, this makes one row of that
// label, on the line of its colon.
pub fn join_broken_labels(edit lines: [List<Token>], labels: SpeakerLabels) {
  if not has_broken_reading(lines) { return }

  var are_in_label = find_breaks_in_labels(lines, labels), row = List<Token>()
  for edit tokens in lines {
    for token in replace(edit tokens, []) + [:line_break] {
      if token != :line_break {
        row.push(token)
      } else if are_in_label.pop_front() == true {
        row.push(:text("\n"))
      } else {
        tokens.append(replace(edit row, []) + [:line_break])
      }
    }

    _ = tokens.pop()  // The line's own end stands for its last break.
  }
}

fn has_broken_reading(lines: [List<Token>]) -> Bool {
  var is_in_reading = false
  for tokens in lines {
    for token in tokens {
      is_in_reading = is_in_reading_after(token, is_in_reading)
      if is_in_reading and token is :line_break { return true }
    }

    if is_in_reading { return true }
  }

  false
}

// For each <br> and each line's end, in order, whether it's in a reading that's in a label.
fn find_breaks_in_labels(lines: [List<Token>], labels: SpeakerLabels) -> Deque<Bool> {
  var found = Deque<Bool>(), spoken = "", breaks = List<Size>(), is_in_reading = false
  for tokens in lines {
    for token in tokens + [:line_break] {
      is_in_reading = is_in_reading_after(token, is_in_reading)
      if token == :line_break { breaks.push(spoken.size) }
      if is_in_reading { continue }

      if token is :text(text) { spoken.add(text) }
      if token == :line_break {
        label_size = read_speaker_label(spoken, labels)?.size else 0
        for at in replace(edit breaks, []) { found.push_back(at < label_size) }
        spoken.clear()
      }
    }
  }

  found
}

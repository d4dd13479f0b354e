// Lemmas for the claims on the reader.

part of reader

pub proof fn raw_text_keeps_numbers(source: Source, cue: Cue) {
  require source.is_raw_text_of(cue)

  claim keeps_its_numbers(source.lines, cue)

  raw_lines_are_in_raw_text(source, cue)
}

proof fn raw_lines_are_in_raw_text(source: Source, cue: Cue) {
  require source.is_raw_text_of(cue)

  claim every at in cue.line..source.next_timing(cue.line) {
    if source.is_raw_line(at) { cue.raw.bytes.contains(source.lines[at]) }
  }

  if read_timing(source.lines[cue.line - 1]) is some(timing) {
    spec trailing_speech = read_settings(timing.rest).trailing_speech
    spec end = source.next_timing(cue.line)
    prove every at in cue.line..end {
      if source.is_raw_line(at) { cue.raw.bytes.contains(source.lines[at]) }
    } by {
      join_contains_part(source.raw_lines_between(trailing_speech, cue.line, end), source.lines[at])
    }
  }
}

proof fn join_contains_part(parts: [[u8]], part: [u8]) {
  require parts.has(part)
  decreases parts.size

  claim parts.join("\n").contains(part)

  spec whole = parts.join("\n")
  if parts[parts.size - 1] == part {
    prove appears_at(whole, part, whole.size - part.size)
  } else {
    join_contains_part(parts[..parts.size - 1], part)
  }
}

// Guesses whether a line that can't be read as a timing line was meant as one.

import unicode
import ./lines { spaces }
import ./spellings { Respelled, has_arrow }
import ./times { decimal_marks, digits }
import ./timings { cut_at_arrow, read_timing }

// A damaged timing line still has to end the cue above it, which would otherwise take its text.
// But captions have arrows and times too, so neither is enough by itself.
pub fn is_damaged_timing(text: Str) -> Bool {
  if cut_at_arrow(text) is some((before, _)) {
    return starts_like_time(before) or has_time_after_arrow(text) or is_negative_timing(text)
  }

  if not starts_like_time(text) { return false }

  // The arrow is gone, or is in pieces. Either the end time is still there, or the line was cut
  // short.
  (first, rest) = text.cut_in(spaces)
  words = (rest else "").words_n(5)
  if words.first_items(3).find_where(word => starts_like_time(word)) is some(end_time) {
    // A sentence, such as "10:15:00 to 10:45:00 is lunch", has words on both sides of that time.
    return not (words[..end_time].any(is_ordinary_word)
      and is_ordinary_word(words.get(end_time + 1) else ""))
  }

  if first.bytes.find_in(decimal_marks) is none { return false }
  if first.count(":") >= 2 {
    return not (rest else "").chars.any(char => unicode.is_letter(char))
  }

  // Without its hours it may be a lap time, so it needs the start of its arrow too.
  rest is some(others) and others.trim_start().trim_start_chars("-").is_empty()
}

// Whether a timing line could be read, but for a minus sign directly against its start time. A file
// that was shifted too far back has those.
pub fn is_negative_timing(line: Str) -> Bool {
  text = unicode.trim(line)
  unsigned = text.strip_prefix("-") else text.strip_prefix("−") else return false
  unsigned.get(0) is '0'..='9' and read_timing(unsigned) is not none
}

// False of a piece of an arrow, and of a setting.
fn is_ordinary_word(word: Str) -> Bool {
  word.first_chars(1).chars.any(char => unicode.is_letter(char)) and not word.has(':')
}

// This finds a timing line that ran into another line, whatever arrows that line has of its own.
pub fn has_time_after_arrow(text: Str) -> Bool {
  has_arrow(text)
    and Respelled(text).text
      .split_text("->")[1..]
      .any(after => starts_like_time(unicode.trim(after)))
}

// True of 0:00:0…, 00:00.0… and 00:00,0…, but not of 10:30 or of a lap time such as 1:23.456.
fn starts_like_time(text: [u8]) -> Bool {
  leading = text.skip(0, digits)
  [':', tens, units, mark, next, ..] = text[leading..] else return false
  if not (tens.is_digit() and units.is_digit() and next.is_digit()) { return false }

  (mark == ':' and leading >= 1) or (decimal_marks.has(mark) and leading >= 2)
}

// Reads and writes times such as 01:02:03,456. No step uses a float, so nothing is rounded.

// A time from the start of the recording, in whole milliseconds.
pub type Millis = Int where it >= 0

pub const digits = ascii_set("0123456789")
pub const decimal_marks = ascii_set(",.")

// Reads hours:minutes:seconds with an optional fraction, or minutes:seconds with a fraction.
// A bare 10:30 is refused, since it could mean hours or minutes, and people say it in captions.
pub fn read_time(text: Str) -> Millis? {
  claim if is_usual_form(text) { result is some(time) and time == usual_value(text) }

  (clock, fraction) = text.cut_in(decimal_marks)
  (first, rest) = clock.cut(':')
  (second, third) = (try rest).cut(':')
  leading = try first.bytes.parse_digits(10)
  millis = if fraction is some(written) { try read_fraction(written) } else { 0 }

  if third is some(seconds) {
    return to_millis(leading, try read_sixtieths(second), try read_sixtieths(seconds), millis)
  }

  if fraction is none { return none }
  to_millis(0, leading, try read_sixtieths(second), millis)
}

// Whether text is a time such as 01:02:03,456 or 02:03,456, with either decimal mark.
pub spec fn is_usual_form(text: [u8]) -> Bool {
  (text.size == 9 or (text.size == 12 and text[2] == ':' and text[3] <= '5'))
    and text[text.size - 7] == ':'
    and text[text.size - 6] <= '5'
    and text[text.size - 4] is ',' | '.'
    and every at in 0..text.size {
      at == 2 or at == text.size - 7 or at == text.size - 4 or '0' <= text[at] <= '9'
    }
}

pub spec fn usual_value(text: [u8]) -> Int {
  end = text.size
  hours = if end == 12 { digit(text, 0) * 10 + digit(text, 1) } else { 0 }
  minutes = hours * 60 + digit(text, end - 9) * 10 + digit(text, end - 8)
  seconds = minutes * 60 + digit(text, end - 6) * 10 + digit(text, end - 5)
  seconds * 1000 + digit(text, end - 3) * 100 + digit(text, end - 2) * 10 + digit(text, end - 1)
}

spec fn digit(text: [u8], at: Int) -> Int { Int(text.get(at) else '0') - '0' }

// Reads a field that follows a colon. A value of 60 or more is most likely a damaged digit, and
// would put the cue at the wrong time.
fn read_sixtieths(field: [u8]) -> Int? {
  value = try field.parse_digits(10)
  if field.size <= 2 and value < 60 { value } else { none }
}

// Reads the digits after the decimal mark as milliseconds, so "5" is 500.
fn read_fraction(fraction: [u8]) -> Int? {
  if fraction.is_empty() or not fraction.all(byte => byte.is_digit()) { return none }

  var millis = 0
  for place in 0..3 {
    millis = millis * 10 + if place < fraction.size { Int(fraction[place] - '0') } else { 0 }
  }

  millis
}

// Returns none if the time is too large for an Int.
fn to_millis(hours: Int, minutes: Int, seconds: Int, millis: Int) -> Millis? {
  spec exact = ((hours * 60 + minutes) * 60 + seconds) * 1000 + millis

  claim (result is not none) == (0 <= exact <= Int.max_value())
  claim if result is some(time) { time == exact }

  total = i128(hours) * 3_600_000 + i128(minutes) * 60_000 + i128(seconds) * 1000 + i128(millis)
  Millis.of(try Int.of(total))
}

// Writes a time as 01:02:03.456.
pub fn format_time(time: Millis) -> Text {
  hours = (time / 3_600_000).zero_pad(2)
  minutes = (time / 60_000 % 60).zero_pad(2)
  seconds = (time / 1000 % 60).zero_pad(2)
  "{hours}:{minutes}:{seconds}.{(time % 1000).zero_pad(3)}"
}

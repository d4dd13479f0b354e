// Turns a file's bytes into text, so that one bad byte doesn't cost the whole file.

import ./headed { opens_aside }
import ./lines { split_lines }
import ./timings { read_timing }
import ./warnings { ReadingLog }

const replacement_character = "\u{fffd}"
const line_breaks = ascii_set("\r\n")

// Reads UTF-16 if a byte order mark says so, and otherwise UTF-8. What's invalid becomes U+FFFD.
// Older encodings aren't guessed, since a wrong guess would change letters with no warning.
pub fn decode(bytes: [u8]) -> Text {
  match bytes {
    [0xff, 0xfe, ..] => decode_utf16(bytes, pair => pair.le16(0))
    [0xfe, 0xff, ..] => decode_utf16(bytes, pair => pair.be16(0))
    else => bytes.utf8_lossy()
  }
}

fn decode_utf16(bytes: [u8], read_unit: fn([u8]) -> u16?) -> Text {
  odd = find_odd_byte(bytes, read_unit) else return decode_units(bytes, read_unit)
  before = decode_units(bytes[..odd], read_unit)
  after = decode_units(bytes[odd + 1..], read_unit)

  // On a line of its own, U+FFFD would part a label from its timing line, and both would become
  // speech of the cue above.
  kept = if is_below_cue_label(before) { before.trim_end_chars(line_breaks) } else { before[..] }
  "{kept}{replacement_character}{after}"
}

fn decode_units(bytes: [u8], read_unit: fn([u8]) -> u16?) -> Text {
  // A file that was cut short may end in half a unit.
  Text.from_utf16(bytes.chunks(2).map(pair => read_unit(pair) else 0xfffd))
}

// Where a file has a byte that belongs to no unit, so that all the later units are out of step.
// It's the place that gives the most line breaks, and of those the most ASCII. If no place gains a
// line break, the file is taken to be cut short.
fn find_odd_byte(bytes: [u8], read_unit: fn([u8]) -> u16?) -> Size? {
  // Sound text can spell anything when it's read out of step, so only the size can show damage.
  claim if result is some(odd) { bytes.size % 2 == 1 and odd < bytes.size }

  if bytes.size % 2 == 0 { return none }

  // What's gained by reading the units from here on one byte later. Unit 0 is the byte order mark.
  var breaks = 0, ascii = 0, best = (0, 0), found: Size? = none
  for unit in reverse 1..bytes.size / 2 {
    in_step = read_unit(bytes[unit * 2..])
    out_of_step = read_unit(bytes[unit * 2 + 1..])
    breaks += Int(is_line_break(out_of_step)) - Int(is_line_break(in_step))
    ascii += Int(is_ascii(out_of_step)) - Int(is_ascii(in_step))
    if breaks > 0 and (breaks, ascii) >= best {
      best = (breaks, ascii)
      found = unit * 2
    }
  }

  found
}

fn is_line_break(unit: u16?) -> Bool { unit is 0x0a | 0x0d }
fn is_ascii(unit: u16?) -> Bool { unit is 0..=0x7f }

// Whether what follows the text would begin the line below a cue's label.
fn is_below_cue_label(text: Str) -> Bool {
  split_lines(text + replacement_character) is [.., above, label, last]
    and above.is_blank()
    and not (label.is_blank() or opens_aside(label))
    and read_timing(label) is none
    and last == replacement_character
}

// This also finds what an earlier program failed to decode.
pub fn check_characters(lines: [Str], edit log: ReadingLog) {
  for at, line in lines {
    if line.contains(replacement_character) { log.warn(at, :unreadable_character) }
  }
}

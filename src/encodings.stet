// Turns a file's bytes into text, so that one bad byte doesn't cost the whole file.

import ./warnings { ReadingLog }

const replacement_character = "\u{fffd}"

// Reads UTF-16 if a byte order mark says so, and otherwise UTF-8. What's invalid becomes U+FFFD.
// Older encodings aren't guessed, since a wrong guess would change letters with no warning.
pub fn decode(bytes: [u8]) -> Text {
  match bytes {
    [0xff, 0xfe, ..] => decode_utf16(bytes, pair => pair.le16(0))
    [0xfe, 0xff, ..] => decode_utf16(bytes, pair => pair.be16(0))
    else => bytes.utf8_lossy()
  }
}

fn decode_utf16(bytes: [u8], read_unit: fn([u8]) -> u16?) -> Text {
  // A file that was cut short may end in half a unit.
  Text.from_utf16(bytes.chunks(2).map(pair => read_unit(pair) else 0xfffd))
}

// This also finds what an earlier program failed to decode.
pub fn check_characters(lines: [Str], edit log: ReadingLog) {
  for at, line in lines {
    if line.contains(replacement_character) { log.warn(at, :unreadable_character) }
  }
}

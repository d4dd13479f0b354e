import timedtext { parse_bytes }
import ./helpers { passages, problems }

const file = "\u{feff}1\r\n00:00:01,000 --> 00:00:02,000\r\nCafé 🎵"

fn utf16(is_big_endian: Bool) -> List<u8> {
  var bytes = List<u8>()
  for unit in file.to_utf16() {
    if is_big_endian { bytes.put_be16(unit) } else { bytes.put_le16(unit) }
  }

  bytes
}

test "UTF-8 and both kinds of UTF-16 are read" {
  track = parse_bytes(each(copy file.bytes, utf16(true), utf16(false)))
  expect passages(track) == [(1000, 2000, "Café 🎵")]
  expect track.cues[0].label == "1" and track.warnings.is_empty()
}

test "a bad byte costs only its own character" {
  before = "00:01.000 --> 00:02.000\nCaf"
  after = " au lait\n\n00:02.000 --> 00:03.000\nThé"
  track = parse_bytes(concat([before, [0xe9], after]))
  expect passages(track) == [(1000, 2000, "Caf\u{fffd} au lait"), (2000, 3000, "Thé")]
  expect problems(track) == [(2, :unreadable_character)]
}

test "UTF-16 that's cut short is reported" {
  track = parse_bytes(utf16(false) + [0x41])
  expect passages(track) == [(1000, 2000, "Café 🎵\u{fffd}")]
  expect problems(track) == [(3, :unreadable_character)]
}

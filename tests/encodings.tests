import timedtext { parse_bytes }
import ./helpers { problems, raw_cues, utf16 }

const file = "\u{feff}1\r\n00:00:01,000 --> 00:00:02,000\r\nCafé 🎵"

test "UTF-8 and both kinds of UTF-16 are read" {
  track = parse_bytes(each(copy file.bytes, utf16(file, true), utf16(file, false)))
  expect raw_cues(track) == [(1000, 2000, "Café 🎵")]
  expect track.cues[0].label == "1" and track.warnings.is_empty()
}

test "a bad byte costs only its own character" {
  before = "00:01.000 --> 00:02.000\nCaf"
  after = " au lait\n\n00:02.000 --> 00:03.000\nThé"
  track = parse_bytes(concat([before, [0xe9], after]))
  expect raw_cues(track) == [(1000, 2000, "Caf\u{fffd} au lait"), (2000, 3000, "Thé")]
  expect problems(track) == [(2, :unreadable_character)]
}

test "UTF-16 that's cut short is reported" {
  track = parse_bytes(utf16(file, false) + [0x41])
  expect raw_cues(track) == [(1000, 2000, "Café 🎵\u{fffd}")]
  expect problems(track) == [(3, :unreadable_character)]
}

fn four_cues(first: Str, line_end: Str) -> Text {
  var written = "\u{feff}"
  for at, text in [first, "Two", "Three", "Four"] {
    written.add("{at + 1}\n00:00:0{at + 1},000 --> 00:00:0{at + 2},000\n{text}\n\n")
  }

  written.replace("\n", line_end)
}

test "the cues after a lost or extra byte in UTF-16 are read" {
  written = four_cues("One", each("\n", "\r\n"))
  var bytes = utf16(written, is_big_endian: each(true, false))
  letter = written.cut('n').0.to_utf16().size * 2
  if each(true, false) { _ = bytes.remove(letter + each(0, 1)) } else { bytes.insert(letter, 0x41) }

  track = parse_bytes(bytes)
  expect raw_cues(track)[1..] == [(2000, 3000, "Two"), (3000, 4000, "Three"), (4000, 5000, "Four")]
  expect problems(track) == [(3, :unreadable_character)]
}

test "sound UTF-16 is read as written, though half of each of two letters may spell a line break" {
  first = each("One", "ਅ一ਅ 上a上")
  track = parse_bytes(utf16(four_cues(first, each("\n", "\r\n")), each(true, false)))
  expect track.cues.map(cue => cue.text()) == [first, "Two", "Three", "Four"]
  expect track.warnings.is_empty()
}

test "UTF-16 that lost a byte can be shifted and searched" {
  written = "\u{feff}1\n00:00:01,000 --> 00:00:02,000\nOne\n\n"
    + "2\n00:00:02,000 --> 00:00:03,000\nTwo\n\n"
    + "3\n00:00:03,000 --> 00:00:04,000\nANN: Wärme&shy;lehre\n"
  var bytes = utf16(written, is_big_endian: each(true, false))
  _ = bytes.remove(written.cut('w').0.to_utf16().size * 2 + each(0, 1))

  track = parse_bytes(bytes).shifted(-2000)
  expect raw_cues(track).map(((start, end, _)) => (start, end)) == [(0, 1000), (1000, 2000)]
  expect problems(track) == [(2, :left_out_by_shift("One")), (7, :unreadable_character)]

  transcript = track.transcript()
  hits = transcript.search("wärmelehre")
  expect hits.size == 1 and hits[0].speaker == "ANN"
  expect hits[0].start == 1000 and hits[0].end == 2000
}

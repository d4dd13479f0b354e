// Loses or adds a byte at each place in generated UTF-16 files, and looks at the other cues.

import timedtext { Track, format_time, parse, parse_bytes }
import ./helpers { raw_cues, utf16, warned_texts }

// Read one byte out of step, some of these spell ASCII, an arrow or a line break.
table Saying | written: Str {
  latin      | "One, <i>two</i>"
  two_lines  | "Café\n🎵"
  nothing    | ""
  russian    | "Да и нет"
  japanese   | "一つ最後 ────────────────────────"
  malayalam  | "മലയാളം ഭാഷ"
  arrow      | "ⴀⴀ㸀一ⴀⴀ㸀"
  line_break | "ਅ一ਅ 上a上"
}

table Layout | header: Str          | label: Str {
  numbered   | ""                   | "#\n"
  headed     | "WEBVTT\n"           | ""
  commented  | "WEBVTT\n\nNOTE a\n" | ""
  named      | "WEBVTT\n"           | "part #\n"
}

table LineEnd | written: Str {
  lf          | "\n"
  cr_lf       | "\r\n"
  cr          | "\r"
}

type Draft { layout: Layout, line_end: LineEnd, is_big_endian: Bool, sayings: [Saying; 3] }

// The bytes of the top of the file, and then of each cue with the blank line below it. The first
// cue also has the one that parts it from a header or a comment.
fn Draft.parts(self) -> List<List<u8>> {
  var texts: List<Text> = ["\u{feff}{@layout.header}"]
  for at, saying in @sayings {
    gap = if at == 0 and @layout != :numbered { "\n" } else { "" }
    label = @layout.label.replace("#", "{at + 1}")
    timing = "{format_time(at * 1000)} --> {format_time(at * 1000 + 1000)}"
    texts.push("{gap}{label}{timing}\n{saying.written}".trim_end() + "\n\n")
  }

  texts.map(text => utf16(text.replace("\n", @line_end.written), @is_big_endian))
}

// The cues of the sound file, but for the one in part `own`, which a damaged track doesn't have as
// they were. With `may_grow`, the cue above that part may have more text at its end.
fn costs(sound: Track, damaged: Track, own: Int, may_grow: Bool) -> List<Int> {
  List.filled_by(sound.cues.size, at => at + 1).filter(number => {
    (start, end, raw) = raw_cues(sound)[number - 1]
    number != own and not damaged.cues.any(cue => {
      is_grown = may_grow and number == own - 1 and cue.raw.starts_with(raw)
      cue.start == start and cue.end == end and (cue.raw == raw or is_grown)
    })
  })
}

// `extra` is the byte to add, or none to lose one.
fn expect_other_cues(draft: Draft, extra: u8?) {
  parts = draft.parts()
  bytes = parts.flat_map(part => part)
  sound = parse_bytes(bytes)
  expect sound.cues.size == 3 and sound.warnings.is_empty()

  owners = List.filled_by(parts.size, own => List.filled(parts[own].size, own)).flat_map(run => run)
  for at in 2..bytes.size {
    var slipped = copy bytes
    if extra is some(byte) { slipped.insert(at, byte) } else { _ = slipped.remove(at) }

    // A byte in the middle of a character changes it too, and may make or unmake a line break.
    damaged = parse_bytes(slipped)
    may_grow = extra is not none and at % 2 == 1
    expect (at, costs(sound, damaged, owners[at], may_grow)) == (at, [])
    expect damaged.cues.size == 3 or (damaged.cues.size == 2 and warned_texts(damaged).size > 0)
    expect damaged.warnings.any(warning => warning.problem == :unreadable_character)
  }
}

test "a lost byte costs only the cue that it's in, with a warning" (draft: Draft) {
  set_time_limit(120s)
  expect_other_cues(draft, none)
}

test "so does an extra byte" (draft: Draft, extra: u8) {
  set_time_limit(120s)
  expect_other_cues(draft, extra)
}

test "a sound file is read as its text is, whatever its bytes spell out of step" (
  units: List<(Saying, Text)>,
  is_big_endian: Bool,
) {
  // Out of step, this is a blank line and a whole timing line.
  lookalike = Text.from_utf16("\n\n00:05.000 --> 00:06.000\n".bytes.map(byte => u16(byte) << 8))
  body = units.map(((saying, text)) => saying.written + text).join(lookalike)
  text = "\u{feff}00:01.000 --> 00:02.000\n一{body}一"

  track = parse_bytes(utf16(text, is_big_endian))
  expect track.cues == parse(text).cues and track.warnings == parse(text).warnings
}

test "a file that's cut short in a character keeps all that's before it" (draft: Draft, pick: u16) {
  // That saying can pass for a line that's out of step, which is one of README.md's limits.
  var plain = copy draft
  for edit saying in plain.sayings {
    if saying == :line_break { saying = :latin }
  }

  bytes = plain.parts().flat_map(part => part)
  size = 2 + Int(pick) % (bytes.size / 2 - 1) * 2
  marked = bytes[..size] + utf16("\u{fffd}", draft.is_big_endian)
  expect parse_bytes(bytes[..size + 1]).cues == parse_bytes(marked).cues
}

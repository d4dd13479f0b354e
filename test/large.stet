// Reads and shifts a very long file, and files that are built to make a reader slow.

import timedtext { format_time, parse, parse_bytes }
import ./harness { cue, timed }

const count = 200_000
const timing = "00:01.000 --> 00:09.000\n"

fn main() {
  timed("a long file, with a lookup at each cue", () => is_long_file_read())
  timed(
    "cues that all overlap",
    () => parse("{timing}a\n\n".repeat(count)).warnings.size == count - 1,
  )
  timed("nested cues", () => are_nested_cues_read())
  timed("cues that are all damaged", () => {
    parse("00:0?.000 --> 00:09.000\na\n\n".repeat(count)).warnings.size == count
  })

  timed("a timing line full of odd settings", () => {
    settings = List.filled_by(count, at => " a{at}:b").join("")
    parse(timing.trim_end() + settings).warnings.size == 1
  })

  timed("cues that all ran into one line", () => {
    parse("a 00: 01.000 → 00: 09.000 ".repeat(count)).cues.size == count
  })

  timed("cues that each ran into the line above", () => {
    parse("WEBVTT\n\n" + "a{timing}".repeat(count)).cues.size == count
  })

  for piece in ["->", "→ ", "00:09.000->00:01.000", "1: "] {
    timed("a damaged timing line full of {piece.trim()}", () => {
      parse("00:00:01,000" + piece.repeat(count * 5)).cues.is_empty()
    })
  }

  for piece in [
    "<",
    "\{",
    "&",
    "&amp",
    "<i>",
    "<font color=red>a",
    "<00:02.000>a ",
    "a\n",
    "A: a\n",
    "A: a<br>",
    "a<rt>b</rt>",
    "A<rt>b\nc</rt>",
    "A<rt>b<br>c</rt>: a\n",
    "(:",
    "&lrm;",
    "-",
  ] {
    timed(
      "a cue full of {piece.trim().replace("\n", " / ")}",
      () => is_one_cue(piece.repeat(count * 5)),
    )
  }

  timed("a name whose reading has many lines", () => {
    parse("{timing}A<rt>{"b\n".repeat(count * 5)}</rt>: a").cues[0].speakers() == ["A"]
  })

  timed("a long name and many spans", () => {
    is_one_cue("<v {"A".repeat(count)}>" + "<b>a</b> ".repeat(count))
  })

  var wide = List<u8>()
  for unit in "\u{feff}{long_file()}".to_utf16() { wide.put_le16(unit) }
  timed("a long file in UTF-16", () => parse_bytes(wide).cues.size == count + 1)

  _ = wide.remove(wide.size / 2)
  timed("that file with a byte lost", () => parse_bytes(wide).cues.size >= count)

  lecture = parse(long_file())
  timed("a long track, shifted later", () => {
    later = lecture.shifted(15000)
    later.cues.size == count + 1 and later.showing_at(15000).size == 2
  })

  timed("a long track, shifted so that a cue is left out", () => {
    earlier = lecture.shifted(-2000)
    earlier.cues.size == count and earlier.warnings.size == count
  })

  timed("a long track, shifted so that every cue is left out", () => {
    emptied = lecture.shifted(-count * 3000)
    emptied.cues.is_empty() and emptied.warnings.size == count + 1
  })

  stamps = List.filled_by(count * 5, at => "<{format_time(at)}>a").join("")
  song = parse(cue(0, count * 5 + 1, stamps))
  timed("a cue whose many words are shifted to zero", () => {
    song.shifted(-count * 5).cues[0].words().size == count * 5
  })
}

// The title shows throughout, so a lookup can't stop at the first cue that has ended.
fn long_file() -> Text {
  var file = "WEBVTT\n\n" + cue(0, count * 3000, "Title")
  for at in 0..count {
    start = at * 3000
    file.add(
      cue(start, start + 2000, "<v Ann>This is <{format_time(start + 900)}><i>passage</i> {at}")
    )
  }

  file
}

fn is_long_file_read() -> Bool {
  track = parse(long_file())
  for at in 0..count {
    showing = track.showing_at(at * 3000 + 1000)
    if showing.map(cue => cue.text()) != ["Title", "This is passage {at}"] { return false }
  }

  track.cues.size == count + 1 and track.warnings.size == count
}

fn are_nested_cues_read() -> Bool {
  var file = ""
  for at in 0..count { file.add(cue(at, 2 * count - at, "Nested")) }
  for at in 2 * count..3 * count { file.add(cue(at, at + 1, "After")) }
  track = parse(file)
  track.showing_at(count).size == count and track.warnings.size == count - 1
}

fn is_one_cue(text: Str) -> Bool {
  track = parse(timing + text)
  track.cues.size == 1 and track.cues[0].words().size <= text.size
}

// Damages files in many ways, and looks at what's left.

import timedtext { Track, format_time, parse }
import ./helpers { passages }

type Layout { is_headed: Bool, has_numbers: Bool, has_blank_lines: Bool }

fn every_layout() -> Layout {
  Layout {
    is_headed: each(false, true),
    has_numbers: each(false, true),
    has_blank_lines: each(false, true),
  }
}

fn Layout.cue(self, number: Int, lines: Str) -> Text {
  label = if @has_numbers { "{number}\n" } else { "" }
  "{label}{lines}\n{if @has_blank_lines { "\n" } else { "" }}"
}

fn Layout.header(self) -> Str {
  if @is_headed { "WEBVTT\n\n" } else { "" }
}

// Reads three cues, of which the second is `middle`.
fn Layout.parse_around(self, middle: Str) -> Track {
  first = @cue(1, "00:00:01,000 --> 00:00:02,000\nBefore")
  last = @cue(3, "00:00:05,000 --> 00:00:06,000\nAfter")
  parse(@header() + first + @cue(2, middle) + last)
}

// Each way to drop, add or change one character of a line.
fn slips(line: Str) -> List<Text> {
  var slipped = List<Text>()
  for at in 0..line.size {
    slipped.push(line[..at] + line[at + 1..])
    for character in ["x", "9", " ", ":", ",", "-", ">", "é"] {
      slipped.push(line[..at] + character + line[at..])
      slipped.push(line[..at] + character + line[at + 1..])
    }
  }

  slipped
}

fn expect_neighbors_untouched(track: Track) {
  found = passages(track)
  expect found.has((1000, 2000, "Before")) and found.has((5000, 6000, "After"))

  // The damaged cue's words are either in a cue of their own or in a warning.
  expect track.cues.any(cue => cue.raw.ends_with("Middle")) != track.warnings.any(warning => {
    warning.problem is :unreadable_timing(lines) | :ends_before_start(lines)
      and lines.ends_with("Middle")
  })
}

test "no slip of one character in a timing line touches the cues around it" {
  layout = every_layout()
  for timing in slips(
    each("00:00:03,000 --> 00:00:04,000", "00:03.000 --> 00:04.000 align:start")
  ) {
    expect_neighbors_untouched(layout.parse_around("{timing}\nMiddle"))
  }
}

test "nor does a timing line that's cut short after its first time" {
  layout = every_layout()
  timing = "00:00:03,000 --> 00:00:04,000"
  for size in 10..timing.size {
    expect_neighbors_untouched(layout.parse_around("{timing[..size]}\nMiddle"))
  }
}

// Random text seldom looks like a caption file, so junk is mostly made from these.
type Junk = fragment(Fragment) | other(Text)

table Fragment | written: Str {
  line_end     | "\n"
  blank_line   | "\n\n"
  number       | "7"
  time         | "00:00:03,000"
  arrow        | " --> "
  timing_line  | "\n00:00:03,000 --> 00:00:04,000\n"
  comment      | "NOTE "
  open_tag     | "<i"
  voice        | "<v Ann>"
  timestamp    | "<00:03.500>"
  name         | "ANN: "
  entity       | "&#"
}

test "whatever a cue is replaced by, its neighbors keep their times and text" (
  layout: Layout,
  junk: List<Junk>,
) {
  middle = junk.map(piece => match piece {
    :fragment(fragment) => "{fragment.written}"
    :other(text) => text
  })

  track = layout.parse_around(middle.join(""))
  expect track.cues.any(
    cue => cue.start == 1000 and cue.end == 2000 and cue.text().starts_with("Before")
  )

  after = try track.cues.max_by(cue => cue.line)
  alone = parse("00:00:05,000 --> 00:00:06,000\nAfter").cues[0]
  expect after.start == 5000 and after.end == 6000 and after.turns == alone.turns
}

table Saying | written: Str {
  word       | "Hello"
  number     | "42"
  arrow      | "a --> b"
  clock      | "12:30:45"
  note       | "NOTE this"
}

type Passage { layout: Layout, gap: u16, length: u32, uses_comma: Bool, sayings: List<Saying> }

test "what's written is read back, whichever separators are missing" (
  is_headed: Bool,
  written: List<Passage>,
) {
  var file = if is_headed { "WEBVTT\n\n" } else { "" }
  var expected = List<(Int, Int, Text)>()
  var start = 0
  for at, passage in written {
    start += passage.gap
    end = start + passage.length
    timing = "{format_time(start)} --> {format_time(end)}"
    var said = passage.sayings.map(saying => "{saying.written}")
    lines = [if passage.uses_comma { timing.replace(".", ",") } else { timing }] + said
    file.add(passage.layout.cue(at + 1, lines.join("\n")))

    // By the spec's rule, a number that's directly above the next timing line is that cue's label.
    is_next_bare = written.get(at + 1) is some(next) and not next.layout.has_numbers
    if is_next_bare and not passage.layout.has_blank_lines and said.last() == "42" {
      _ = said.pop()
    }

    expected.push((start, end, said.join("\n")))
  }

  expect passages(parse(file)) == expected
}

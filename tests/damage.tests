// Damages files in many ways, and looks at what's left.

import timedtext { Track, format_time, parse, parse_bytes }
import /src/lines { split_lines }
import ./helpers { problems, raw_cues, slips, warned_texts }

type Layout { is_headed: Bool, has_numbers: Bool, has_blank_lines: Bool }

fn every_layout() -> Layout {
  Layout {
    is_headed: each(false, true),
    has_numbers: each(false, true),
    has_blank_lines: each(false, true),
  }
}

fn Layout.cue(self, number: Int, lines: Str) -> Text {
  label = if @has_numbers { "{number}\n" } else { "" }
  "{label}{lines}\n{if @has_blank_lines { "\n" } else { "" }}"
}

fn Layout.header(self) -> Str {
  if @is_headed { "WEBVTT\n\n" } else { "" }
}

// What stands above and below the second of three cues.
fn Layout.above(self) -> Text { @header() + @cue(1, "00:00:01,000 --> 00:00:02,000\nBefore") }
fn Layout.below(self) -> Text { @cue(3, "00:00:05,000 --> 00:00:06,000\nAfter") }

// Reads three cues, of which the second is `middle`.
fn Layout.parse_around(self, middle: Str) -> Track { parse(@above() + @cue(2, middle) + @below()) }

fn expect_neighbors_untouched(track: Track) {
  found = raw_cues(track)
  expect found.has((1000, 2000, "Before")) and found.has((5000, 6000, "After"))
  expect_middle_kept(track)
}

// The damaged cue's words are either in a cue of their own or in a warning.
fn expect_middle_kept(track: Track) {
  expect track.cues.any(cue => cue.raw.ends_with("Middle")) != track.warnings.any(warning => {
    warning.problem is :unreadable_timing(lines) | :ends_before_start(lines)
      and lines.ends_with("Middle")
  })
}

test "no slip of one character inside a timing line touches the cues around it" {
  layout = every_layout()
  sound = each("00:00:03,000 --> 00:00:04,000", "00:03.000 --> 00:04.000 align:start")
  for timing in slips(sound) {
    track = layout.parse_around("{timing}\nMiddle")

    // A character in front can't be told from a line that lost its line break, unless it makes
    // another start time.
    if timing.strip_suffix(sound) is some(front) and front is not "" | " " | "9" | "-" {
      expect raw_cues(track) == raw_cues(layout.parse_around("{front}\n{sound}\nMiddle"))
      expect warned_texts(track).has(timing)
    } else {
      expect_neighbors_untouched(track)
    }
  }
}

test "nor does a timing line that's cut short after its first time" {
  layout = every_layout()
  timing = "00:00:03,000 --> 00:00:04,000"
  for size in 10..timing.size {
    expect_neighbors_untouched(layout.parse_around("{timing[..size]}\nMiddle"))
  }
}

const middle_cues: List<Text> = [
  "00:00:03,000 --> 00:00:04,000\nIn the\nMiddle",
  "00:03.000 --> 00:04.000 align:start\n<v Ann><i>In the\nMiddle",
]

test "a line break that's lost inside a cue doesn't touch the cues around it" {
  layout = every_layout()
  cue = layout.cue(2, middle_cues[each(0..middle_cues.size)])
  for at in 0..cue.trim_end().size {
    if cue[at] != '\n' { continue }
    expect_neighbors_untouched(parse(layout.above() + cue[..at] + cue[at + 1..] + layout.below()))
  }
}

test "a line break that's lost between two cues costs neither, if a separator is left" {
  layout = Layout {
    is_headed: each(false, true),
    has_numbers: each(false, true),
    has_blank_lines: true,
  }

  track = parse(layout.above().trim_suffix("\n") + layout.below())
  expect raw_cues(track) == [(1000, 2000, "Before"), (5000, 6000, "After")]
}

test "if no separator is left, a number runs into the speech, but a timing line is found" {
  above = "1\n00:00:01,000 --> 00:00:02,000\nOne\nTwo"
  below = "00:00:05,000 --> 00:00:06,000\nAfter"

  numbered = parse("{above}2\n{below}")
  expect raw_cues(numbered) == [(1000, 2000, "One\nTwo2"), (5000, 6000, "After")]
  expect problems(numbered) == [(5, :missing_number), (5, :missing_blank_line)]

  bare = parse(above + below)
  expect raw_cues(bare) == [(1000, 2000, "One\nTwo"), (5000, 6000, "After")]
  expect problems(bare).has((4, :missing_line_break("Two00:00:05,000 --> 00:00:06,000")))
}

test "a timing line that ran into speech with an arrow is in a warning" {
  track = parse("00:01.000 --> 00:02.000\nOne\np->next00:05.000 --> 00:06.000\nAfter")
  expect raw_cues(track) == [(1000, 2000, "One\np->next"), (5000, 6000, "After")]
  expect problems(track).has((3, :missing_line_break("p->next00:05.000 --> 00:06.000")))
}

test "so is one that ran into another timing line" {
  line = "00:01.000 --> 00:02.000 {each("", "One ")}00:05.000 --> 00:06.000"
  expect problems(parse("{line}\nAfter")) == [(1, :odd_timing_line(line))]
}

test "so is one that ran into a comment or the header" {
  comment = "NOTE checked00:05.000 --> 00:06.000\nAfter"
  expect problems(parse("WEBVTT\n\n{comment}")) == [(3, :unreadable_timing(comment))]

  flattened = "WEBVTT  00:01.000 --> 00:02.000 One  00:05.000 --> 00:06.000 After"
  expect problems(parse(flattened)) == [(1, :unreadable_timing(flattened))]
}

test "a line break that's added to a cue takes nothing from the cues around it" {
  layout = every_layout()
  cue = layout.cue(2, middle_cues[each(0..middle_cues.size)])

  // The front of a timing line is known for one once it has a full time, or some of its arrow.
  recognized = if cue.find_bytes(",") is some(mark) {
    mark + 2
  } else {
    try cue.find_bytes("-") + 1
  }

  last_line = try cue.find_bytes("Middle")
  for at in 0..=last_line {
    track = parse(layout.above() + cue[..at] + "\n" + cue[at..] + layout.below())

    // Text that's left alone between a blank line and a timing line can't be told from a label.
    if at >= last_line - 1 and not layout.has_blank_lines and not layout.has_numbers {
      found = raw_cues(track)
      expect found[0] == (1000, 2000, "Before") and found[2] == (5000, 6000, "After")
      expect track.cues[2].label == "Middle"
      continue
    }

    if at == 0 or at >= recognized {
      expect_neighbors_untouched(track)
      continue
    }

    // Until then, what's above the break may stay in the spoken text, as the number has to.
    above = try track.cues.min_by(found => found.line)
    added = try above.raw.strip_prefix("Before")
    expect above.start == 1000 and above.end == 2000 and "\n{cue[..at]}".starts_with(added)
    expect added.is_empty() or not track.warnings.is_empty()
    expect raw_cues(track).has((5000, 6000, "After"))
    expect_middle_kept(track)
  }
}

test "a file that's cut short keeps all that's above the cut" {
  layout = every_layout()
  middle = "00:00:03,000 --> 00:00:04,000\n<v Zoé>Déjà <00:03.500><i>vu</i>\n42 🎵"
  file = layout.above() + layout.cue(2, middle) + layout.below()
  whole = parse(file)
  for size in 0..=file.size {
    track = parse_bytes(file.bytes[..size])
    lines = file.bytes[..size].utf8_lossy().split('\n').list()
    for at, cue in whole.cues {
      if cue.line >= lines.size { continue }

      kept = track.cues[at]
      expect (kept.line, kept.label, kept.start, kept.end)
        == (cue.line, cue.label, cue.start, cue.end)
      if whole.cues.get(at + 1) is some(next) and next.line < lines.size {
        expect kept == cue
      } else {
        // The last cue has what's left below its timing line, less the start of the next cue.
        left = lines[cue.line..].filter(line => not line.is_empty()).join("\n")
        expect left.starts_with(kept.raw) and kept.raw.size >= min(left.size, cue.raw.size)
      }
    }
  }
}

// Random text seldom looks like a caption file, so junk is mostly made from these.
type Junk = fragment(Fragment) | other(Text)

table Fragment | written: Str {
  line_end     | "\n"
  blank_line   | "\n\n"
  number       | "7"
  time         | "00:00:03,000"
  arrow        | " --> "
  timing_line  | "\n00:00:03,000 --> 00:00:04,000\n"
  comment      | "NOTE "
  open_tag     | "<i"
  voice        | "<v Ann>"
  timestamp    | "<00:03.500>"
  name         | "ANN: "
  entity       | "&#"
}

fn write_junk(junk: [Junk]) -> Text {
  pieces = junk.map(piece => match piece {
    :fragment(fragment) => "{fragment.written}"
    :other(text) => text
  })

  pieces.join("")
}

test "whatever a cue is replaced by, its neighbors keep their times and text" (
  layout: Layout,
  junk: List<Junk>,
) {
  middle = write_junk(junk)
  track = layout.parse_around(middle)
  before = try track.cues.min_by(cue => cue.line)
  undamaged = parse(layout.above()).cues[0]
  expect before.start == 1000 and before.end == 2000 and before.label == undamaged.label
  expect before.text().starts_with("Before") and before.words()[0] == undamaged.words()[0]

  // The cue above gains only whole lines of the junk, or the front of one that a timing line ran
  // into, and across a blank line only with a warning.
  kept = before.raw.split('\n').list()
  expect kept[0] == "Before"
  gained = kept[1..]
  var junk_lines = split_lines(layout.cue(2, middle))
  for position, line in gained {
    at = try junk_lines.find_where(whole => {
      is_front = position == gained.size - 1
        and whole.starts_with(line)
        and track.warnings.any(warning => warning.problem == :missing_line_break(whole))

      whole == line or is_front
    })

    junk_lines.remove_range(0, at + 1)
  }

  if layout.has_blank_lines and not gained.is_empty() {
    expect track.warnings.any(warning => warning.problem == :text_after_blank_line)
  }

  after = try track.cues.max_by(cue => cue.line)
  alone = parse("00:00:05,000 --> 00:00:06,000\nAfter").cues[0]
  expect after.start == 5000 and after.end == 6000 and after.turns == alone.turns
  expect after.raw == "After" and (after.label == "3" or not layout.has_numbers)
}

test "the front of a line of junk that ends in a timing line stays in the cue above" {
  track = parse("00:01.000 --> 00:02.000\nBefore\n<i0:05,000->0:06,000")
  expect raw_cues(track) == [(1000, 2000, "Before\n<i"), (5000, 6000, "")]
}

test "junk below a timing line leaves the cue above exactly as it was" (
  layout: Layout,
  junk: List<Junk>,
  is_readable: Bool,
) {
  timing = if is_readable { "00:00:03,000 --> 00:00:04,000" } else { "00:00:03,000 --> ?" }
  track = layout.parse_around("{timing}\n{write_junk(junk)}")
  expect track.cues.min_by(cue => cue.line) == parse(layout.above()).cues[0]
}

table Saying | written: Str {
  word       | "Hello"
  number     | "42"
  arrow      | "a --> b"
  clock      | "12:30:45"
  note       | "NOTE this"
}

type CueDraft { layout: Layout, gap: u16, length: u32, uses_comma: Bool, sayings: List<Saying> }

test "what's written is read back, whichever separators are missing" (
  is_headed: Bool,
  written: List<CueDraft>,
) {
  var file = if is_headed { "WEBVTT\n\n" } else { "" }
  var expected = List<(Int, Int, Text)>()
  var start = 0
  for at, draft in written {
    start += draft.gap
    end = start + draft.length
    timing = "{format_time(start)} --> {format_time(end)}"
    var said = draft.sayings.map(saying => "{saying.written}")
    lines = [if draft.uses_comma { timing.replace(".", ",") } else { timing }] + said
    file.add(draft.layout.cue(at + 1, lines.join("\n")))

    // By the spec's rule, a number that's directly above the next timing line is that cue's label.
    is_next_bare = written.get(at + 1) is some(next) and not next.layout.has_numbers
    if is_next_bare and not draft.layout.has_blank_lines and said.last() == "42" { _ = said.pop() }

    expected.push((start, end, said.join("\n")))
  }

  expect raw_cues(parse(file)) == expected
}

table LineEnd | written: Str {
  kept        | "\n"
  lost        | ""
  space       | " "
}

type Fragile { has_number: Bool, sayings: List<Saying>, has_blank_line: Bool }

test "whichever line breaks are lost, each timing line gives a cue or is in a warning" (
  is_headed: Bool,
  written: List<Fragile>,
  line_ends: List<LineEnd>,
) {
  var lines: List<Text> = if is_headed { ["WEBVTT", ""] } else { [] }
  var timings = List<Text>()
  for at, draft in written {
    timing = "{format_time(at * 1000)} --> {format_time(at * 1000 + 900)}"
    if draft.has_number { lines.push("{at + 1}") }
    lines.push(timing)
    lines.append(draft.sayings.map(saying => "{saying.written}"))
    if draft.has_blank_line { lines.push("") }
    timings.push(timing)
  }

  var file = ""
  for at, line in lines { file.add(line + (line_ends.get(at) else :kept).written) }

  track = parse(file)
  warned = warned_texts(track).join("\n")
  found = raw_cues(track).map(((start, end, _)) => "{format_time(start)} --> {format_time(end)}")

  // A comment of just one line may speak of a cue, so a whole cue in one can't be told from that.
  comments = file.split_text("\n\n").map(paragraph => paragraph.trim()).filter(paragraph => {
    is_headed and paragraph.starts_with("NOTE ") and not paragraph.has('\n')
  })

  lost = timings.filter(timing => {
    not (found.has(timing)
      or warned.contains(timing)
      or comments.any(note => note.contains(timing)))
  })

  expect (file, lost) == (file, [])
}

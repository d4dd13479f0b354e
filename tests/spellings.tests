// Timing lines as translation tools and word processors write them.

import timedtext { Millis, Track, format_time, parse }
import ./helpers { problems, raw_cues, slips }

// The second cue has no blank line above it, and `timing` is line 5.
fn file_around(timing: Str) -> Text { "1\n00:00:01,000 --> 00:00:04,000\nOne\n2\n{timing}\nTwo" }

test "a timing line with spaces in its times, or another arrow, gives its cue" {
  track = parse(
    file_around(
      each(
        "00: 00: 05,000 -> 00: 00: 08,000",
        "00：00：05,000 → 00：00：08,000",
        "00:00:05,000 –> 00:00:08,000",
        "00:00:05,000 --&gt; 00:00:08,000",
      )
    )
  )

  expect raw_cues(track) == [(1000, 4000, "One"), (5000, 8000, "Two")]
  expect track.cues.filter_map(cue => cue.label) == ["1", "2"]
  expect problems(track) == [(4, :missing_blank_line)]
}

test "such a line with other damage is skipped and quoted" {
  timing = "00: 00: 65,000 -> 00: 00: 68,000"
  track = parse(file_around(timing))
  expect raw_cues(track) == [(1000, 4000, "One")]
  expect problems(track).has((5, :unreadable_timing("2\n{timing}\nTwo")))
}

test "times of day with an arrow between them are still speech" {
  track = parse(file_around("10: 30 → 11: 00"))
  expect raw_cues(track) == [(1000, 4000, "One\n2\n10: 30 → 11: 00\nTwo")]
  expect track.warnings.is_empty()
}

test "a cue's name may have an arrow that isn't the usual one" {
  name = each("Intro → Part 1", "Intro --&gt; Part 1")
  track = parse("WEBVTT\n\n{name}\n00:01.000 --> 00:02.000\nOne")
  expect track.cues[0].label == name and track.warnings.is_empty()
}

table Colon   | written: Str {
  usual       | ":"
  spaced      | ": "
  padded      | ":\u{a0}\t "
  wide        | "："
  wide_spaced | "： "
}

table Arrow | written: Str {
  usual     | "-->"
  drawn     | "→"
  escaped   | "--&gt;"
  en_dash   | "–>"
  em_dash   | "—>"
  mixed     | "-–—&gt;"
}

// Writes a time with each of `colons` in turn, and then with usual ones.
fn write_time(time: Millis, colons: [Colon]) -> Text {
  var written = ""
  for at, field in format_time(time).split(':').list() {
    if at > 0 { written.add((colons.get(at - 1) else :usual).written) }
    written.add(field)
  }

  written
}

test "however a timing line is spelled, its times are exact and what follows is as written" (
  start: u32,
  length: u32,
  start_colons: List<Colon>,
  end_colons: List<Colon>,
  arrow: Arrow,
  is_spaced: Bool,
) {
  end = Int(start) + length
  gap = if is_spaced { " " } else { "" }
  timing = [write_time(start, start_colons), arrow.written, write_time(end, end_colons)].join(gap)
  said = "10: 30 → 11：00 — a -> b --&gt; c"
  track = parse("{timing} align:start {said}\nthere")
  expect raw_cues(track) == [(Int(start), end, "{said}\nthere")] and track.warnings.is_empty()
  expect track.cues[0].settings == Map.of_pairs([("align", "start")])
}

// All that was read, but for the text itself.
fn outline(track: Track) -> List<Text> {
  cues = track.cues.map(cue => "{cue.line}: {cue.start} to {cue.end}, {cue.raw.count("\n")} breaks")
  cues + track.warnings.map(warning => "{warning}")
}

test "a line that's damaged, or only looks like a timing line, is read as its usual form is" {
  above =
    each("1\n00:00:01,000 --> 00:00:02,000\nOne\n", "WEBVTT\n\n00:01.000 --> 00:02.000\nOne\n")
  between = each("", "\n2\n")
  timing = "00:00:03,000 --> 00:00:04,000"
  lines = slips(timing) + List.filled_by(timing.size, size => "{timing[..size]}") + [
    "00:03.000 00:04.000",
    "00:03.000 --> 00:04.000 00:05.000 --> 00:06.000",
    "NaN --> NaN",
    "10:30 --> 11:00",
    "10:15:00 and 10:45:00 are free",
  ]

  at = each(0..Arrow.all.size)
  for line in lines {
    usual = outline(parse("{above}{between}{line}\nTwo"))
    spelled = line
      .replace("-->", Arrow.all[at].written)
      .replace(":0", Colon.all[(at + 1) % Colon.all.size].written + "0")
    expect (spelled, outline(parse("{above}{between}{spelled}\nTwo"))) == (spelled, usual)
  }
}

// Timing lines as translation tools and word processors write them.

import timedtext { parse }
import ./helpers { passages, problems }

// The second cue has no blank line above it, and `timing` is line 5.
fn file_around(timing: Str) -> Text { "1\n00:00:01,000 --> 00:00:04,000\nOne\n2\n{timing}\nTwo" }

test "a timing line with spaces in its times, or another arrow, gives its cue" {
  track = parse(
    file_around(
      each(
        "00: 00: 05,000 -> 00: 00: 08,000",
        "00：00：05,000 → 00：00：08,000",
        "00:00:05,000 –> 00:00:08,000",
        "00:00:05,000 --&gt; 00:00:08,000",
      )
    )
  )

  expect passages(track) == [(1000, 4000, "One"), (5000, 8000, "Two")]
  expect track.cues.filter_map(cue => cue.label) == ["1", "2"]
  expect problems(track) == [(4, :missing_blank_line)]
}

test "such a line with other damage is skipped and quoted" {
  timing = "00: 00: 65,000 -> 00: 00: 68,000"
  track = parse(file_around(timing))
  expect passages(track) == [(1000, 4000, "One")]
  expect problems(track).has((5, :unreadable_timing("2\n{timing}\nTwo")))
}

test "times of day with an arrow between them are still speech" {
  track = parse(file_around("10: 30 → 11: 00"))
  expect passages(track) == [(1000, 4000, "One\n2\n10: 30 → 11: 00\nTwo")]
  expect track.warnings.is_empty()
}

test "a cue's name may have an arrow that isn't the usual one" {
  name = each("Intro → Part 1", "Intro --&gt; Part 1")
  track = parse("WEBVTT\n\n{name}\n00:01.000 --> 00:02.000\nOne")
  expect track.cues[0].label == name and track.warnings.is_empty()
}

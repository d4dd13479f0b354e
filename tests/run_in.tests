// Timing lines that ran into the line above, since the line break between them was lost.

import timedtext { parse }
import ./helpers { passages, problems, warned_texts }

const first_timing = "00:00:01,000 --> 00:00:04,000"

test "speech that ran into the next timing line costs neither cue" {
  said = each("Two", "Room 12")
  line = "{said}00:00:05,000 --> 00:00:08,000"
  track = parse("{first_timing}\nOne\n{line}\nThree")
  expect passages(track) == [(1000, 4000, "One\n{said}"), (5000, 8000, "Three")]
  expect track.cues.map(cue => cue.line) == [1, 3]
  expect track.warnings.all(warning => warning.line == 3) and warned_texts(track) == [line]
}

test "a number that ran into its timing line is still the label" {
  line = "2 00:00:05,000 --> 00:00:08,000"
  track = parse("1\n{first_timing}\nHello\n\n{line}\nBye")
  expect passages(track) == [(1000, 4000, "Hello"), (5000, 8000, "Bye")]
  expect track.cues.filter_map(cue => cue.label) == ["1", "2"] and track.cues[1].line == 5
  expect track.warnings.map(warning => warning.line) == [5] and warned_texts(track) == [line]
}

test "a start time isn't guessed, nor taken from a line that can be read" {
  line = each(
    "01x:00:05,000 --> 01:00:08,000",
    "200:00:05,000 --> 00:00:08,000",
    "Two00:05,000 --> 00:00:08,000",
    "Two00:00:05,00 --> 00:00:08,000",
    "Two00:00:65,000 --> 00:02:08,000",
    "Two00:00:09,000 --> 00:00:08,000",
    "Two00:00:05,000 --> 00:00:08,000x",
    "Two00:00:05,000 --> 00:00:08,000 a --> b",
  )

  track = parse("1\n{first_timing}\nHello\n\n{line}\nBye")
  expect passages(track) == [(1000, 4000, "Hello")]
  expect warned_texts(track) == ["{line}\nBye"]
}

test "a comment or a header that ran into a timing line is skipped and quoted" {
  above = each(
    "",
    "WEBVTT\n",
    "WEBVTT\n\nNOTE this\n",
    "WEBVTT\n\nNOTE this\n2\n",
    "WEBVTT\n\n{first_timing}\nOne\n",
    "WEBVTT\n\n{first_timing}\nOne\nWEBVTT\n",
    "WEBVTT\n\n{first_timing}\nOne\n\n",
  )

  front = if above.ends_with("\n\n") {
    each("NOTE", "NOTE was ", "STYLE")
  } else if above.is_empty() or above.ends_with("One\n") {
    "WEBVTT"
  } else {
    "Kind: captions"
  }

  line = "{front}00:05.000 --> 00:06.000"
  track = parse("{above}{line}\nAfter")
  expect track.cues.all(cue => cue.raw == "One")
  expect warned_texts(track).any(text => text.ends_with("{line}\nAfter"))
}

test "a comment of one line may speak of a cue" {
  track = parse("WEBVTT\n\nNOTE cut 00:01.000 --> 00:02.000\n \nNOTE and 00:03.000 --> 00:04.000")
  expect track.cues.is_empty() and problems(track).is_empty()
}

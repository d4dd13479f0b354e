// Timing lines that ran into the line above, since the line break between them was lost.

import timedtext { Cue, Problem, format_time, parse }
import ./helpers { problems, raw_cues, warned_texts }

const first_timing = "00:00:01,000 --> 00:00:04,000"

test "speech that ran into the next timing line costs neither cue" {
  said = each("Two", "Room 12")
  line = "{said}00:00:05,000 --> 00:00:08,000"
  track = parse("{first_timing}\nOne\n{line}\nThree")
  expect raw_cues(track) == [(1000, 4000, "One\n{said}"), (5000, 8000, "Three")]
  expect track.cues.map(cue => cue.line) == [1, 3]
  expect track.warnings.all(warning => warning.line == 3) and warned_texts(track) == [line]
}

test "a number that ran into its timing line is still the label" {
  line = "2 00:00:05,000 --> 00:00:08,000"
  track = parse("1\n{first_timing}\nHello\n\n{line}\nBye")
  expect raw_cues(track) == [(1000, 4000, "Hello"), (5000, 8000, "Bye")]
  expect track.cues.filter_map(cue => cue.label) == ["1", "2"] and track.cues[1].line == 5
  expect track.warnings.map(warning => warning.line) == [5] and warned_texts(track) == [line]
}

test "two cues may be on one line, each with its own kind of arrow" {
  line = "00:01.000 --> 00:02.000" + "00：03.000 → 00：04.000 One -> two"
  track = parse("{line}\nThree")
  expect raw_cues(track) == [(1000, 2000, ""), (3000, 4000, "One -> two\nThree")]
  expect problems(track) == [(1, :missing_line_break(line)), (1, :missing_blank_line)]
  expect "{track.warnings[0]}"
    == "line 1: a timing line ran into other text, and was read apart from it"
}

test "a start time isn't guessed, nor taken from a line that can be read" {
  line = each(
    "01x:00:05,000 --> 01:00:08,000",
    "200:00:05,000 --> 00:00:08,000",
    "Two00:05,000 --> 00:00:08,000",
    "Two00:00:05,00 --> 00:00:08,000",
    "Two00:00:65,000 --> 00:02:08,000",
    "Two00:00:09,000 --> 00:00:08,000",
    "Two00:00:05,000 --> 00:00:08,000x",
    "Two00:00:05,000 --> 00:00:08,000 a --> b",
  )

  track = parse("1\n{first_timing}\nHello\n\n{line}\nBye")
  expect raw_cues(track) == [(1000, 4000, "Hello")]
  expect warned_texts(track) == ["{line}\nBye"]
}

test "a negative start time is damage, and no line break was lost" {
  above = each("\n", "")
  line = each("-", "−", " -") + each(
    "00:00:05,000 --> 00:00:08,000",
    "00:05.000 --> 00:08.000 align:start",
    "00：05.000 → 00：08.000",
    "0:05.000 --> 0:08.000",
    "00:00:05.000 --> 00:08.000",
    "0:09.000 --> 0:08.000",
  )

  track = parse("{first_timing}\nHello\n{above}{line}\nBye\n\n00:09.000 --> 00:10.000\nAfter")
  expect raw_cues(track) == [(1000, 4000, "Hello"), (9000, 10_000, "After")]
  expect problems(track).filter(((_, problem)) => problem != :missing_blank_line)
    == [(3 + above.size, :unreadable_timing("{line}\nBye"))]
}

test "anything more than that minus sign still ran into the timing line" {
  front = each("- ", "--", "well-", "-5", "–")
  line = "{front}00:00:05,000 --> 00:00:08,000"
  track = parse("{first_timing}\nOne\n{line}\nTwo")
  expect raw_cues(track) == [(1000, 4000, "One\n{front}"), (5000, 8000, "Two")]
  expect warned_texts(track) == [line]
}

test "a negative time doesn't cost the cue that ran into its line" {
  front = "-00:01.000 --> 00:02.000{each("", " One")}"
  line = "{front}00:03.000 --> 00:04.000"
  track = parse("{line}\nTwo")
  expect raw_cues(track) == [(3000, 4000, "Two")] and warned_texts(track) == [line, front]
}

test "a comment or a header that ran into a timing line is skipped and quoted" {
  above = each(
    "",
    "WEBVTT\n",
    "WEBVTT\n\nNOTE this\n",
    "WEBVTT\n\nNOTE this\n2\n",
    "WEBVTT\n\n{first_timing}\nOne\n",
    "WEBVTT\n\n{first_timing}\nOne\nWEBVTT\n",
    "WEBVTT\n\n{first_timing}\nOne\n\n",
  )

  front = if above.ends_with("\n\n") {
    each("NOTE", "NOTE was ", "STYLE")
  } else if above.is_empty() or above.ends_with("One\n") {
    "WEBVTT"
  } else {
    "Kind: captions"
  }

  line = "{front}00:05.000 --> 00:06.000"
  track = parse("{above}{line}\nAfter")
  expect track.cues.all(cue => cue.raw == "One")
  expect warned_texts(track).any(text => text.ends_with("{line}\nAfter"))
}

test "a comment of one line may speak of a cue" {
  track = parse("WEBVTT\n\nNOTE cut 00:01.000 --> 00:02.000\n \nNOTE and 00:03.000 --> 00:04.000")
  expect track.cues.is_empty() and problems(track).is_empty()
}

table Line | written: Str {
  blank    | ""
  word     | "Héllo"
  labeled  | "ANN: <i>Hi</i>"
  number   | "42"
  digits   | "Room 12"
  colon    | "Gate 3:"
  clock    | "at 12:30:45"
  pointer  | "p->next → a"
  dash     | "I was--"
  stamp    | "<99:00:00.000>late"
}

table Form | colon: Str | mark: Str | arrow: Str | skips_hours: Bool {
  subrip   | ":"        | ","       | " --> "    | false
  webvtt   | ":"        | "."       | " --> "    | true
  tight    | ":"        | "."       | "--->"     | false
  spaced   | ": "       | ","       | " -> "     | false
  wide     | "："       | ","       | " → "      | true
}

fn Form.write(self, start: Int, end: Int) -> Text {
  times = [start, end].map(time => format_time(time)[if @skips_hours { 3 } else { 0 }..] + "")
  times.join(@arrow).replace(":", @colon).replace(".", @mark)
}

type Joint = kept | lost | space

// The lines above a timing line, and what's left of the line break between them and it.
type CueDraft { above: List<Line>, joint: Joint, form: Form, start: u16, length: u16 }

test "a file whose timing lines ran into the lines above gives what it would have given" (
  is_headed: Bool,
  written: List<CueDraft>,
) {
  // Each line of the sound file, and the number of the line that it's on in the damaged one.
  var sound: List<Text> = if is_headed { ["WEBVTT", ""] } else { [] }
  var damaged = copy sound, numbers = List.filled_by(sound.size, at => at + 1)
  var joined = Set<Int>()
  for draft in written {
    for line in draft.above {
      sound.push(line.written)
      damaged.push(line.written)
      numbers.push(damaged.size)
    }

    // A line that can still be read is outside the rule: more hours, or speech on a timing line.
    timing = draft.form.write(draft.start, Int(draft.start) + draft.length)
    is_within_limit = match draft.above.last() {
      some(:blank) => false
      some(:number) => draft.joint == :space
      some(_) => draft.joint != :kept
      none => draft.joint == :lost and sound.last() is some(last) and not last.is_empty()
    }

    if is_within_limit {
      gap = if draft.joint == :space { " " } else { "" }
      sound[sound.size - 1].add(gap)
      damaged[damaged.size - 1].add(gap + timing)
      joined.add(damaged.size)
    } else {
      damaged.push(timing)
    }

    sound.push(timing)
    numbers.push(damaged.size)
  }

  track = parse(damaged.join("\n"))
  expected = parse(sound.join("\n"))
  expect (damaged, track.cues)
    == (damaged, expected.cues.map(cue => Cue { ..cue, line: numbers[cue.line - 1] }))

  quoting = problems(track).filter(((line, problem)) => {
    joined.has(line) and problem == :missing_line_break(damaged[line - 1])
  })

  expect quoting.map(((line, _)) => line) == joined.keys()
  expect problems(track).filter(found => not quoting.has(found))
    == problems(expected).map(((line, problem)) => match problem {
      :overlap(other) => (numbers[line - 1], Problem.overlap(other_line: numbers[other - 1]))
      else => (numbers[line - 1], problem)
    })
}

import timedtext { Track, format_time, parse }
import ./helpers { problems }

// With few moments, cues often tie, touch and nest.
type Second = Int where 0 <= it <= 7

// Each cue's text is its position in the file.
fn track_with_times(times: [(Second, Second)]) -> Track {
  var file = ""
  for at, (a, b) in times {
    file.add("{format_time(min(a, b) * 1000)} --> {format_time(max(a, b) * 1000)}\n{at}.\n\n")
  }

  parse(file)
}

fn showing(track: Track, time: Int) -> List<Text> { track.showing_at(time).map(cue => cue.raw) }

test "a cue shows from its start until just before its end" {
  track = track_with_times([(1, 2), (2, 3), (5, 5)])
  expect showing(track, 999) == [] and showing(track, 1000) == ["0."]
  expect showing(track, 1999) == ["0."] and showing(track, 2000) == ["1."]
  expect showing(track, each(3000, 5000, -1, Int.min_value(), Int.max_value())) == []
}

test "a long cue is found behind short ones, and ties keep the file's order" {
  track = track_with_times([(5, 7), (1, 2), (0, 7), (3, 4), (5, 6)])
  expect track.cues.map(cue => cue.raw) == ["2.", "1.", "3.", "0.", "4."]
  expect showing(track, 4500) == ["2."] and showing(track, 5500) == ["2.", "0.", "4."]
}

test "the lookup agrees with a plain search" (times: List<(Second, Second)>) {
  track = track_with_times(times)
  expect track.cues.size == times.size
  for time in 0..8000 by 500 {
    plain = track.cues.filter(cue => cue.start <= time and time < cue.end)
    expect showing(track, time) == plain.map(cue => cue.raw)
  }
}

test "cues that touch or have no length don't overlap" {
  expect track_with_times([(1, 2), (2, 4), (3, 3), (4, 5)]).warnings.is_empty()
}

test "an overlap names the nearest cue that's still showing" {
  track = track_with_times([(0, 7), (1, 3), (2, 4), (5, 6)])
  expect problems(track) == [(4, :overlap(1)), (7, :overlap(4)), (10, :overlap(1))]
  expect "{track.warnings[1]}" == "line 7: the cue overlaps the one at line 4"
}

test "a cue that's out of order isn't thereby an overlap" {
  expect problems(track_with_times([(5, 6), (1, 2)])) == [(4, :out_of_order)]
}

test "a cue is warned of just when it shows along with an earlier one" (
  times: List<(Second, Second)>,
) {
  track = track_with_times(times)
  var crowded = Set<Int>()
  for time in 0..8000 by 1000 {
    for at, cue in track.cues.filter(cue => cue.start <= time and time < cue.end) {
      if at > 0 { crowded.add(cue.line) }
    }
  }

  warned = track.warnings.filter(warning => warning.problem is :overlap(_))
  expect warned.map(warning => warning.line) == crowded.keys().sorted()
}

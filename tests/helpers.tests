import timedtext { Cue, Problem, Track, Transcript, format_time, parse }

// Each cue's start, end and lines.
pub fn passages(track: Track) -> List<(Int, Int, Text)> {
  track.cues.map(cue => (Int(cue.start), Int(cue.end), cue.raw))
}

pub fn problems(track: Track) -> List<(Int, Problem)> {
  track.warnings.map(warning => (warning.line, warning.problem))
}

// The parts of the file that the warnings hold.
pub fn warned_texts(track: Track) -> List<Text> {
  track.warnings.filter_map(warning => match warning.problem {
    :unreadable_timing(text) | :ends_before_start(text) | :text_before_first_cue(text) => text
    :unreadable_number(text) | :odd_timing_line(text) | :header_inside_cue(text) => text
    :missing_line_break(text) => text
    else => none
  })
}

// A file with one cue, from 1 to 9 seconds, whose text starts on line 2.
pub fn file_with(text: Str) -> Text { "00:01.000 --> 00:09.000\n{text}" }

pub fn cue_with(text: Str) -> Cue { parse(file_with(text)).cues[0] }

// A cue, with a blank line above it. Here " / " is a line break.
pub fn cue(start: Int, end: Int, lines: Str) -> Text {
  "\n{format_time(start)} --> {format_time(end)}\n{lines.replace(" / ", "\n")}\n"
}

// Reads a headed file of those cues.
pub fn track_of(cues: [Text]) -> Track { parse("WEBVTT\n" + cues.join("")) }

// Each passage as "speaker|text", with ? for a speaker who isn't known.
pub fn said(transcript: Transcript) -> List<Text> {
  transcript.passages.map(passage => "{passage.speaker() else "?"}|{passage.text}")
}

pub fn times(transcript: Transcript) -> List<(Int, Int)> {
  transcript.passages.map(passage => (Int(passage.start), Int(passage.end)))
}

// Each way to drop, add or change one character of a line.
pub fn slips(line: Str) -> List<Text> {
  var slipped = List<Text>()
  for at in 0..line.size {
    slipped.push(line[..at] + line[at + 1..])
    for character in ["x", "9", " ", ":", ",", "-", ">", "é"] {
      slipped.push(line[..at] + character + line[at..])
      slipped.push(line[..at] + character + line[at + 1..])
    }
  }

  slipped
}

import timedtext { Cue, Problem, SpeakerLabels, Track, Transcript, format_time, parse }

// Each cue's start, end and raw text.
pub fn raw_cues(track: Track) -> List<(Int, Int, Text)> {
  track.cues.map(cue => (Int(cue.start), Int(cue.end), cue.raw))
}

pub fn problems(track: Track) -> List<(Int, Problem)> {
  track.warnings.map(warning => (warning.line, warning.problem))
}

// The parts of the file that the warnings hold.
pub fn warned_texts(track: Track) -> List<Text> {
  track.warnings.filter_map(warning => match warning.problem {
    :unreadable_timing(text) | :ends_before_start(text) | :text_before_first_cue(text) => text
    :unreadable_number(text) | :odd_timing_line(text) | :header_inside_cue(text) => text
    :missing_line_break(text) => text
    else => none
  })
}

// A file with one cue, from 1 to 9 seconds, whose text starts on line 2.
pub fn file_with(text: Str) -> Text { "00:01.000 --> 00:09.000\n{text}" }

pub fn cue_with(text: Str) -> Cue { parse(file_with(text)).cues[0] }

// A cue, with a blank line above it. Here " / " is a line break.
pub fn cue(start: Int, end: Int, lines: Str) -> Text {
  "\n{format_time(start)} --> {format_time(end)}\n{lines.replace(" / ", "\n")}\n"
}

// Reads a headed file of those cues.
pub fn track_of(cues: [Text], speaker_labels: SpeakerLabels = :names) -> Track {
  parse("WEBVTT\n" + cues.join(""), speaker_labels)
}

// Cues that last a second each, with no gaps, from 1000 on.
pub fn track_by_seconds(texts: [Text], speaker_labels: SpeakerLabels = :names) -> Track {
  cues = List.filled_by(texts.size, at => cue(at * 1000 + 1000, at * 1000 + 2000, texts[at]))
  track_of(cues, speaker_labels)
}

// Automatic captions, in which each line is shown again as it moves up.
pub fn rolling_track() -> Track {
  track_of([
    cue(0, 2990, "  / the<00:01.000><c> second</c>"),
    cue(2990, 3000, "the second /  "),
    cue(3000, 5990, "the second / law<00:04.000><c> of</c><00:05.000><c> heat</c>"),
    cue(5990, 6000, "law of heat /  "),
    cue(6000, 8000, "law of heat / says"),
  ])
}

// Each turn as "speaker|text", with ? for a speaker who isn't named.
pub fn turns(text: Str, speaker_labels: SpeakerLabels = :names) -> List<Text> {
  cue = parse(file_with(text), speaker_labels).cues[0]
  cue.turns.map(turn => "{turn.speaker else "?"}|{turn.text()}")
}

// Each passage as "speaker|text", with ? for a speaker who isn't known.
pub fn said(transcript: Transcript) -> List<Text> {
  transcript.passages.map(passage => "{passage.speaker() else "?"}|{passage.text}")
}

// The passages of cues that last a second each.
pub fn said_in(texts: [Text]) -> List<Text> { said(track_by_seconds(texts).transcript()) }

// The passages when `line` follows ANN's question. It's the same in her cue and in the next.
pub fn after_ann(line: Str) -> List<Text> {
  apart = said_in(["ANN: Who?", line])
  for line_break in ["\n", "<br>"] {
    together = said_in(["ANN: Who?{line_break}{line}"])
    expect (line, together) == (line, apart)
  }

  apart
}

// Each passage's start and end.
pub fn times(transcript: Transcript) -> List<(Int, Int)> {
  transcript.passages.map(passage => (Int(passage.start), Int(passage.end)))
}

// Each way to drop, add or change one character of a line.
pub fn slips(line: Str) -> List<Text> {
  var slipped = List<Text>()
  for at in 0..line.size {
    slipped.push(line[..at] + line[at + 1..])
    for character in ["x", "9", " ", ":", ",", "-", ">", "é"] {
      slipped.push(line[..at] + character + line[at..])
      slipped.push(line[..at] + character + line[at + 1..])
    }
  }

  slipped
}

pub fn utf16(text: Str, is_big_endian: Bool) -> List<u8> {
  var bytes = List<u8>()
  for unit in text.to_utf16() {
    if is_big_endian { bytes.put_be16(unit) } else { bytes.put_le16(unit) }
  }

  bytes
}

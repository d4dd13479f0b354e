// Reads SubRip (.srt) and WebVTT (.vtt) captions and transcripts into timed cues.

pub module

import ./src/cues
import ./src/lines
import ./src/reader
import ./src/times
import ./src/warnings

// Files come from strangers, so each index and sum has to be proved safe.
must only panic explicitly

// A time from the start of the recording, in whole milliseconds.
pub type Millis = times.Millis

// A passage, with the times when it starts and ends.
pub type Cue = cues.Cue

// Something that was skipped, guessed or odd, and the line where it was.
pub type Warning = warnings.Warning
pub type Problem = warnings.Problem

// A file is headed if it begins with WEBVTT, and is otherwise read as SubRip.
pub type Format = numbered | headed

// All that was read from one file.
pub type Track {
  pub readonly format: Format,
  pub readonly header: List<Text>,  // The WEBVTT line and those directly below it.
  pub readonly cues: List<Cue>,
  pub readonly warnings: List<Warning>,
}

// Reads a file's text. This never fails: what can't be read is skipped, and is in the warnings.
pub fn parse(text: Str) -> Track {
  var found = List<Warning>()
  file_lines = lines.split_lines(text)
  source = reader.Source(file_lines)
  cue_list = source.read_cues(edit found)
  found.sort_by_int(warning => warning.line)
  Track {
    format: if source.is_headed { :headed } else { :numbered },
    header: source.header(),
    cues: cue_list,
    warnings: found,
  }
}

// Writes a time as 01:02:03.456.
pub fn format_time(time: Millis) -> Text { times.format_time(time) }

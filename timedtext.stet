// Reads SubRip (.srt) and WebVTT (.vtt) captions and transcripts into timed cues.

pub module

import ./src/times

// Files come from strangers, so each index and sum has to be proved safe.
must only panic explicitly

// A time from the start of the recording, in whole milliseconds.
pub type Millis = times.Millis

// Writes a time as 01:02:03.456.
pub fn format_time(time: Millis) -> Text { times.format_time(time) }

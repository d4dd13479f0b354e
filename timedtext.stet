// Reads SubRip (.srt) and WebVTT (.vtt) captions and transcripts into timed cues.

pub module

import ./src/cue_lines
import ./src/cues
import ./src/encodings
import ./src/lines
import ./src/passages
import ./src/reader
import ./src/repeats as repeated
import ./src/run_ins
import ./src/shifts
import ./src/speakers
import ./src/timeline
import ./src/times
import ./src/timings
import ./src/transcript
import ./src/warnings

// Files come from strangers, so it has to be proved that none can crash the caller's program.
must not panic

// A time from the start of the recording, in whole milliseconds.
pub type Millis = times.Millis

// What shows at one time, with the times when it starts and ends.
pub type Cue = cues.Cue

// What one speaker says in a cue.
pub type Turn = cues.Turn

// Which labels in the text are taken to name a speaker.
pub type SpeakerLabels = speakers.SpeakerLabels

// A stretch of a turn's text, and how it looks.
pub type Span = cues.Span
pub type Style = cues.Style

// A word, with the times between which it's spoken.
pub type Word = cues.Word

// What was said in a track, as a list of passages. It can be searched any number of times.
pub type Transcript = transcript.Transcript

// What a transcript does with the lines that a cue repeats from the one before.
pub type Repeats = repeated.Repeats

// What one speaker says without a break, and a word of that.
pub type Passage = passages.Passage
pub type PassageWord = cue_lines.PassageWord

// A place where a search found its phrase.
pub type Hit = transcript.Hit

// Something that was skipped, guessed or odd, and the line where it was.
pub type Warning = warnings.Warning
pub type Problem = warnings.Problem

// What a shift fails with if a time would pass the largest that a file can give.
pub type TimeTooLarge = shifts.TimeTooLarge

// A file is headed if it begins with WEBVTT, and is otherwise read as SubRip.
pub type Format = numbered | headed

// All that was read from one file.
pub type Track {
  pub readonly format: Format,
  pub readonly header: List<Text>,  // The WEBVTT line and those directly below it.
  pub readonly cues: List<Cue>,  // By start time, and in the file's order if it gives the same.
  pub readonly warnings: List<Warning>,  // By line.

  // For each cue, how many of those directly before it end no later. A lookup jumps over them.
  outlasted: List<Size>,
}
  claim timeline.is_in_order(@cues) and timeline.is_index(@cues, @outlasted)

  // Each overlap is reported on the later cue, and each such warning names two cues that do
  // overlap.
  claim timeline.has_each_overlap(@cues, @warnings)
  claim every warning in @warnings {
    if warning.problem is :overlap(_) { timeline.names_an_overlap(@cues, warning) }
  }

  claim every at in 1..@warnings.size { @warnings[at - 1].line <= @warnings[at].line }

// Reads a file's text. This never fails: what can't be read is skipped, and is in the warnings.
pub fn parse(text: Str, speaker_labels: SpeakerLabels = :names) -> Track {
  spec written = lines.split_lines(text)
  spec whole = run_ins.Mended(written)
  spec reading = read_lines(whole.lines, speaker_labels)

  // The answer is what the mended lines give, with the file's own line numbers. So all that's
  // claimed of `read_lines` holds of those lines.
  claim result.format == reading.format and whole.renumbers(reading.cues, result.cues)
  claim every warning in reading.warnings { result.warnings.has(whole.renumbered(warning)) }

  // Each line that was parted is quoted in a warning.
  claim every at in 0..written.size {
    if whole.parts(at).size > 1 { run_ins.is_quoted(written, at, result.warnings) }
  }

  // Each sound timing line gives a cue with its times, whatever the other lines hold.
  claim every at in 0..written.size {
    if reader.is_sound_timing(written[at]) {
      any cue in result.cues { cue.line == at + 1 and reader.is_timed_by(written, cue) }
    }
  }

  // A timing line in the usual form is one of those, and its cue starts and ends when it says.
  claim every at in 0..written.size {
    start = timings.usual_start(written[at])
    end = timings.usual_end(written[at])
    if timings.is_usual_timing(written[at]) and start <= end {
      any cue in result.cues { cue.line == at + 1 and cue.start == start and cue.end == end }
    }
  }

  // Cues that start together keep the file's order.
  claim every a in 0..result.cues.size {
    every b in a + 1..result.cues.size {
      (result.cues[a].start, result.cues[a].line) <= (result.cues[b].start, result.cues[b].line)
    }
  }

  claim terminates

  file_lines = lines.split_lines(text)
  mended = run_ins.Mended(file_lines)
  var log = warnings.ReadingLog()
  encodings.check_characters(file_lines, edit log)
  mended.check(file_lines, edit log)

  var track = read_lines(mended.lines, speaker_labels)
  for edit cue in track.cues { cue.line = mended.file_line(cue.line) }
  track.warnings = log.warnings + track.warnings.map(warning => mended.renumbered(warning))
  track.warnings.sort_by_int(warning => warning.line)
  proof run_ins.keeps_sound_timings(whole, written, reading.cues, track.cues)
  proof run_ins.keeps_order(whole, reading.cues, track.cues)
  proof run_ins.keeps_overlaps(whole, reading.cues, track.cues, reading.warnings, track.warnings)
  track
}

// Reads lines that have all their line breaks, and numbers them by their position.
fn read_lines(written: [Str], speaker_labels: SpeakerLabels) -> Track {
  // Each sound timing line gives a cue with its times, whatever the other lines hold.
  claim every cue in result.cues { reader.is_timed_by(written, cue) }
  claim every at in 0..written.size {
    if reader.is_sound_timing(written[at]) {
      any cue in result.cues { cue.line == at + 1 }
    }
  }

  // A timing line in the usual form is one of those, and its cue starts and ends when it says.
  claim every at in 0..written.size {
    start = timings.usual_start(written[at])
    end = timings.usual_end(written[at])
    if timings.is_usual_timing(written[at]) and start <= end {
      any cue in result.cues { cue.line == at + 1 and cue.start == start and cue.end == end }
    }
  }

  // A number directly above a timing line is that cue's label, and no other number is.
  claim every cue in result.cues { reader.has_its_cue_label(written, cue) }

  // A cue has the spoken lines between its timing line and the next, and no others.
  claim every cue in result.cues { reader.Source(written).is_raw_text_of(cue) }
  claim every cue in result.cues { reader.keeps_its_numbers(written, cue) }

  // No line disappears without a warning, unless it's blank or is a headed file's comment.
  claim every at in 0..written.size {
    reader.is_accounted_for(written, at, result.format == :headed, result.cues, result.warnings)
  }

  // No cue comes twice, and those that start together keep the file's order.
  claim result.cues.all_distinct(cue => cue.line)
  claim every a in 0..result.cues.size {
    every b in a + 1..result.cues.size {
      (result.cues[a].start, result.cues[a].line) < (result.cues[b].start, result.cues[b].line)
    }
  }

  claim terminates

  // So the claim on usual timing lines follows from those on sound ones.
  prove every line in written {
    if timings.is_usual_timing(line) and timings.usual_start(line) <= timings.usual_end(line) {
      reader.is_sound_timing(line)
    }
  }

  var log = warnings.ReadingLog()
  source = reader.Source(written)
  var cue_list = source.read_cues(speaker_labels, edit log)
  cue_list.sort_by_int(cue => cue.start)
  prove every cue in cue_list { reader.keeps_its_numbers(written, cue) } by {
    reader.raw_text_keeps_numbers(source, cue)
  }

  outlasted = timeline.build_index(cue_list)
  var found = log.warnings + timeline.overlap_warnings(cue_list, outlasted)
  found.sort_by_int(warning => warning.line)
  Track {
    format: if source.is_headed { :headed } else { :numbered },
    header: source.header(),
    cues: cue_list,
    warnings: found,
    outlasted,
  }
}

// Like `parse`, for a file's bytes. They may be UTF-8, or UTF-16 with a byte order mark. An invalid
// byte becomes U+FFFD, with a warning, and so does one byte that UTF-16 has lost or gained.
pub fn parse_bytes(bytes: [u8], speaker_labels: SpeakerLabels = :names) -> Track {
  claim terminates

  parse(encodings.decode(bytes), speaker_labels)
}

// Returns the cues that are showing at a time in milliseconds, earliest first. A cue shows from its
// start up to but not including its end. The cues are borrowed, and not copied.
pub fn Track.showing_at(self, time: Int) -> List<read Cue> {
  // Each cue that's showing comes once, in the track's order, and no other comes.
  claim identical(result, @cues.filter(cue => cue.start <= time < cue.end))
  claim terminates

  found = timeline.find_showing(@cues, @outlasted, time)
  var showing = List<read Cue>()
  spec var done = 0
  for position, at in found {
    invariant done == if position == 0 { 0 } else { found[position - 1] + 1 }
    invariant identical(showing, @cues[..done].filter(cue => cue.start <= time < cue.end))

    proof filter_none(@cues[done..at], cue => cue.start <= time < cue.end)
    spec done = at + 1
    showing.push(@cues[at])
  }

  showing
}

// Returns what was said: the cues' words, in the track's order, as passages. The lines that rolling
// captions repeat are left out, and so is real speech that looks like them, unless they're `:kept`.
pub fn Track.transcript(self, repeats: Repeats = :dropped) -> Transcript {
  spec shown = cue_lines.divide(@cues)
  spec fresh = repeated.without_repeats(shown)
  spec said = passages.passage_words(result.passages)

  // The passages have the words of those lines, once and in order. It's claimed of `divide` that a
  // cue's lines have just its words, and of `without_repeats` that it drops only the repeats.
  claim if repeats == :dropped { said == fresh.flat_map(cue => cue_lines.words_in(cue.lines)) }
  claim if repeats == :kept { said == shown.flat_map(cue => cue_lines.words_in(cue.lines)) }
  claim terminates

  var divided = cue_lines.divide(@cues)
  if repeats == :dropped { divided = repeated.without_repeats(divided) }
  Transcript(passages.gather(divided, @warnings))
}

// Returns a track whose times are later by an amount in milliseconds, or earlier if that's
// negative. A time before zero becomes zero, and a cue that would start before zero and be over by
// then is left out, as are its overlaps. If it has words, a warning quotes it. Timestamps in a
// cue's `raw` text stay as they were written.
pub fn Track.shifted(self, amount: Int) -> Track fails TimeTooLarge {
  spec left = shifts.remaining(@cues, amount)

  // It's refused just when a time would pass the largest.
  claim fails == shifts.go_past(@cues, Int.max_value() - amount)

  // The cues that are left keep their order, and change only in their times.
  claim if succeeds {
    result.cues.size == left.size
      and every at, cue in left { shifts.is_moved(cue, result.cues[at], amount) }
  }

  // Each of them has the words that it had, and those have moved too.
  claim if succeeds {
    every at, cue in left {
      shifts.are_words_moved(cue.words(), result.cues[at].words(), amount)
    }
  }

  // No caption gets out of step with the recording: from zero on, the same cues show at each of
  // its moments as did before.
  claim if succeeds {
    every time: Millis {
      timeline.lines_showing(result.cues, time) == timeline.lines_showing(@cues, time - amount)
    }
  }

  claim if succeeds { result.format == @format and result.header == @header }

  // No warning is lost, except of an overlap. The claims on Track say what those are.
  claim if succeeds {
    every warning in @warnings {
      warning.problem is :overlap(_) or result.warnings.has(warning)
    }
  }

  // The only other new ones quote cues with words that are left out.
  claim if succeeds {
    every warning in result.warnings {
      warning.problem is :overlap(_) or @warnings.has(warning) or any cue in @cues {
        shifts.loses_words(cue, amount) and shifts.quotes_cue(warning, cue)
      }
    }
  }

  // No words disappear: a cue that has any is kept, or is quoted in a warning at its line.
  claim if succeeds {
    every cue in @cues {
      cue.words().is_empty()
        or (any kept in result.cues { shifts.is_moved(cue, kept, amount) })
        or any warning in result.warnings { shifts.quotes_cue(warning, cue) }
    }
  }

  claim terminates

  cue_list = shifts.shift_cues(@cues, amount)
  prove every at, cue in left {
    shifts.are_words_moved(cue.words(), cue_list[at].words(), amount)
  } by {
    shifts.words_move(cue, cue_list[at], amount)
  }

  outlasted = timeline.build_index(cue_list)
  found = shifts.shift_warnings(@warnings, @cues, amount, cue_list, outlasted)
  Track { format: @format, header: @header, cues: cue_list, warnings: found, outlasted }
}

// Writes a time as 01:02:03.456.
pub fn format_time(time: Millis) -> Text { times.format_time(time) }

// What the reader skipped, guessed or found odd.

// `line` counts from 1.
pub data Warning { line: Int, problem: Problem }

pub type Problem =
  // These four hold the lines that were skipped.
  | unreadable_timing(Text)
  | ends_before_start(Text)
  | text_before_first_cue(Text)
  | header_inside_cue(Text)  // A later segment's WEBVTT header has no blank line above it.
  // This holds the raw text of a cue with words, which a shift put before zero.
  | left_out_by_shift(Text)
  // This holds a timing line that may have swallowed speech or another cue. Its own cue is kept.
  | odd_timing_line(Text)
  // This holds a line that a timing line ran into. It was read as if it had its line break.
  | missing_line_break(Text)
  | missing_blank_line     // No blank line is above this cue.
  | text_after_blank_line  // The text stays in the cue above, but may have lost its timing line.
  | missing_number
  | unreadable_number(Text)
  | number_out_of_sequence(Int)
  | out_of_order  // This cue starts before the one above it in the file.
  | overlap(other_line: Int)  // This cue starts while the one at other_line is showing.
  | bad_word_time  // A timestamp in this line can't be read, goes back or is outside the cue.
  | unreadable_character  // This line has U+FFFD, which stands for bytes that weren't valid.

Warning is Shown {
  fn text(self) -> Text { "line {@line}: {describe(@problem)}" }
}

// A message never quotes the file, so it's safe to log.
fn describe(problem: Problem) -> Text {
  match problem {
    :unreadable_timing(_) => "the timing line can't be read, so the cue was skipped"
    :ends_before_start(_) => "the cue ends before it starts, so it was skipped"
    :text_before_first_cue(_) => "text before the first cue was skipped"
    :header_inside_cue(_) => "a header with no blank line above it was skipped"
    :left_out_by_shift(_) => "a shift put the cue before zero, so it was left out"
    :odd_timing_line(_) => "the timing line ends oddly, so speech may have run into it"
    :missing_line_break(_) => "a timing line ran into other text, and was read apart from it"
    :missing_blank_line => "there's no blank line above this cue"
    :text_after_blank_line => "text after a blank line was kept in the cue above"
    :missing_number => "the cue has no number"
    :unreadable_number(_) => "the cue's number can't be read"
    :number_out_of_sequence(number) => "cue number {number} is out of sequence"
    :out_of_order => "the cue starts before the one above it"
    :overlap(other_line) => "the cue overlaps the one at line {other_line}"
    :bad_word_time => "a timestamp in the text is unreadable or out of place, so it was ignored"
    :unreadable_character => "a character can't be read, so the file may be in another encoding"
  }
}

// The warnings that come from reading a file's lines.
pub type ReadingLog { pub readonly warnings: List<Warning> = [] }
  // Only the timeline can tell which cues overlap.
  claim every warning in @warnings { warning.problem is not :overlap(_) }

pub fn ReadingLog.new() -> ReadingLog { ReadingLog {} }

// `index` is the line's index, which counts from 0.
pub fn ReadingLog.warn(edit self, index: Size, take problem: Problem) {
  proved require problem is not :overlap(_)

  @warnings.push(Warning { line: index + 1, problem })
}

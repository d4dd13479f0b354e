// A lecture search in a few lines. Given a caption file it prints the transcript, and given a word
// as well, it prints each time that the word is spoken.

import io
import printf
import timedtext { Track, format_time }
import unicode

fn main() -> u8 {
  arguments = Env.args()
  if not (1 <= arguments.size <= 2) { return io.report(2, "usage: demo FILE [WORD]") }

  track = timedtext.parse_bytes(io.read("{arguments[0]}"))
  for warning in track.warnings { io.print_error("{warning}") }
  if arguments.get(1) is some(wanted) { search(track, wanted) } else { print_transcript(track) }
  0
}

fn print_transcript(track: Track) {
  for cue in track.cues {
    for turn in cue.turns {
      print_line(cue.start, "{turn.speaker else "?"}: {turn.text()}")
    }
  }
}

fn search(track: Track, wanted: Str) {
  for cue in track.cues {
    for word in cue.words() {
      bare = unicode.trim_where(word.text, char => unicode.is_punctuation_or_symbol(char))
      if unicode.equals_no_case(bare, wanted) { print_line(word.start, cue.text()) }
    }
  }
}

fn print_line(time: timedtext.Millis, text: Str) {
  Console.print("{format_time(time)}  {printf.replace_control_chars(text.replace("\n", " "))}")
}

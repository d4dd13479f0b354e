// A lecture search in a few lines. Given a caption file it prints the transcript, and given a
// phrase as well, it prints each passage that has the phrase, and the times when it's spoken there.

import io
import printf
import timedtext { Passage, Transcript, format_time }

fn main() -> u8 {
  arguments = Env.args()
  if not (1 <= arguments.size <= 2) { return io.report(2, "usage: demo FILE [PHRASE]") }

  track = timedtext.parse_bytes(io.read("{arguments[0]}"))
  for warning in track.warnings { io.print_error("{warning}") }

  transcript = track.transcript()
  if arguments.get(1) is some(phrase) {
    search(transcript, phrase)
  } else {
    for passage in transcript.passages { print_passage(passage) }
  }

  0
}

// A passage may be a whole lecture, so it's printed once however many hits it has.
fn search(transcript: Transcript, phrase: Str) {
  for hits in transcript.search(phrase).chunks_by(hit => hit.passage) {
    print_passage(transcript.passages[hits[0].passage])
    for hit in hits {
      Console.print("  found from {format_time(hit.start)} to {format_time(hit.end)}")
    }
  }
}

fn print_passage(passage: Passage) {
  said = printf.replace_control_chars("{passage.speaker() else "?"}: {passage.text}")
  Console.print("{format_time(passage.start)}  {said}")
}

// Divides each cue into its lines of speech, from which a transcript is made.

import unicode
import ./cues { Cue, Turn, Word }
import ./speakers { has_change_mark }
import ./times { Millis }

// A name may be as long as the file, and stand for any number of lines and passages. So it's
// shared and not copied, and speakers are told apart by their numbers.
pub data Speaker { number: Size, name: Frozen<Text> }

// A word of a transcript, with its own times, and the `line` of its cue.
pub data PassageWord { text: Text, start: Millis, end: Millis, line: Int }

// `is_joined` says that only a timestamp parts the word from the one before.
pub data Piece { word: PassageWord, is_joined: Bool }

// A line of a cue's text that has words.
pub data Line {
  silent_above: List<Speaker>,  // Those who are named directly above it, in turns with no words.
  speaker: Speaker?,            // Whom its turn names.
  marks_change: Bool,           // It begins its turn, with a dash or >> that marks a new speaker.
  text: Text,                   // It has one space for each run of whitespace between its words.
  pieces: List<Piece>,
}

pub data CueLines {
  line: Int,
  start: Millis,
  end: Millis,
  lines: List<Line>,
  silent_below: List<Speaker>,  // Those who are named after the last word.
}

pub spec fn Line.words(self) -> [PassageWord] { @pieces.map(piece => piece.word) }

pub spec fn words_in(lines: [Line]) -> [PassageWord] { lines.flat_map(line => line.words()) }

// Words, with the line number of their cue.
pub spec fn numbered(words: [Word], line: Int) -> [PassageWord] {
  words.map(word => PassageWord { text: word.text, start: word.start, end: word.end, line })
}

pub fn divide(cues: [Cue]) -> List<CueLines> {
  // Each cue's lines have just its words, in order and with their times.
  claim result.size == cues.size
  claim every at, cue in cues {
    result[at].line == cue.line
      and result[at].start == cue.start
      and result[at].end == cue.end
      and words_in(result[at].lines) == numbered(cue.words(), cue.line)
  }

  var known = Map<Text, Speaker>(), divided = List<CueLines>()
  for cue in cues { divided.push(divide_cue(cue, edit known)) }
  divided
}

fn divide_cue(cue: Cue, edit known: Map<Text, Speaker>) -> CueLines {
  claim result.line == cue.line and result.start == cue.start and result.end == cue.end
  claim words_in(result.lines) == numbered(cue.words(), cue.line)

  var lines = List<Line>(), silent = List<Speaker>()
  for at, turn in cue.turns {
    invariant words_in(lines) == numbered(cue.turns[..at].flat_map(done => done.words()), cue.line)

    speaker = if turn.speaker is some(name) { some(speaker_named(name, edit known)) } else { none }
    var own = divide_turn(turn, speaker, cue.line)
    if edit own.first() is some(first) {
      first.silent_above = replace(edit silent, [])
    } else if speaker is some(named) {
      silent.push(named)
    }

    lines.append(own)
  }

  CueLines { line: cue.line, start: cue.start, end: cue.end, lines, silent_below: silent }
}

fn speaker_named(name: Text, edit known: Map<Text, Speaker>) -> Speaker {
  number = known.size
  known.get_or_insert_by(name, () => Speaker { number, name: Frozen.of(name) })
}

fn divide_turn(turn: Turn, speaker: Speaker?, cue_line: Int) -> List<Line> {
  claim words_in(result) == numbered(turn.words(), cue_line)

  whole = turn.text()
  var lines = List<Line>(), rest = whole[..]

  // The words are all of the text but its whitespace, so the two are read side by side.
  words = turn.words()
  spec all = words
  for at, Word { text, start, end } in take words {
    invariant words_in(lines) == numbered(all[..at], cue_line)

    (gap, others) = unicode.split_prefix_where(rest, char => char.is_space())
    rest = others.trim_prefix(text)
    word = PassageWord { text, start, end, line: cue_line }
    if not gap.has('\n') and edit lines.last() is some(line) {
      if not gap.is_empty() { line.text.push(' ') }
      line.text.add(text)
      line.pieces.push(Piece { word, is_joined: gap.is_empty() })
    } else {
      marks_change = lines.is_empty() and has_change_mark(whole)
      pieces: List<Piece> = [Piece { word, is_joined: false }]
      lines.push(Line { silent_above: [], speaker, marks_change, text, pieces })
    }
  }

  lines
}

// Gathers the words of a track's cues into passages.

import ./cue_lines { CueLines, Line, PassageWord, Piece, Speaker, words_in }
import ./extents { is_extent }
import ./times { Millis }
import ./warnings { Warning }

// A word that starts this long after a passage's end begins a new one.
const pause: Millis = 3000

// What one speaker says without a break, in any number of cues.
pub type Passage {
  voice: Speaker?,
  pub readonly words: List<PassageWord>,
  pub readonly start: Millis,  // The earliest start of its words.
  pub readonly end: Millis,    // Their latest end.
  pub readonly text: Text,     // Its words, with a space between any but the parts of one word.
  offsets: List<Size>,         // Where each word begins in the text.
}
  claim not @words.is_empty() and is_extent(@start, @end, @words, 0, @words.size - 1)
  claim @offsets.size == @words.size and @offsets[0] == 0
  claim every at in 0..@offsets.size { appears_at(@text, @words[at].text, @offsets[at]) }

  // The text has nothing else, but for one space that may stand between two words.
  claim @text.size == @offsets[@words.size - 1] + @words[@words.size - 1].text.size
  claim every at in 1..@offsets.size {
    after = @offsets[at - 1] + @words[at - 1].text.size
    @offsets[at] == after or (@offsets[at] == after + 1 and @text[after] == ' ')
  }

  claim every a in 0..@offsets.size {
    every b in a..@offsets.size { @offsets[a] <= @offsets[b] }
  }

// Who speaks the passage, if that's known.
pub fn Passage.speaker(self) -> Str? { (try @voice).name.value[..] }

// Which word a byte of the text is in. A space counts with the word before it.
pub fn Passage.word_at(self, offset: Size) -> Size {
  claim result < @words.size and @has_byte_in(result, offset)

  @offsets.partition_point(begins => begins <= offset) - 1
}

pub spec fn Passage.has_byte_in(self, word: Int, offset: Int) -> Bool {
  0 <= word < @offsets.size
    and @offsets[word] <= offset
    and every later in word + 1..@offsets.size { offset < @offsets[later] }
}

fn Passage.new(take voice: Speaker?, take word: PassageWord) -> Passage {
  Passage { voice, start: word.start, end: word.end, text: word.text, words: [word], offsets: [0] }
}

fn Passage.add(edit self, piece: Piece) {
  if not piece.is_joined { @text.push(' ') }
  @offsets.push(@text.size)
  @text.add(piece.word.text)
  @start = min(@start, piece.word.start)
  @end = max(@end, piece.word.end)
  @words.push(piece.word)
}

pub spec fn passage_words(passages: [Passage]) -> [PassageWord] {
  passages.flat_map(passage => passage.words)
}

pub fn gather(cues: [CueLines], warnings: [Warning]) -> List<Passage> {
  claim passage_words(result) == cues.flat_map(cue => words_in(cue.lines))

  skipped = warnings.filter_map(warning => match warning.problem {
    :unreadable_timing(_) | :ends_before_start(_) => warning.line
    else => none
  })

  var passages = List<Passage>(), floor = Floor {}
  for position, cue in cues {
    invariant passage_words(passages) == cues[..position].flat_map(done => words_in(done.lines))

    spec earlier = passage_words(passages)

    // A skipped cue that shares a line with this one is in front of it.
    section = skipped.partition_point(line => line <= cue.line)
    for at, line in cue.lines {
      invariant passage_words(passages) == earlier + words_in(cue.lines[..at])

      floor.begin_line(line, section)
      add_line(edit passages, line, floor)
      floor.has_changed = false
    }

    for speaker in cue.silent_below { floor.give_to(speaker, section) }
  }

  passages
}

fn add_line(edit passages: List<Passage>, line: Line, floor: Floor) {
  claim passage_words(passages) == passage_words(old passages) + line.words()

  for at, piece in line.pieces {
    invariant passage_words(passages) == passage_words(old passages) + line.words()[..at]

    if not (at == 0 and floor.has_changed)
        and edit passages.last() is some(passage)
        and piece.word.start - passage.end < pause {
      passage.add(piece)
    } else {
      passages.push(Passage(floor.speaker, piece.word))
    }
  }
}

// Who is speaking. Skipped cues divide the file into sections, which count from 0.
type Floor {
  speaker: Speaker? = none,
  speaker_section: Size = 0,  // Where that speaker was last named or heard.
  word_section: Size = 0,     // Where the last word was.
  has_changed: Bool = false,  // The next word begins a passage.
}

fn Floor.give_to(edit self, speaker: Speaker, section: Size) {
  if @speaker?.number != speaker.number { @has_changed = true }
  @speaker = speaker
  @speaker_section = section
}

fn Floor.begin_line(edit self, line: Line, section: Size) {
  for speaker in line.silent_above { @give_to(speaker, section) }
  if line.speaker is some(speaker) {
    @give_to(speaker, section)
  } else if line.marks_change {
    @speaker = none
    @has_changed = true
  }

  // Anyone may have spoken in a cue that was skipped.
  if section != @word_section {
    if section != @speaker_section { @speaker = none }
    @has_changed = true
  }

  @speaker_section = section
  @word_section = section
}

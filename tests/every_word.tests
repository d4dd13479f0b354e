// Writes files in which no two spoken words are the same, so that each word can be followed into a
// cue or a warning.

import timedtext { Track, format_time, parse }
import ./helpers { warned_texts }

// A word is its position in the file, between these.
table Spelling | front: Str    | back: Str {
  lower        | "w"           | "x"
  capitalized  | "W"           | "x"
  accented     | "é"           | "ß"
  number       | "77"          | "88"
  address      | "http://host" | ".org"
}

table Markup | written: Str {
  italic     | "<i>"
  italic_end | "</i>"
  color      | "<font color=red>"
  color_end  | "</font>"
  override   | `{\an8}`
  reference  | "&amp;"
  less_than  | "< "
  arrow      | "--> "
  dash       | "- "
  voice      | "<v Ann>"
  voice_end  | "</v>"
  label      | "ANN: "
  bracketed  | "[Ann]: "
  timestamp  | "<00:00.500>"
  break_tag  | "<br>"
  line_end   | "\n"
}

type Piece = word(Spelling) | markup(Markup)

type CueDraft { has_number: Bool, has_settings: Bool, pieces: List<Piece>, has_blank_line: Bool }

// A file is a list of these. Damage falls between them, so that a word is whole or is gone.
type Atom { text: Text, is_word: Bool = false }

fn add_characters(edit atoms: List<Atom>, text: Str) {
  for char in text.chars { atoms.push(Atom { text: "{char}" }) }
}

fn write(is_headed: Bool, drafts: [CueDraft]) -> List<Atom> {
  var atoms = List<Atom>()
  if is_headed { atoms.push(Atom { text: "WEBVTT\n\n" }) }
  for at, draft in drafts {
    if draft.has_number { add_characters(edit atoms, "{at + 1}\n") }
    add_characters(edit atoms, "{format_time(at * 1000)} --> {format_time(at * 1000 + 900)}")
    add_characters(edit atoms, if draft.has_settings { " align:start\n" } else { "\n" })
    for position, piece in draft.pieces {
      match piece {
        :word(spelling) => {
          text = "{spelling.front}{atoms.size.zero_pad(5)}{spelling.back}"
          atoms.push(Atom { text, is_word: true })
          if draft.pieces.get(position + 1) is some(next)
              and next is not :markup(:line_end | :break_tag) {
            add_characters(edit atoms, " ")
          }
        }
        :markup(markup) => add_characters(edit atoms, markup.written)
      }
    }

    add_characters(edit atoms, if draft.has_blank_line { "\n\n" } else { "\n" })
  }

  atoms
}

// Each number picks a place, from those where such damage can be.
type Damage =
  | lose_line_break(u16)
  | line_break_to_space(u16)
  | double_line_break(u16)
  | add_line_break(u16)
  | lose_line(u16)
  | cut_short(u16)

fn apply(edit atoms: List<Atom>, damage: Damage) {
  breaks = List.filled_by(atoms.size, at => at).filter(at => atoms[at].text == "\n")
  if breaks.is_empty() { return }

  match damage {
    :lose_line_break(pick) => _ = atoms.remove(breaks[Int(pick) % breaks.size])
    :line_break_to_space(pick) => atoms[breaks[Int(pick) % breaks.size]].text = " "
    :double_line_break(pick) => atoms.insert(breaks[Int(pick) % breaks.size], Atom { text: "\n" })
    :add_line_break(pick) => atoms.insert(Int(pick) % atoms.size, Atom { text: "\n" })
    :lose_line(pick) => {
      line = Int(pick) % breaks.size
      atoms.remove_range(if line == 0 { 0 } else { breaks[line - 1] + 1 }, breaks[line] + 1)
    }
    :cut_short(pick) => atoms.truncate(atoms.size - Int(pick) % atoms.size)
  }
}

// Two rules take a word for something else, with no warning. Both are told from the file's own
// lines here, so that the reader can't excuse a loss by putting the word in a label or a name.
fn is_taken_by_rule(track: Track, lines: [Str], word: Str) -> Bool {
  track.cues.any(cue => {
    at = cue.line - 2

    // A line directly above a timing line is its label if it's a number, or if it's a headed file's
    // and has a blank line above it.
    is_label = cue.label is some(label)
      and label.contains(word)
      and lines[at].trim() == label
      and (label.bytes.all(byte => byte.is_digit())
        or (track.format == :headed and lines[at - 1].is_blank()))

    // Capitalized words in front of a label, on its line, look like the rest of the name.
    is_name = cue.speakers().any(name => name.contains(word) and not name.has('\n'))
      and lines.any(
        line => line.cut_text(word).1 is some(after) and after.cut_text("<br>").0.has(':')
      )

    is_label or is_name
  })
}

fn expect_every_word(atoms: [Atom]) {
  file = atoms.map(atom => atom.text).join("")
  lines = file.split('\n').list()
  track = parse(file)
  spoken = track.cues.map(cue => cue.text()).join("\n")
  timed = track.cues.flat_map(cue => cue.words()).map(word => word.text).join(" ")
  warned = warned_texts(track).join("\n")

  var lost = List<Text>(), repeated = List<Text>()
  for atom in atoms.filter(atom => atom.is_word) {
    count = spoken.count(atom.text)
    expect timed.count(atom.text) == count
    if count > 1 { repeated.push(atom.text) }
    if count == 0
        and not warned.contains(atom.text)
        and not is_taken_by_rule(track, lines, atom.text) {
      lost.push(atom.text)
    }
  }

  expect (file, lost, repeated) == (file, [], [])
}

test "each word of a damaged file ends up in one cue or in a warning" (
  is_headed: Bool,
  drafts: List<CueDraft>,
  damages: List<Damage>,
) {
  var atoms = write(is_headed, drafts)
  expect_every_word(atoms)
  for damage in damages {
    apply(edit atoms, damage)
    expect_every_word(atoms)
  }
}

test "so does a word in front of any two kinds of markup, whichever line break is damaged" {
  spelling = each(Spelling.all)
  first = each(Markup.all)
  for second in Markup.all {
    pieces: List<Piece> = [:word(spelling), :markup(first), :markup(second), :word(spelling)]
    draft = CueDraft { has_number: false, has_settings: false, pieces, has_blank_line: true }
    atoms = write(true, [draft])
    expect_every_word(atoms)
    for pick in u16(0)..3 {
      for damage in [
        Damage.lose_line_break(pick),
        :line_break_to_space(pick),
        :double_line_break(pick),
      ] {
        var damaged = copy atoms
        apply(edit damaged, damage)
        expect_every_word(damaged)
      }
    }
  }
}

// Checks the numbers of a numbered file. They only lead to warnings, and never decide what's a cue.

import unicode
import ./blocks { Block }
import ./warnings { Warning, warn }

pub fn check_numbering(lines: [Str], blocks: [Block], edit warnings: List<Warning>) {
  require every block in blocks { block.end <= lines.size }

  // Many transcripts have no numbers at all, and that isn't damage.
  if not blocks.any(block => block.has_label()) { return }

  // An offset is a cue's number less its position. After a wrong number the count may go on from
  // either that one or the ones before it, so both offsets are accepted, and one slip is one
  // warning.
  var agreed_offset: Int? = none, latest_offset: Int? = none
  for position, block in blocks {
    if not block.has_label() {
      warn(edit warnings, block.timing, :missing_number)
      continue
    }

    label = unicode.trim(lines[block.first])
    number = label.bytes.parse_digits(10) else {
      warn(edit warnings, block.first, :unreadable_number(label))
      continue
    }

    offset = number - position
    if agreed_offset is none or agreed_offset == offset or latest_offset == offset {
      agreed_offset = offset
    } else {
      warn(edit warnings, block.first, :number_out_of_sequence(number))
    }

    latest_offset = offset
  }
}

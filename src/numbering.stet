// Checks the numbers of a numbered file. They only lead to warnings, and never decide what's a cue.

import unicode
import ./blocks { Block }
import ./warnings { ReadingLog }

pub fn check_numbering(lines: [Str], blocks: [Block], edit log: ReadingLog) {
  require every block in blocks { block.end <= lines.size }

  claim (old log.warnings).is_prefix_of(log.warnings)

  // Many transcripts have no numbers at all, and that isn't damage.
  has_numbers = blocks.any(block => {
    block.has_cue_label() and unicode.trim(lines[block.first]).bytes.all(byte => byte.is_digit())
  })

  // An offset is a cue's number less its position. After a wrong number the count may go on from
  // either that one or the ones before it, so both offsets are accepted, and one slip is one
  // warning.
  var agreed_offset: Int? = none, latest_offset: Int? = none
  for position, block in blocks {
    if not block.has_cue_label() {
      if has_numbers { log.warn(block.timing, :missing_number) }
      continue
    }

    label = unicode.trim(lines[block.first])
    number = label.bytes.parse_digits(10) else {
      log.warn(block.first, :unreadable_number(label))
      continue
    }

    offset = number - position
    if agreed_offset is none or agreed_offset == offset or latest_offset == offset {
      agreed_offset = offset
    } else {
      log.warn(block.first, :number_out_of_sequence(number))
    }

    latest_offset = offset
  }
}

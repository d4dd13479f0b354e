// Says what each of a file's lines is.

import unicode
import ./damaged_timings { is_damaged_timing }
import ./spellings { Respelled, has_arrow, may_start_with_time }
import ./timings { may_be_timing, read_timing }

pub type Kind =
  | blank
  | padding  // Spaces directly below a timing line, as automatic captions write.
  | number   // Only digits.
  | timing   // A timing line, whether or not it can be read.
  | text
  | aside         // Part of a header, a comment, a style sheet or a region.
  | stray_header  // Part of a later segment's header that has no blank line above it.

pub spec fn is_blank(line: Str) -> Bool { unicode.trim(line).size == 0 }

// Whether a line holds only a number.
pub spec fn is_number(line: Str) -> Bool {
  not is_blank(line) and every byte in unicode.trim(line).bytes { '0' <= byte <= '9' }
}

// Whether a line holds what its kind says.
pub spec fn is_of_kind(line: Str, kind: Kind) -> Bool {
  match kind {
    :blank | :padding => is_blank(line)
    :number => is_number(line)
    :timing => may_be_timing(line)
    :text | :stray_header => not is_blank(line) and not is_number(line)
    :aside => not is_blank(line)
  }
}

pub fn classify(lines: [Str]) -> List<Kind> {
  claim result.size == lines.size
  claim every at in 0..lines.size {
    is_of_kind(lines[at], result[at]) and result[at] is not :aside | :stray_header
  }

  claim every at in 0..lines.size {
    if read_timing(lines[at]) is not none { result[at] == :timing }
  }

  var kinds = List<Kind>()
  for at, line in lines {
    is_meant = is_meant_as_timing(kinds, line, below: lines.get(at + 1) else "")
    kind = if is_meant { :timing } else { kind_of(line) }

    // If padding counted as a blank line, the speech below it could pass for a comment or a label.
    is_padding = kind == :blank and not line.is_empty() and kinds.last() == :timing
    kinds.push(if is_padding { :padding } else { kind })
  }

  kinds
}

// Where a timing line belongs, an arrow is enough to show that one was meant.
fn is_meant_as_timing(above: [Kind], line: Str, below: Str) -> Bool {
  claim if result { may_be_timing(line) }

  if above is not [] | [:number] | [.., :blank] | [.., :blank, :number] { return false }
  if line.contains("-->") { return true }
  if not (has_arrow(unicode.trim(line)) and Respelled(line).text.contains("-->")) { return false }

  // WebVTT lets a cue's name have any arrow but the usual one.
  above.last() == :number or kind_of(below) != :timing
}

fn kind_of(line: Str) -> Kind {
  claim is_of_kind(line, result) and result is not :aside | :stray_header
  claim if read_timing(line) is not none { result == :timing }

  if read_timing(line) is not none { return :timing }

  text = unicode.trim(line)
  if text.is_empty() { return :blank }
  if text.bytes.all(byte => byte.is_digit()) { return :number }
  if not (has_arrow(text) or may_start_with_time(text)) { return :text }

  // Respelling joins two times that have only a colon and a space between them.
  if is_damaged_timing(text) or is_damaged_timing(Respelled(text).text) { :timing } else { :text }
}

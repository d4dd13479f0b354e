// What a WebVTT file has besides cues: its header, comments, style sheets and regions.

import unicode
import ./damaged_timings { has_time_after_arrow }
import ./line_kinds { Kind, is_blank, is_number, is_of_kind }
import ./lines { spaces }
import ./timings { read_timing }

const signature = "WEBVTT"

pub fn is_headed(lines: [Str]) -> Bool {
  lines.first_where(line => not unicode.trim(line).is_empty()) is some(first)
    and first_word(first) == signature
}

// Marks the lines of a headed file that aren't part of any cue. An aside ends at a blank line, or
// at the next cue if that blank line is missing.
pub fn mark_asides(lines: [Str], edit kinds: [Kind]) {
  require lines.size == kinds.size
  proved require every at in 0..lines.size {
    is_of_kind(lines[at], kinds[at]) and kinds[at] != :aside
  }

  proved require every at in 0..lines.size {
    if read_timing(lines[at]) is not none { kinds[at] == :timing }
  }

  claim every at in 0..lines.size { is_of_kind(lines[at], kinds[at]) }
  claim every at in 0..lines.size {
    if kinds[at] == :aside { may_be_aside(lines, at) }
  }

  claim every at in 0..lines.size {
    if kinds[at] == :stray_header { (old kinds)[at] == :stray_header }
  }

  // No aside takes the number of a cue below it.
  claim every at in 1..lines.size {
    if kinds[at] == :timing { kinds[at - 1] != :aside or (old kinds)[at - 1] != :number }
  }

  // No aside swallows the timing line of a cue below it.
  claim every at in 0..lines.size {
    if (old kinds)[at] == :timing and not opens_aside(lines[at]) { kinds[at] == :timing }
  }

  var is_in_aside = false
  for at, line in lines {
    invariant is_in_aside == (at > 0 and kinds[at - 1] == :aside)

    prove if opens_aside(line) { not is_blank(line) and not is_number(line) } by {
      opener_is_text(line)
    }

    // A comment with an arrow isn't a timing line after all, so the spaces below it aren't padding.
    if is_in_aside and kinds[at] == :padding { kinds[at] = :blank }

    if (at == 0 or kinds[at - 1] == :blank) and opens_aside(line) and not hides_cue(lines, at) {
      is_in_aside = true
    } else if kinds[at..] is [:blank, ..] | [:timing, ..] | [:number, :timing, ..] {
      is_in_aside = false
    }

    if is_in_aside { kinds[at] = :aside }
  }
}

// Marks each header that's directly below speech, as it is where segments were joined with no blank
// line between them. Only the bare signature begins one, and not on a cue's first line, since a
// lecture may speak of it.
pub fn mark_stray_headers(lines: [Str], edit kinds: [Kind]) {
  require lines.size == kinds.size
  proved require every kind in kinds { kind != :stray_header }

  claim every at in 0..lines.size {
    if kinds[at] == :stray_header {
      (old kinds)[at] == :text and may_be_stray_header(lines, kinds, at)
    } else {
      kinds[at] == (old kinds)[at]
    }
  }

  for at in 1..lines.size {
    if kinds[at] != :text { continue }

    is_first = kinds[at - 1] is :text | :number and lines[at].trim() == signature
    if is_first or kinds[at - 1] == :stray_header { kinds[at] = :stray_header }
  }
}

pub spec fn may_be_stray_header(lines: [Str], kinds: [Kind], at: Int) -> Bool {
  0 < at < min(lines.size, kinds.size)
    and (lines[at].trim() == "WEBVTT" or kinds[at - 1] == :stray_header)
}

// Whether a line is in a paragraph whose first line opens an aside, and above any timing line
// there.
pub spec fn may_be_aside(lines: [Str], at: Int) -> Bool {
  decreases max(at, 0)

  if not (0 <= at < lines.size) or is_blank(lines[at]) { return false }
  if at == 0 or is_blank(lines[at - 1]) {
    opens_aside(lines[at])
  } else {
    read_timing(lines[at]) is none and may_be_aside(lines, at - 1)
  }
}

// Whether a line would be part of a comment or a header, if it stood below lines of these kinds.
pub fn would_be_aside(above: [Kind], line: Str, is_headed: Bool) -> Bool {
  if not is_headed {
    return first_word(line) == signature and above.find_last_where(kind => kind != :blank) is none
  }

  match above {
    [] | [.., :blank] => opens_aside(line)
    [.., :aside | :stray_header] | [.., :aside, :number] => true
    [.., :text | :number] => line.trim() == signature
    else => false
  }
}

// A header may come again, where the segments of a stream were joined.
pub fn opens_aside(line: Str) -> Bool {
  claim if result {
    ["WEBVTT", "NOTE", "STYLE", "REGION"].any(opener => line.trim().starts_with(opener))
  }

  word = first_word(line)
  word == signature or word == "NOTE" or line.trim() is "STYLE" | "REGION"
}

// Whether a cue seems to have run into the first line of an aside. That makes it a damaged timing
// line, so the cue isn't dropped without a warning. A comment of one line may just speak of a cue.
fn hides_cue(lines: [Str], at: Size) -> Bool {
  require at < lines.size

  is_one_line = unicode.trim(lines.get(at + 1) else "").is_empty()
  has_time_after_arrow(lines[at]) and not (is_one_line and first_word(lines[at]) == "NOTE")
}

proof fn opener_is_text(line: Str) {
  require opens_aside(line)

  claim not is_blank(line) and not is_number(line)

  prove unicode.trim(line).bytes.has(line.trim()[0])
}

fn first_word(line: Str) -> Str { line.trim().cut_in(spaces).0 }

// Returns the header's lines, once the asides are marked.
pub fn read_header(lines: [Str], kinds: [Kind]) -> List<Text> {
  require lines.size == kinds.size

  var header = List<Text>()
  for at, kind in kinds {
    if kind == :aside {
      header.push(lines[at].trim())
    } else if kind != :blank or not header.is_empty() {
      break
    }
  }

  header
}

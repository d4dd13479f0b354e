// What a WebVTT file has besides cues: its header, comments, style sheets and regions.

import unicode
import ./lines { Kind, spaces }

const signature = "WEBVTT"

pub fn is_headed(lines: [Str]) -> Bool {
  lines.first_where(line => not unicode.trim(line).is_empty()) is some(first)
    and first_word(first) == signature
}

// Marks the lines of a headed file that aren't part of any cue. An aside ends at a blank line, or
// at the next cue if that blank line is missing.
pub fn mark_asides(lines: [Str], edit kinds: [Kind]) {
  require lines.size == kinds.size

  // No aside swallows the timing line of a cue below it.
  claim every at in 0..lines.size {
    if (old kinds)[at] == :timing and not opens_aside(lines[at]) { kinds[at] == :timing }
  }

  var is_in_aside = false
  for at, line in lines {
    // A comment with an arrow isn't a timing line after all, so the spaces below it aren't padding.
    if is_in_aside and kinds[at] == :empty_row { kinds[at] = :blank }

    if (at == 0 or kinds[at - 1] == :blank) and opens_aside(line) {
      is_in_aside = true
    } else if kinds[at..] is [:blank, ..] | [:timing, ..] | [:number, :timing, ..] {
      is_in_aside = false
    }

    if is_in_aside { kinds[at] = :aside }
  }
}

// A header may come again, where the segments of a stream were joined.
pub fn opens_aside(line: Str) -> Bool {
  claim if result {
    ["WEBVTT", "NOTE", "STYLE", "REGION"].any(opener => line.trim().starts_with(opener))
  }

  word = first_word(line)
  word == signature or word == "NOTE" or line.trim() is "STYLE" | "REGION"
}

fn first_word(line: Str) -> Str { line.trim().cut_in(spaces).0 }

// Returns the header's lines, once the asides are marked.
pub fn read_header(lines: [Str], kinds: [Kind]) -> List<Text> {
  require lines.size == kinds.size

  var header = List<Text>()
  for at, kind in kinds {
    if kind == :aside {
      header.push(lines[at].trim())
    } else if kind != :blank or not header.is_empty() {
      break
    }
  }

  header
}

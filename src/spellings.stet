// The other ways that a timing line's colons and arrow are spelled. Translation tools and word
// processors write "00: 00: 05,000 → 00：00：08,000".

import unicode
import ./times { digits }

// How an arrow ends.
const arrows: List<Text> = ["->", "→", "–>", "—>", "-&gt;", "–&gt;", "—&gt;"]

// The first byte of →, – and —.
const punctuation_lead = 0xe2

pub fn has_arrow(text: Str) -> Bool {
  // Every line is asked this, so most are ruled out with less work.
  if not (text.has('-') or text.bytes.has(punctuation_lead)) { return false }

  arrows.any(arrow => text.contains(arrow))
}

// Whether text starts with digits and a colon, as a time does in any spelling.
pub fn may_start_with_time(text: Str) -> Bool {
  rest = text.trim_start_chars(digits)
  rest.size < text.size and (rest.starts_with(":") or rest.starts_with("："))
}

// Text with its colons, dashes and arrows spelled the usual way, so that the rules for timing lines
// need to know only that one. Speech is never taken from it, but from what was written.
pub type Respelled {
  written: Str,
  pub readonly text: Text,
  origins: List<Size>?,  // Where each byte of `text` comes from in `written`, if they may differ.
}

pub fn Respelled.new(written: Str) -> Respelled {
  if is_usually_spelled(written) { return Respelled { written, text: written, origins: none } }

  var text = "", origins = List<Size>(), rest = written
  loop {
    decreases rest.size

    origin = written.size - rest.size
    match rest.next_char() else break {
      '→' => text.add("-->")
      '–' | '—' => text.add("--")
      '&' if rest.starts_with("gt;") => {
        text.push('>')
        rest = rest.trim_prefix("gt;")
      }
      ':' | '：' => {
        field = unicode.split_prefix_where(rest, char => char.is_space()).1
        if text.bytes.last() is '0'..='9' and field.get(0) is '0'..='9' { rest = field }
        text.push(':')
      }
      other => text.push_char(other)
    }

    origins.grow_to(text.size, origin)
  }

  Respelled { written, text, origins }
}

pub fn is_usually_spelled(text: Str) -> Bool {
  text.bytes.is_ascii() and not (text.has('&') or text.contains(": ") or text.has_controls())
}

// Where an offset in `text` is in what was written.
pub fn Respelled.origin(self, offset: Size) -> Size {
  origins = @origins else return offset
  origins.get(offset) else @written.size
}

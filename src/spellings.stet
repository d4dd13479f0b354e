// The other ways that a timing line's colons and arrow are spelled. Translation tools and word
// processors write "00: 00: 05,000 → 00：00：08,000".

import unicode

// How an arrow ends, if not in "->".
const other_arrows: List<Text> = ["→", "–>", "—>", "-&gt;", "–&gt;", "—&gt;"]

pub fn has_arrow(text: Str) -> Bool {
  text.contains("->")
    or ((text.has('&') or not text.bytes.is_ascii())
      and other_arrows.any(arrow => text.contains(arrow)))
}

// Whether text starts with a digit and has a colon, as a time does in any spelling.
pub fn may_start_with_time(text: Str) -> Bool {
  text.get(0) is '0'..='9' and (text.has(':') or text.contains("："))
}

// Text with its colons, dashes and arrows spelled the usual way, so that the rules for timing lines
// need to know only that one. Speech is never taken from it, but from what was written.
pub type Respelled {
  written: Str,
  pub readonly text: Text,
  origins: List<Size>,  // Where each byte of `text` comes from in `written`.
}
  claim every origin in @origins { @written.is_boundary(origin) }

pub fn Respelled.new(written: Str) -> Respelled {
  var text = "", origins = List<Size>(), rest = written
  loop {
    decreases rest.size

    origin = written.size - rest.size
    match rest.next_char() else break {
      '→' => text.add("-->")
      '–' | '—' => text.add("--")
      '&' if rest.starts_with("gt;") => {
        text.push('>')
        rest = rest.trim_prefix("gt;")
      }
      ':' | '：' => {
        field = unicode.split_prefix_where(rest, char => char.is_space()).1
        if text.bytes.last() is '0'..='9' and field.get(0) is '0'..='9' { rest = field }
        text.push(':')
      }
      other => text.push_char(other)
    }

    origins.grow_to(text.size, origin)
  }

  Respelled { written, text, origins }
}

// Where an offset in `text` is in what was written.
pub fn Respelled.origin(self, offset: Int) -> Size { @origins.get(offset) else @written.size }

// A cue, as callers see it.

import ./times { Millis }

pub data Cue {
  line: Int,     // Where its timing line is in the file, counting from 1.
  label: Text?,  // Its number or name, as written.
  start: Millis,
  end: Millis,
  settings: Map<Text, Text>,  // What follows its end time, such as "align" and "start".
  raw: Text,                  // Its lines as written, without the blank ones.
  spans: List<Span>,
} where start <= end

// A stretch of text in one style. The text is decoded, so escape it before you put it in HTML.
pub data Span { text: Text, style: Style }

pub data Style {
  bold: Bool = false,
  italic: Bool = false,
  underline: Bool = false,
  strikethrough: Bool = false,
  ruby_text: Bool = false,  // It gives the reading of the text before it.
  color: Text? = none,      // Letters and digits in lower case, such as "red" or "#ff8800".
}

// The spoken text, without its tags.
pub fn Cue.text(self) -> Text { @spans.map(span => span.text).join("") }

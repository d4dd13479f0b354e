// Reads what follows a timing line's end time, such as "align:start".

import ./lines { spaces }

// `trailing_speech` is what's left after the settings, which is speech that lost its line break. If
// they aren't all usual, some of that speech may have been taken for a setting or for the end of
// one.
pub data Settings { values: Map<Text, Text>, are_usual: Bool, trailing_speech: Str }

const number_characters = ascii_set("0123456789-.")

const alignments: List<Text> = [
  "start", "center", "middle", "end", "left", "right", "line-left", "line-right", "auto",
]

pub fn read_settings(rest: Str) -> Settings {
  var values = Map<Text, Text>(), are_usual = true, left = rest
  while not left.is_empty() {
    decreases left.size

    (word, others) = left.cut_in(spaces)
    (name, some(value)) = word.cut(':') else break
    if value.is_empty() or not (name.get(0) is some(first) and first.is_letter()) { break }
    values[name] = value
    if not is_usual(name, value) { are_usual = false }
    left = (others else "").trim_start()
  }

  Settings { values, are_usual, trailing_speech: left }
}

// The settings of WebVTT, and the corners of SubRip's box.
fn is_usual(name: Str, value: Str) -> Bool {
  match name {
    "align" => alignments.has(value)
    "line" | "position" | "size" => {
      (amount, alignment) = value.cut(',')
      is_amount(amount) and alignments.has(alignment else "start")
    }
    "vertical" => value is "rl" | "lr"
    "region" => true
    "X1" | "X2" | "Y1" | "Y2" => is_amount(value)
    else => false
  }
}

fn is_amount(text: Str) -> Bool {
  text == "auto" or text.trim_suffix("%").bytes.all(byte => number_characters.has(byte))
}

// Splits a line of a cue into text and tags. Only known tags count, since people also write
// "a < b", "<inaudible>" and "\frac{\alpha}{2}" in captions, and those are text.

import html
import ./lines { spaces }
import ./times { Millis, read_time }

pub type Effect = bold | italic | underline | strikethrough

// One line can't show whether a reading is closed. So here none is, and all text is spoken, until
// rows.stet has seen the whole cue.
pub type Token =
  | text(Text, is_spoken: Bool)
  | line_break
  | effect(Effect, is_on: Bool)
  | ruby_start
  | reading_start(is_closed: Bool)
  | reading_end
  | color_start(Text?)  // With none, the tag has no color, but still has an end to match.
  | color_end
  | voice(Text?)   // With none, the speaker is no longer known.
  | time(Millis?)  // With none, the timestamp can't be read.

const markup_starts = ascii_set("<\{&")
const angle_brackets = ascii_set("<>")
const braces = ascii_set("\{}")
const value_ends = ascii_set("\"' \t")

// The classes that WebVTT gives a color.
const color_classes: List<Text> = [
  "white", "lime", "cyan", "red", "yellow", "magenta", "blue", "black",
]

// The size of "lightgoldenrodyellow", the longest name of a color in CSS.
const max_color_size = 20

pub fn tokenize(line: Str) -> List<Token> {
  var tokens = List<Token>(), text = "", rest = line
  while rest.bytes.find_in(markup_starts) is some(at) {
    decreases rest.size

    text.add(rest[..at])
    opener = rest[at]
    rest = rest[at + 1..]
    if opener == '&' and read_entity(rest) is some((decoded, after)) {
      text.add(decoded)
      rest = after
    } else if read_markup(opener, rest) is some((found, after)) {
      if not text.is_empty() { tokens.push(:text(replace(edit text, ""), is_spoken: true)) }
      tokens.append(found)
      rest = after
    } else {
      text.push_char(Char(opener))
    }
  }

  text.add(rest)
  if not text.is_empty() { tokens.push(:text(text, is_spoken: true)) }
  tokens
}

// HTML also takes some names without their semicolon, which would spoil "?a=1&copy=2".
fn read_entity(rest: Str) -> (Text, Str)? {
  (decoded, size) = try html.parse_reference(rest, false)
  if rest[size - 1] != ';' { return none }
  (decoded, try rest.slice(size, rest.size))
}

fn decode_entities(text: Str) -> Text {
  var decoded = ""
  for at, part in text.split('&').list() {
    if at == 0 {
      decoded.add(part)
    } else if read_entity(part) is some((entity, after)) {
      decoded.add(entity + after)
    } else {
      decoded.add("&" + part)
    }
  }

  decoded
}

// Each search stops at the next opener too, so a line full of them is read in linear time.
fn read_markup(opener: u8, rest: Str) -> (List<Token>, Str)? {
  if opener == '<' and rest.bytes.find_in(angle_brackets) is some(end) and rest[end] == '>' {
    return (try read_tag(rest[..end]), rest[end + 1..])
  }

  if opener == '{' and rest.bytes.find_in(braces) is some(end) and rest[end] == '}' {
    return (try read_overrides(rest[..end]), rest[end + 1..])
  }

  none
}

// Reads what's between < and >, such as "/i", "c.yellow", "font color=red" or "00:01.500".
fn read_tag(inside: Str) -> List<Token>? {
  // Each <br> costs a row, so its usual spelling is spared the work below.
  if inside == "br" { return [:line_break] }
  if looks_like_timestamp(inside) { return [:time(read_time(inside))] }

  is_start = not inside.starts_with("/")
  (head, tail) = inside.trim_prefix("/").cut_in(spaces)

  // An address such as <s.lee@example.edu> would pass for a tag with classes.
  if head.has('@') { return none }

  (written_name, classes) = head.cut('.')
  name = written_name.lower_ascii()
  annotation = (tail else "").trim()
  if effect_named(name) is some(effect) and annotation.is_empty() {
    return [:effect(effect, is_start)]
  }

  match (name[..], is_start, annotation) {
    ("font", true, _) => [:color_start(font_color(annotation))]
    ("c", true, "") => [:color_start(class_color(classes else ""))]
    ("font" | "c", false, "") => [:color_end]
    ("v", true, _) if not annotation.is_empty() => [:voice(decode_entities(annotation))]
    ("v", _, "") => [:voice(none)]
    ("br" | "br/", true, "" | "/") => [:line_break]
    ("ruby", true, "") => [:ruby_start]
    ("rt", true, "") => [:reading_start(is_closed: false)]
    ("rt" | "ruby", false, "") => [:reading_end]  // </ruby> may stand in for </rt>.
    ("lang", _, _) => []
    else => none
  }
}

fn looks_like_timestamp(inside: Str) -> Bool {
  inside.get(0) is '0'..='9' and inside.has(':') and inside.bytes.find_in(spaces) is none
}

table effect_named(name: Str) -> Effect? {
  "b" or "strong" => :bold
  "i" or "em"     => :italic
  "u"             => :underline
  "s"             => :strikethrough
  else            => none
}

// A player may put the color in a style sheet, so it's only ever a word or a hex code.
fn font_color(attributes: Str) -> Text? {
  lowered = attributes.lower_ascii()
  color = try attribute_value(lowered, "color")
  word = color.trim_prefix("#")
  is_plain = word.bytes.all(byte => byte.is_letter() or byte.is_digit())
  if is_plain and 1 <= word.size <= max_color_size { color } else { none }
}

// Between two = signs stand one attribute's value and then the next one's name.
fn attribute_value(attributes: Str, name: Str) -> Str? {
  from attributes

  var is_wanted = false
  for part in attributes.split('=') {
    if is_wanted {
      // A second quote ends the value, even if it's still empty.
      value = part.trim_start()
      unquoted = value.strip_prefix("\"") else value.trim_prefix("'")
      return unquoted.trim_start().cut_in(value_ends).0
    }

    is_wanted = part.words().last() == name
  }

  none
}

fn class_color(classes: Str) -> Text? {
  try classes.split('.').list().last_where(class => color_classes.has(class))
}

// Reads what's between braces, such as "\an8" or "\i1\b1". SubRip files borrow these from the
// SubStation format. Those that place the cue are dropped.
fn read_overrides(inside: Str) -> List<Token>? {
  var tokens = List<Token>()
  for command in (try inside.strip_prefix("\\")).split('\\') {
    match command.bytes {
      [_, '0' | '1'] if effect_named(command.first_bytes(1)) is some(effect) =>
        tokens.push(:effect(effect, command.ends_with("1")))
      ['a', 'n', '1'..='9'] | ['a', '1'..='9'] | ['p', 'o', 's', '(', .., ')'] => {}
      else => return none
    }
  }

  tokens
}

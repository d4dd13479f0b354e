// Decodes a cue's lines into styled spans. No tag reaches past the end of its cue.

import ./cues { Span, Style }
import ./tags { Effect, Token, tokenize }

pub type Speech {
  spans: List<Span> = [],
  style: Style = Style {},
  outer_colors: List<Text?> = [],  // The color to go back to when each open tag ends.
}

pub fn Speech.new() -> Speech { Speech {} }

pub fn Speech.add_line(edit self, line: Str) {
  tokens = tokenize(line)
  plain = plain_text(tokens)

  // What's spoken is found in the plain text, since tags may stand anywhere around it.
  first = plain.size - plain.trim_start().size
  end = plain.trim_end().size
  if first < end and not @spans.is_empty() { @add_text("\n") }

  var at = 0
  for token in tokens {
    match token {
      :text(text) => {
        @add_text(part_of(plain, max(at, first), min(at + text.size, end)))
        at += text.size
      }
      :effect(effect, is_on) => set_effect(edit @style, effect, is_on)
      :color_start(color) => {
        @outer_colors.push(@style.color)
        if color is not none { @style.color = color }
      }
      :color_end => if @outer_colors.pop() is some(outer) { @style.color = outer }
    }
  }
}

pub fn Speech.finish(take self) -> List<Span> { @spans }

fn Speech.add_text(edit self, text: Str) {
  if text.is_empty() { return }

  if edit @spans.last() is some(last) and last.style == @style {
    last.text.add(text)
  } else {
    @spans.push(Span { text, style: @style })
  }
}

fn plain_text(tokens: [Token]) -> Text {
  var plain = ""
  for token in tokens {
    if token is :text(text) { plain.add(text) }
  }

  plain
}

fn part_of(plain: Str, first: Int, end: Int) -> Str {
  if first >= end { return "" }
  plain.slice(first, end) else panic("tokens and trimming both end between characters")
}

fn set_effect(edit style: Style, effect: Effect, is_on: Bool) {
  match effect {
    :bold => style.bold = is_on
    :italic => style.italic = is_on
    :underline => style.underline = is_on
    :strikethrough => style.strikethrough = is_on
    :ruby_text => style.ruby_text = is_on
  }
}

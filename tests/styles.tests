import timedtext { Style, parse }
import ./helpers { cue_with, file_with }

fn styled(text: Str) -> List<(Text, Style)> {
  cue_with(text).turns[0].spans.map(span => (span.text, span.style))
}

const plain = Style {}
const italic = Style { italic: true }

test "tags set the style, and leave the text" {
  expect styled("a <I>b <b.loud>c</i>d</b><u>e</u><s>f") == [
    ("a ", plain),
    ("b ", italic),
    ("c", Style { bold: true, italic: true }),
    ("d", Style { bold: true }),
    ("e", Style { underline: true }),
    ("f", Style { strikethrough: true }),
  ]
}

test "a style carries over a line break, but not into the next cue" {
  expect styled("<i> a \n b\n</i>") == [("a\nb", italic)]
  track = parse(file_with("<i>a\n\n") + file_with("b"))
  expect track.cues[1].turns[0].spans[0].style == plain
}

test "colors nest" {
  spans = styled(`<font face=x COLOR = "#FF8800">a<c.big.red>b<c>c</c></c>d</font></font>e`)
  orange = Style { color: "#ff8800" }
  expect spans == [("a", orange), ("bc", Style { color: "red" }), ("d", orange), ("e", plain)]
}

test "only the color attribute gives the color" {
  expect styled(`<font face="Color Sans" bgcolor=blue color='red'>a`)
    == [("a", Style { color: "red" })]
  expect styled(`<font bgcolor=blue>a`) == [("a", plain)]
  expect styled(`<font color="" face="Arial">a`) == [("a", plain)]
}

test "the attributes around a color don't change it" {
  others: List<Text> = ["", `face="Arial"`, `face=""`, "size=2", "bgcolor='blue'"]
  before = others[each(0..others.size)]
  after = others[each(0..others.size)]
  quote = each(`"`, "'")
  for (written, color) in [("red", "red"), (" red ", "red"), ("", "lime"), (" ", "lime")] {
    tag = "<font {before} color={quote}{written}{quote} {after}>"
    expect styled("<c.lime>{tag}a")[0].1.color == color
  }
}

test "a color can't carry anything else into a style sheet" {
  expect styled(`<font color="red;background:url(x)">a`) == [("a", plain)]
}

test "SubStation's overrides are read" {
  expect styled(`{\an8}{\pos(1,2)\i1}a{\i0}b`) == [("a", italic), ("b", plain)]
}

test "a ruby reading is marked" {
  spans = styled("<lang ja><ruby>字<rt>じ</ruby>だ</lang>")
  expect spans == [("字", plain), ("じ", Style { ruby_text: true }), ("だ", plain)]
}

test "character references and line breaks are decoded, once" {
  cue = cue_with("&lt;i&gt; &amp;amp; &#233;&nbsp;x<br/>y")
  expect cue.text() == "<i> &amp; é\u{a0}x\ny"
  expect cue.raw == "&lt;i&gt; &amp;amp; &#233;&nbsp;x<br/>y"
}

test "what only looks like markup is text" {
  text = each(
    "a < b > c",
    "<inaudible>",
    "x <b and y> z",
    "I <3 you",
    "Write to <s.lee@example.edu> today",
    "<i",
    "<>",
    "R&D",
    "?a=1&copy=2",
    "&unknown;",
    `\frac{\alpha}{b}`,
    `{\i1`,
    `{}`,
  )

  expect styled(text) == [(text, plain)]
}

test "no address in angle brackets is a tag, whatever it begins with" {
  initials = "abcdefghijklmnopqrstuvwxyzBS".char_list().map(letter => "{letter}")
  back = each("@example.edu", ".lee@example.edu", ".j.lee+talk@example.edu")
  for front in initials + ["br", "em", "font", "lang", "rt", "ruby", "strong"] {
    text = "a <{front}{back}> b"
    expect cue_with(text).turns.size == 1 and styled(text) == [(text, plain)]
  }
}

// Writes a cue one step at a time, and keeps track of what each word should come out as.

import timedtext { Style, format_time, parse }
import ./helpers { file_with }

type Person = ann | bo
type Second = Int where 1 <= it <= 9

type Step = word | italic(Bool) | bold(Bool) | timestamp(Second) | new_line | speaker(Person)

type Said { text: Text, speaker: Text?, style: Style, start: Int, end: Int }

test "each word has its speaker, its style and its times" (
  steps: List<Step>,
  uses_voice_tags: Bool,
) {
  var text = "", expected = List<Said>()
  var speaker: Text? = none, style = Style {}, now = 1000, first_untimed = 0
  for at, step in steps + [:word] {
    match step {
      :word => {
        text.add("é{at} ")
        expected.push(Said { text: "é{at}", speaker, style, start: now, end: 9000 })
      }
      :italic(is_on) => {
        text.add(if is_on { "<i>" } else { "</i>" })
        style.italic = is_on
      }
      :bold(is_on) => {
        text.add(if is_on { `{\b1}` } else { `{\b0}` })
        style.bold = is_on
      }
      :timestamp(second) => {
        text.add("<{format_time(second * 1000)}>")
        if second * 1000 < now { continue }

        now = second * 1000
        for edit said in expected[first_untimed..] { said.end = now }
        first_untimed = expected.size
      }
      :new_line => text.add("\n")
      :speaker(person) => {
        name = person.name.upper_ascii()
        text.add(if uses_voice_tags { "<v {name}>" } else { "\n{name}: " })
        speaker = name
      }
    }
  }

  var found = List<Said>()
  for turn in parse(file_with(text)).cues[0].turns {
    for span in turn.spans {
      for word in span.text.words() {
        found.push(Said {
          text: word,
          speaker: turn.speaker,
          style: span.style,
          start: span.start,
          end: span.end,
        })
      }
    }
  }

  expect found == expected
}

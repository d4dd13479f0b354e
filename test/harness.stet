// What the scripts in this folder share. They're programs that time very large inputs, and Stet
// looks for scripts only in test/. The ordinary tests are in tests/.

import timedtext { format_time }

// Work that grew with the square of an input's size would take minutes, so this can be loose.
const time_limit = 30s

pub fn timed<E>(title: Str, check: fn() -> Bool fails E) {
  began = Clock.monotonic()
  if not check() { panic("an answer was wrong") }

  took = Clock.monotonic() - began
  Console.print("{title}: {took.ms()} ms")
  if took > time_limit { panic("an answer took too long") }
}

pub fn cue(start: Int, end: Int, text: Str) -> Text {
  "{format_time(start)} --> {format_time(end)}\n{text}\n\n"
}

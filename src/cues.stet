// A cue, as callers see it.

import ./times { Millis }

pub data Cue {
  line: Int,     // Where its timing line is in the file, counting from 1.
  label: Text?,  // Its number or name, as written.
  start: Millis,
  end: Millis,
  settings: Map<Text, Text>,  // What follows its end time, such as "align" and "start".
  raw: Text,                  // Its lines as written, without the blank ones.
} where start <= end

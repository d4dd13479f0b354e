import timedtext { Problem, Track }

// Each cue's start, end and lines.
pub fn passages(track: Track) -> List<(Int, Int, Text)> {
  track.cues.map(cue => (Int(cue.start), Int(cue.end), cue.raw))
}

pub fn problems(track: Track) -> List<(Int, Problem)> {
  track.warnings.map(warning => (warning.line, warning.problem))
}

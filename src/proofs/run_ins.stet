// Lemmas that carry what's claimed of the mended lines over to the file's own.

part of run_ins

pub proof fn keeps_sound_timings(mended: Mended, written: [Str], found: [Cue], cues: [Cue]) {
  require mended.firsts.size == written.size and mended.renumbers(found, cues)
  require every at, line in written { are_parts_of(line, mended.parts(at)) }
  require every cue in found { is_timed_by(mended.lines, cue) }
  require every at in 0..mended.lines.size {
    if is_sound_timing(mended.lines[at]) {
      any cue in found { cue.line == at + 1 }
    }
  }

  claim every at in 0..written.size {
    if is_sound_timing(written[at]) {
      any cue in cues { cue.line == at + 1 and is_timed_by(written, cue) }
    }
  }

  prove every at in 0..written.size {
    if is_sound_timing(written[at]) {
      any cue in cues { cue.line == at + 1 and is_timed_by(written, cue) }
    }
  } by {
    spec first = mended.firsts[at]
    prove mended.parts(at).size == 1 and mended.lines[first] == written[at]
  }
}

pub proof fn keeps_order(mended: Mended, found: [Cue], cues: [Cue]) {
  require mended.renumbers(found, cues)

  claim every a in 0..cues.size {
    every b in 0..cues.size {
      if found[a].line <= found[b].line { cues[a].line <= cues[b].line }
    }
  }
}

pub proof fn keeps_overlaps(
  mended: Mended,
  found: [Cue],
  cues: [Cue],
  given: [Warning],
  warnings: [Warning],
) {
  require mended.renumbers(found, cues)
  require every warning in given { warnings.has(mended.renumbered(warning)) }
  require has_each_overlap(found, given)
  require every warning in given {
    if warning.problem is :overlap(_) { names_an_overlap(found, warning) }
  }

  claim has_each_overlap(cues, warnings)
  claim every warning in given {
    if warning.problem is :overlap(_) { names_an_overlap(cues, mended.renumbered(warning)) }
  }
}

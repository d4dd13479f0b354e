// What was said in a track, where its cues have what was shown.

import ./passages { Passage }

pub type Transcript { pub readonly passages: List<Passage> }

pub fn Transcript.new(take passages: List<Passage>) -> Transcript { Transcript { passages } }

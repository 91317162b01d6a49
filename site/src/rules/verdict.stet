// What went wrong at a door, and how many mince pies the house hands out.
import ./carols { Carol }
import ./choir { Door, Part, Singer, door_count }
import ./music { Chord, Step }
import ./plan { Plan }
import ./visit { Reach, Visit, evening, reach }

part verdict_rules

// A note counts only if somebody has the part and can reach it.
pub fn is_heard(visit: Visit, part: Part, step: Step) -> Bool {
  singer = visit.cast.singer_of(part) else return false
  reach(singer, visit.wanted_pitch(part, step)) == :comfortable
}

// Nobody expects a chord from the last singer, who's alone.
pub fn expected_chord(visit: Visit, step: Step) -> Chord? {
  if visit.door == door_count - 1 { none } else { step.chord }
}

// One of the notes that count has this name, which is in semitones above the keynote.
spec fn sounds(visit: Visit, step: Step, name: Int) -> Bool {
  any part: Part {
    is_heard(visit, part, step) and step.notes[Int(part)].pitch_in(:c).floor_mod(12) == name
  }
}

pub fn is_hollow(visit: Visit, step: Step) -> Bool {
  // The third is missing, or is all that's left. Passing notes and the last solo aren't judged.
  claim if step.chord is some(chord) and visit.present.size > 1 {
    has_body = sounds(visit, step, chord.root) or sounds(visit, step, chord.fifth)
    result != (sounds(visit, step, chord.third) and has_body)
  } else {
    not result
  }

  chord = expected_chord(visit, step) else return false
  heard = Part.all.filter(part => is_heard(visit, part, step))
  pitches = heard.map(part => step.note_for(part).pitch_in(:c))
  prove every name in 0..12 {
    sounds(visit, step, name) == any pitch in pitches { pitch.floor_mod(12) == name }
  }

  not chord.is_filled_by(pitches)
}

// The lowest of the notes that count has another name than this part's.
spec fn is_undercut(visit: Visit, step: Step, part: Part) -> Bool {
  any lowest: Part {
    pitch = visit.wanted_pitch(lowest, step)
    is_heard(visit, lowest, step)
      and pitch.floor_mod(12) != visit.wanted_pitch(part, step).floor_mod(12)
      and every other: Part {
        if is_heard(visit, other, step) { pitch <= visit.wanted_pitch(other, step) }
      }
  }
}

pub fn is_upside_down(visit: Visit, step: Step) -> Bool {
  // Passing notes and the last solo aren't judged, and a hollow chord is only hollow.
  claim if step.chord is none or visit.present.size == 1 or is_hollow(visit, step) {
    not result
  } else {
    result == (is_heard(visit, :bass, step) and is_undercut(visit, step, :bass))
  }

  if expected_chord(visit, step) is none or not is_heard(visit, :bass, step) { return false }
  bass = visit.wanted_pitch(:bass, step)
  var lowest = bass
  for part in Part.all {
    if is_heard(visit, part, step) { lowest = min(lowest, visit.wanted_pitch(part, step)) }
  }

  lowest.floor_mod(12) != bass.floor_mod(12) and not is_hollow(visit, step)
}

// Some notes of a part that were beyond its singer, all in one direction.
pub data Strain { singer: Singer, part: Part, reach: Reach, notes: Int }

pub data Verdict {
  // How many notes of the melody weren't heard.
  lost_notes: Int,
  hollow_chords: Int,
  upside_down_chords: Int,
  strains: List<Strain>,
  // The vacant parts, if somebody stood by who might have sung one.
  neglected: List<Part>,
  is_silent: Bool,
}

// Somebody has the part, and can't reach one of its notes.
spec fn is_strained(visit: Visit, part: Part) -> Bool {
  visit.cast.singer_of(part) is not none
    and any step in visit.line().steps { not is_heard(visit, part, step) }
}

pub fn judge(visit: Visit) -> Verdict {
  claim result.lost_notes == visit.line().steps.count(step => not is_heard(visit, :melody, step))
  claim result.hollow_chords == visit.line().steps.count(step => is_hollow(visit, step))
  claim result.upside_down_chords == visit.line().steps.count(step => is_upside_down(visit, step))
  claim result.is_silent == every part: Part { visit.cast.singer_of(part) is none }
  claim result.strains.is_empty() == every part: Part { not is_strained(visit, part) }
  claim every part: Part {
    result.neglected.has(part)
      == (visit.cast.singer_of(part) is none and not visit.idle().is_empty())
  }

  steps = visit.line().steps
  vacant = Part.all.filter(part => visit.cast.singer_of(part) is none)
  Verdict {
    lost_notes: steps.count(step => not is_heard(visit, :melody, step)),
    hollow_chords: steps.count(step => is_hollow(visit, step)),
    upside_down_chords: steps.count(step => is_upside_down(visit, step)),
    strains: Part.all.flat_map(part => strains_in(visit, part)),
    neglected: if visit.idle().is_empty() { [] } else { vacant },
    is_silent: vacant.size == Part.all.size,
  }
}

fn strains_in(visit: Visit, part: Part) -> List<Strain> {
  claim result.is_empty() != is_strained(visit, part)
  claim every strain in result {
    strain.part == part and visit.cast.singer_of(part) == some(strain.singer)
  }

  singer = visit.cast.singer_of(part) else return []
  reaches = visit.line().steps.map(step => reach(singer, visit.wanted_pitch(part, step)))
  prove every at, step in visit.line().steps {
    is_heard(visit, part, step) == (reaches[at] == :comfortable)
  }

  prove is_strained(visit, part) == (reaches.has(:too_high) or reaches.has(:too_low))
  prove (reaches.count(it => it == :too_high) > 0) == reaches.has(:too_high)
  prove (reaches.count(it => it == :too_low) > 0) == reaches.has(:too_low)
  [Reach.too_high, Reach.too_low]
    .map(beyond => Strain { singer, part, reach: beyond, notes: reaches.count(it => it == beyond) })
    .filter(strain => strain.notes > 0)
}

// A house has one mince pie to give for each of these.
pub table Merit | title: Str | wanted: Str {
  tune          | "Tune"     | "every note of the melody is heard"
  harmony       | "Harmony"  | "no chord is hollow or upside down, and nobody stands idle while a part is vacant"
  ease          | "Ease"     | "somebody sings, and nobody strains for a note"
}

pub const most_pies = door_count * Merit.all.size

pub fn Verdict.earns(self, merit: Merit) -> Bool {
  match merit {
    :tune => @lost_notes == 0
    :harmony => @hollow_chords == 0 and @upside_down_chords == 0 and @neglected.is_empty()
    :ease => @strains.is_empty() and not @is_silent
  }
}

pub fn Verdict.pies(self) -> Int { Merit.all.count(merit => @earns(merit)) }

pub fn pies_for(visits: [Visit]) -> Int { visits.sum(visit => judge(visit).pies()) }

// What went wrong at a door, and how many mince pies the house hands out.
import ./choir { Part, Singer, door_count }
import ./music { Chord, Step }
import ./visit { Reach, Visit, reach }

// A note counts only if somebody has the part and can reach it.
pub fn is_heard(visit: Visit, part: Part, step: Step) -> Bool {
  singer = visit.cast.singer_of(part) else return false
  reach(singer, visit.written_pitch(part, step)) == :comfortable
}

// Nobody expects a chord from the last singer, who's alone.
pub fn expected_chord(visit: Visit, step: Step) -> Chord? {
  if visit.door == door_count - 1 { none } else { step.chord }
}

pub fn is_hollow(visit: Visit, step: Step) -> Bool {
  chord = expected_chord(visit, step) else return false
  heard = Part.all.filter(part => is_heard(visit, part, step))
  not chord.is_filled_by(heard.map(part => step.note_for(part).pitch_in(:c)))
}

// Some notes of a part that were beyond its singer, all in one direction.
pub data Strain { singer: Singer, part: Part, reach: Reach, notes: Int }

pub data Verdict {
  // How many notes of the melody weren't heard.
  lost_notes: Int,
  hollow_chords: Int,
  strains: List<Strain>,
  // The vacant parts, if somebody stood by who might have sung one.
  neglected: List<Part>,
  is_silent: Bool,
}

pub fn judge(visit: Visit) -> Verdict {
  steps = visit.line().steps
  vacant = Part.all.filter(part => visit.cast.singer_of(part) is none)
  Verdict {
    lost_notes: steps.count(step => not is_heard(visit, :melody, step)),
    hollow_chords: steps.count(step => is_hollow(visit, step)),
    strains: Part.all.flat_map(part => strains_in(visit, part)),
    neglected: if visit.idle().is_empty() { [] } else { vacant },
    is_silent: vacant.size == Part.all.size,
  }
}

fn strains_in(visit: Visit, part: Part) -> List<Strain> {
  singer = visit.cast.singer_of(part) else return []
  reaches = visit.line().steps.map(step => reach(singer, visit.written_pitch(part, step)))
  [Reach.too_high, Reach.too_low]
    .map(beyond => Strain { singer, part, reach: beyond, notes: reaches.count(it => it == beyond) })
    .filter(strain => strain.notes > 0)
}

// A house has one mince pie to give for each of these.
pub table Merit | title: Str | wanted: Str {
  tune          | "Tune"     | "every note of the melody is heard"
  harmony       | "Harmony"  | "no chord is hollow, and nobody stands idle while a part is vacant"
  ease          | "Ease"     | "somebody sings, and nobody strains for a note"
}

pub const most_pies = door_count * Merit.all.size

pub fn Verdict.earns(self, merit: Merit) -> Bool {
  match merit {
    :tune => @lost_notes == 0
    :harmony => @hollow_chords == 0 and @neglected.is_empty()
    :ease => @strains.is_empty() and not @is_silent
  }
}

pub fn Verdict.pies(self) -> Int { Merit.all.count(merit => @earns(merit)) }

pub fn pies_for(evening: [Visit]) -> Int { evening.sum(visit => judge(visit).pies()) }

// When things happen during a visit, in seconds. The sound and the picture both go by this.
import ../rules/visit { Visit }

pub const arrival = 1.2
pub const first_note = 1.9

// The keynote is given on arrival, and lasts this long whether it's hummed or piped.
pub const keynote_length = 0.5

// These two are counted from the end of the last note.
const until_door_shuts = 1.0
const until_moving_on = 1.5

pub fn seconds_per_eighth(visit: Visit) -> F64 { 30.0 / F64(visit.carol.tempo) }

fn last_note_ends(visit: Visit) -> F64 {
  first_note + F64(visit.line().length) * seconds_per_eighth(visit)
}

pub fn door_shuts(visit: Visit) -> F64 { last_note_ends(visit) + until_door_shuts }

pub fn duration(visit: Visit) -> F64 { last_note_ends(visit) + until_moving_on }

// `singing` has the position of a step in the visit's line.
pub type Phase = walking | tuning | singing(step: Int) | parting | parted

pub fn phase_at(visit: Visit, seconds: F64) -> Phase {
  if seconds < arrival { return :walking }
  if seconds >= door_shuts(visit) { return :parted }
  if seconds >= last_note_ends(visit) { return :parting }
  eighths = (seconds - first_note) / seconds_per_eighth(visit)
  step = visit.line().steps.find_last_where(step => F64(step.start) <= eighths) else return :tuning
  :singing(step)
}

// How the carolers are given their note at each door.
import ./carols { Carol }
import ./choir { Door, Part, Singer }
import ./music { Octave, middle_c }
import ./plan { Plan }
import ./visit { Visit, evening, reach }

pub type Keynote = hummed(singer: Singer, pitch: Int) | piped(pitch: Int)

pub fn keynote_at(visit: Visit) -> Keynote {
  pitch = middle_c + visit.key().semitones

  // A leader who has gone in is never heard again, even to hum.
  if not visit.present.has(visit.leader) { return :piped(pitch) }
  for octave in [Octave.as_written, Octave.down, Octave.up] {
    moved = pitch + octave.semitones
    if reach(visit.leader, moved) == :comfortable { return :hummed(visit.leader, moved) }
  }

  :piped(pitch)
}

// While the melody's lead is out, they hum the pipe's note, or else the one an octave away that
// they can reach. No octave of the plan's comes into it.
pub proof fn the_leader_hums_if_they_can(carol: Carol, plan: Plan, door: Door) {
  spec leader = plan.lineup(:melody).singers[0]
  spec note = 60 + carol.key_for(plan.route.hosts[door]).semitones
  spec can_hum = not plan.route.hosts[..door].has(leader)
    and any pitch in [note - 12, note, note + 12] { leader.lowest <= pitch <= leader.highest }
  spec shift = if note > leader.highest { -12 } else if note < leader.lowest { 12 } else { 0 }
  claim match keynote_at(evening(carol, plan)[door]) {
    :piped(pitch) => not can_hum and pitch == note
    :hummed(singer, pitch) => can_hum and singer == leader and pitch == note + shift
  }

  prove plan.route.hosts[..door].has(leader) != plan.route.hosts[door..].has(leader)
}

pub proof fn nobody_hums_from_indoors(carol: Carol, plan: Plan, door: Door, later: Door) {
  spec visits = evening(carol, plan)
  claim if door < later and keynote_at(visits[later]) is :hummed(singer, _) {
    singer != visits[door].host
  }
}

pub proof fn nobody_strains_to_hum(visit: Visit) {
  claim if keynote_at(visit) is :hummed(singer, pitch) { singer.lowest <= pitch <= singer.highest }
}

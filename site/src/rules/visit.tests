import ./helpers { plan_after, plan_of }
import ./plan { Change }

// The fifth house is Bea's, which asks for G. "Jingle bells" there is B B B, B B B, B D G A B.
fn fifth_door(lineups: Str) -> Visit { Visit(:jingle, plan_of("ACDEBFGH-{lineups}"), 4) }

test "a singer sings their part in the house's key" {
  notes = fifth_door("B-H-D-F-A").notes_of(:bea)
  expect notes.map(note => note.pitch) == [71, 71, 71, 71, 71, 71, 71, 74, 67, 69, 71]
  expect notes.map(note => note.start) == [0, 2, 4, 8, 10, 12, 16, 18, 20, 23, 24]
  expect notes.all(note => note.reach == :comfortable)
}

test "a singer sticks at the top of their range, and can reach that very note" {
  notes = fifth_door("F-H-D-E-A").notes_of(:finn)
  expect notes.all(note => note.pitch == 67)
  expect notes.map(note => note.reach).find(:comfortable) == 8
  expect notes.count(note => note.reach == :too_high) == 10
}

test "a singer sticks at the bottom of their range" {
  notes = fifth_door("F-B-D-E-A").notes_of(:bea)
  expect notes.size == 11 and notes.all(note => note.pitch == 60 and note.reach == :too_low)
}

test "a singer with no part holds a lantern" {
  visit = fifth_door("B-H-D-F-A")
  expect visit.idle() == [:gus] and visit.notes_of(:gus).is_empty()
}

test "the party shrinks by one at each door" (carol: Carol, changes: List<Change>) {
  visits = evening(carol, plan_after(changes))
  expect visits.map(visit => visit.present.size) == [8, 7, 6, 5, 4, 3, 2, 1]
}

import ./helpers { fifth_door, plan_of }

test "a singer sings their part in the house's key" {
  notes = fifth_door("B-H-D-F-A").notes_of(:bea)
  expect notes.map(note => note.pitch) == [71, 71, 71, 71, 71, 71, 71, 74, 67, 69, 71]
  expect notes.map(note => note.start) == [0, 2, 4, 8, 10, 12, 16, 18, 20, 23, 24]
  expect notes.all(note => note.reach == :comfortable)
}

test "a singer sticks at the top of their range, and can reach that very note" {
  notes = fifth_door("F-H-D-E-A").notes_of(:finn)
  expect notes.all(note => note.pitch == 67)
  expect notes.map(note => note.reach).find(:comfortable) == 8
  expect notes.count(note => note.reach == :too_high) == 10
}

test "a singer sticks at the bottom of their range" {
  notes = fifth_door("F-B-D-E-A").notes_of(:bea)
  expect notes.size == 11 and notes.all(note => note.pitch == 60 and note.reach == :too_low)
}

test "a singer with no part holds a lantern" {
  visit = fifth_door("B-H-D-F-A")
  expect visit.idle() == [:gus] and visit.notes_of(:gus).is_empty()
}

test "the party shrinks by one at each door" (carol: Carol, changes: List<Change>) {
  visits = evening(carol, helpers.varied_plan(changes))
  expect visits.map(visit => visit.present.size) == [8, 7, 6, 5, 4, 3, 2, 1]
}

fn in_deck(lineups: Str, door: Door) -> Visit { Visit(:deck, plan_of("ABCDEFGH-{lineups}"), door) }

test "a line moves twelve semitones, and the singer's range applies to the moved notes" {
  expect in_deck("BCGH-H-D-F-A", 5).notes_of(:gus).count(note => note.reach == :too_high) == 17
  fitting = in_deck("BCGdH-H-D-F-A", 5).notes_of(:gus)
  expect fitting[0].pitch == 59 and fitting.all(note => note.reach == :comfortable)
  cracked = in_deck("BCGdH-H-D-F-A", 6).notes_of(:gus).filter(note => note.reach != :comfortable)
  expect cracked.map(note => (note.pitch, note.reach)) == List.filled(5, (62, Reach.too_high))
  expect fifth_door("F-Bu-D-E-A").notes_of(:bea).map(note => note.pitch)
    == [67, 67, 67, 64, 64, 64, 67, 67, 60, 60, 67]
}

test "an octave changes nobody's part, and nothing that its singer sings in another" {
  door = each(0..door_count)
  (before, after) = (in_deck("BCGdH-H-D-F-A", door), in_deck("BCGdHd-H-D-F-A", door))
  expect after.cast == before.cast and after.cast == in_deck("BCGH-H-D-F-A", door).cast
  for singer in Singer.all {
    expect (after.notes_of(singer) == before.notes_of(singer)) == (singer != :hugo or door < 7)
  }
}

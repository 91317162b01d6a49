import ./presets
import ./helpers { fifth_door, plan_of, shuffled_plan, shuffled_plan_with_octaves }

test "the melody alone has a hollow chord on each of its ten judged notes" {
  found = judge(fifth_door("B-C-D-E-A"))
  expect (found.lost_notes, found.hollow_chords) == (0, 10)
  expect found.neglected == [:bass, :alto, :tenor, :descant]
  expect Merit.all.filter(merit => found.earns(merit)) == [:tune, :ease]
}

test "melody and bass are hollow just where neither has the third" {
  // That's under the three B's of E minor, the D of G major and the G of C major.
  expect judge(fifth_door("B-H-D-E-A")).hollow_chords == 5
}

test "a note that's out of reach is lost from the tune" {
  found = judge(fifth_door("F-H-D-G-A"))
  expect found.lost_notes == 10
  expect found.strains.first()
    == Strain { singer: :finn, part: :melody, reach: :too_high, notes: 10 }
}

test "a note that's out of reach fills no chord" {
  // The alto has the five thirds that melody and bass lack. Gus reaches only the last note's D.
  expect judge(fifth_door("B-H-F-E-A")).hollow_chords == 1
  expect judge(fifth_door("B-H-G-E-A")).hollow_chords == 5
}

test "a vacant part isn't held against a choir in which everyone is singing" {
  expect judge(fifth_door("B-H-F-G-A")).neglected == []
}

test "silence earns nothing, even at the last door" {
  door = each(5..8)
  expect judge(Visit(:jingle, plan_of("ABCDEFGH-A-B-C-D-E"), door)).pies() == 0
}

test "each evening can be sung for all of its pies" {
  carol = each(Carol.all)
  expect pies_for(evening(carol, presets.flawless_plan(carol))) == 24
}

test "the strains count each note that comes out too high or too low" {
  seed = each(0..60)
  plan = each(shuffled_plan(seed), shuffled_plan_with_octaves(seed))
  for visit in evening(Carol.all[seed % 3], plan) {
    for singer in Singer.all {
      for beyond in [Reach.too_high, Reach.too_low] {
        strains = judge(visit).strains.filter(it => it.singer == singer and it.reach == beyond)
        expect strains.sum(it => it.notes) == visit.notes_of(singer).count(it => it.reach == beyond)
      }
    }
  }
}

fn verdicts_in_deck(melody: Str) -> List<Verdict> {
  evening(:deck, plan_of("ABCDEFGH-{melody}-H-D-F-A")).map(judge)
}

test "a moved note that's in reach counts for the tune and the chord" {
  (written, gus_down) = (verdicts_in_deck("BCGH"), verdicts_in_deck("BCGdH"))
  expect written.sum(found => found.pies()) == 7
  expect gus_down.map(found => found.pies()) == [2, 2, 2, 1, 2, 2, 0, 1]
  expect gus_down[5..].map(found => found.lost_notes) == [0, 5, 17]

  both_down = verdicts_in_deck("BCGdHd")
  expect both_down[7].lost_notes == 8 and both_down.sum(found => found.pies()) == 12
}

// The notes of a door whose chords are upside down, counting from 1.
fn upside_down_notes(visit: Visit) -> List<Int> {
  steps = visit.line().steps
  List.filled_by(steps.size, at => at + 1).filter(note => is_upside_down(visit, steps[note - 1]))
}

fn first_door(lineups: Str) -> Visit { Visit(:jingle, plan_of("BACDEFGH-{lineups}"), 0) }

test "a tune that goes under the bass turns chords upside down, but a unison doesn't" {
  expect judge(first_door("G-H-D-F-A")).pies() == 0
  visit = first_door("Gd-H-D-F-A")
  found = judge(visit)
  expect found.strains == [] and found.hollow_chords == 0
  expect upside_down_notes(visit) == [1, 5, 8] and found.upside_down_chords == 3
  expect Merit.all.filter(merit => found.earns(merit)) == [:tune, :ease]
}

test "the bass's own note in a lower octave is fine, and passing notes aren't judged" {
  visit = first_door("B-Du-C-F-A")
  expect upside_down_notes(visit) == [1, 2, 4, 6, 7, 11, 12] and judge(visit).pies() == 2
}

// This goes by the notes that the sound is made from, and not by the written music.
fn sounds_upside_down(visit: Visit, at: Int) -> Bool {
  step = visit.line().steps[at]
  chord = step.chord else return false
  bass = visit.notes_of(visit.cast.singer_of(:bass) else return false)[at]
  clear = visit.present
    .filter_map(singer => visit.notes_of(singer).get(at))
    .filter(note => note.reach == :comfortable)
    .map(note => note.pitch)
  is_full = chord.is_filled_by(clear.map(pitch => pitch - visit.key().semitones))
  is_full and bass.reach == :comfortable and (bass.pitch - clear.sorted()[0]) % 12 != 0
}

test "a chord is judged upside down just when it sounds so" {
  var turned = 0
  for seed in 0..300 {
    for visit in evening(Carol.all[seed % 3], shuffled_plan_with_octaves(seed)) {
      for at, step in visit.line().steps {
        expect is_upside_down(visit, step) == sounds_upside_down(visit, at)
      }

      turned += judge(visit).upside_down_chords
    }
  }

  expect turned > 100
}

// These were counted by the program as it was before it had octaves.
test "plans with no octaves score as they always have" {
  totals = List.filled_by(24, seed => pies_for(evening(Carol.all[seed % 3], shuffled_plan(seed))))
  expect totals == [7, 5, 1, 4, 4, 3, 2, 2, 5, 3, 11, 7, 6, 4, 1, 7, 1, 7, 3, 6, 1, 6, 2, 8]
}

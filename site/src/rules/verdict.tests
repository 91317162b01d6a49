import ./carols { Carol }
import ./presets
import ./helpers { plan_of, shuffled_plan, shuffled_plan_with_octaves }
import ./visit { evening }

// The fifth house is Bea's, with Bea, Finn, Gus and Hugo still out. In its key of G, "Jingle bells"
// has the chords G G G, Em Em Em, G G C, a passing note, and G.
fn at_fifth_door(lineups: Str) -> Verdict {
  judge(Visit(:jingle, plan_of("ACDEBFGH-{lineups}"), 4))
}

test "the melody alone has a hollow chord on each of its ten judged notes" {
  found = at_fifth_door("B-C-D-E-A")
  expect (found.lost_notes, found.hollow_chords) == (0, 10)
  expect found.neglected == [:bass, :alto, :tenor, :descant]
  expect Merit.all.filter(merit => found.earns(merit)) == [:tune, :ease]
}

test "melody and bass are hollow just where neither has the third" {
  // That's under the three B's of E minor, the D of G major and the G of C major.
  expect at_fifth_door("B-H-D-E-A").hollow_chords == 5
}

test "a note that's out of reach is lost from the tune" {
  found = at_fifth_door("F-H-D-G-A")
  expect found.lost_notes == 10
  expect found.strains.first()
    == Strain { singer: :finn, part: :melody, reach: :too_high, notes: 10 }
}

test "a note that's out of reach fills no chord" {
  // The alto has the five thirds that melody and bass lack. Gus reaches only the last note's D.
  expect at_fifth_door("B-H-F-E-A").hollow_chords == 1
  expect at_fifth_door("B-H-G-E-A").hollow_chords == 5
}

test "a vacant part isn't held against a choir in which everyone is singing" {
  expect at_fifth_door("B-H-F-G-A").neglected == []
}

test "silence earns nothing, even at the last door" {
  door = each(5..8)
  expect judge(Visit(:jingle, plan_of("ABCDEFGH-A-B-C-D-E"), door)).pies() == 0
}

test "each evening can be sung for all of its pies" {
  carol = each(Carol.all)
  expect pies_for(evening(carol, presets.flawless_plan(carol))) == 24
}

test "the strains count each note that comes out too high or too low" {
  seed = each(0..60)
  plan = each(shuffled_plan(seed), shuffled_plan_with_octaves(seed))
  for visit in evening(Carol.all[seed % 3], plan) {
    for singer in Singer.all {
      for beyond in [Reach.too_high, Reach.too_low] {
        strains = judge(visit).strains.filter(it => it.singer == singer and it.reach == beyond)
        expect strains.sum(it => it.notes) == visit.notes_of(singer).count(it => it.reach == beyond)
      }
    }
  }
}

fn verdicts_in_deck(melody: Str) -> List<Verdict> {
  evening(:deck, plan_of("ABCDEFGH-{melody}-H-D-F-A")).map(judge)
}

test "a moved note that's in reach counts for the tune and the chord" {
  (written, gus_down) = (verdicts_in_deck("BCGH"), verdicts_in_deck("BCGdH"))
  expect written.sum(found => found.pies()) == 7
  expect gus_down.map(found => found.pies()) == [2, 2, 2, 1, 2, 2, 0, 1]
  expect gus_down[5..].map(found => found.lost_notes) == [0, 5, 17]

  both_down = verdicts_in_deck("BCGdHd")
  expect both_down[7].lost_notes == 8 and both_down.sum(found => found.pies()) == 12
}

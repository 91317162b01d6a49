import ./helpers { plan_of, varied_plan }
import ./presets
import ./verdict { pies_for }

test "a flawless plan needs no advice" {
  carol = each(Carol.all)
  expect best_change(carol, presets.flawless_plan(carol)) is none
}

test "the understudy who's missing from a flawless plan is found" {
  found = best_change(:jingle, plan_of("FBGDHAEC-C-G-DE-E-A")) else panic("no advice")
  expect found.text() == "Make Hugo the first understudy for the bass. That wins 2 more pies."
}

test "advice wins the pies that it promises, and never costs one" (
  carol: Carol,
  changes: List<Change>,
) {
  var plan = varied_plan(changes)
  before = pies_for(evening(carol, plan))
  found = best_change(carol, plan) else return
  plan.apply(found.change)
  expect found.more_pies >= 0 and pies_for(evening(carol, plan)) == before + found.more_pies
}

test "a hint may be a change of octave" {
  var plan = plan_of("FAGHDECB-B-GH-EC-D-AC")
  expect pies_for(evening(:jingle, plan)) == 22
  found = best_change(:jingle, plan) else panic("no advice")
  expect found.text() == "Have Cleo sing the descant an octave down. That wins 1 more pie."
  plan.apply(found.change)
  expect pies_for(evening(:jingle, plan)) == 23
}

test "a hint may put an octave back" {
  found = best_change(:jingle, plan_of("FBGDHAEC-Cd-GH-DE-E-A")) else panic("no advice")
  expect found.change == :set_octave(:melody, :cleo, :as_written)
}

test "each upside-down chord counts as a fault" {
  expect count_faults(judge(evening(:jingle, plan_of("BACDEFGH-Gd-H-D-F-A"))[0])) == 3
}

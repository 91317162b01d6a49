import ./helpers { plan_after, plan_of }
import ./presets
import ./verdict { pies_for }

test "a flawless plan needs no advice" {
  carol = each(Carol.all)
  expect best_change(carol, presets.flawless_plan(carol)) is none
}

test "the understudy who's missing from a flawless plan is found" {
  found = best_change(:jingle, plan_of("FBGDHAEC-C-G-DE-E-A")) else panic("no advice")
  expect found.text() == "Make Hugo the first understudy for the bass. That wins 2 more pies."
}

test "advice wins the pies that it promises, and never costs one" (
  carol: Carol,
  changes: List<Change>,
) {
  var plan = plan_after(changes)
  before = pies_for(evening(carol, plan))
  found = best_change(carol, plan) else return
  plan.apply(found.change)
  expect found.more_pies >= 0 and pies_for(evening(carol, plan)) == before + found.more_pies
}

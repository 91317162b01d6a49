// The plan that's being made, and the evening that follows from it.
import extra/undo
import ./rules/plan { Change, Plan }
import ./rules/carols { Carol }
import ./rules/choir { Door }
import ./rules/presets
import ./rules/verdict
import ./rules/visit

pub var carol = Carol.jingle

// The door that's being looked at.
pub var door: Door = 0

var plans = Carol.all.map(presets.first_plan)
var histories = Carol.all.map(_ => undo.History<Plan>.new())

pub live plan = @plans[Int(@carol)]
pub live can_undo = @histories[Int(@carol)].can_undo()
pub live can_redo = @histories[Int(@carol)].can_redo()
pub live visits = visit.evening(@carol, @plan)
pub live verdicts = @visits.map(verdict.judge)
pub live pies = @verdicts.sum(found => found.pies())

pub fn choose_carol(chosen: Carol) {
  @carol = chosen
  @door = 0
}

pub fn look_at(chosen: Door) { @door = chosen }

pub fn change(wanted: Change) {
  var changed = copy @plan
  changed.apply(wanted)
  adopt(changed)
}

// Replaces the plan, as a step that can be undone.
pub fn adopt(next: Plan) {
  if next == @plan { return }
  @histories[Int(@carol)].record(@plan)
  keep(next)
}

pub fn undo_change() {
  var earlier = copy @plan
  if @histories[Int(@carol)].undo(edit earlier) { keep(earlier) }
}

pub fn redo_change() {
  var later = copy @plan
  if @histories[Int(@carol)].redo(edit later) { keep(later) }
}

fn keep(next: Plan) { @plans[Int(@carol)] = next }

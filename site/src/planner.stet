// The plan that's being made, and the evening that follows from it.
import json { Json }
import storage
import extra/undo
import ./rules/plan { Change, Plan }
import ./rules/carols { Carol }
import ./rules/choir { Door }
import ./rules/plan_code
import ./rules/presets
import ./rules/verdict
import ./rules/visit

// Each carol's plan is saved as its code, under the carol's name.
data SavedPlans { codes: Map<Text, Text> = Map() }
SavedPlans is Json

// Each tab remembers its own carol.
live carol_name = storage.slot("carol", "", area: :session)
pub live carol = Carol.from_name(@carol_name.value) else Carol.jingle

// The door that's being looked at.
pub var door: Door = 0

// When another tab changes a plan, the histories are dropped, so that Undo can't erase its work.
live saved = storage.slot("plans", SavedPlans {}, on.outside_change: @histories = no_histories())

var histories = no_histories()

pub live plan = plan_for(@carol)
pub live can_undo = @histories[Int(@carol)].can_undo()
pub live can_redo = @histories[Int(@carol)].can_redo()
pub live visits = visit.evening(@carol, @plan)
pub live verdicts = @visits.map(verdict.judge)
pub live pies = verdict.pies_for(@visits)

fn no_histories() -> List<undo.History<Plan>> { Carol.all.map(_ => undo.History<Plan>.new()) }

fn plan_for(wanted: Carol) -> Plan {
  plan_code.parse(@saved.value.codes.get(wanted.name) else "") else presets.first_plan(wanted)
}

pub fn choose_carol(chosen: Carol) {
  @carol_name.set(chosen.name)
  @door = 0
}

pub fn look_at(chosen: Door) { @door = chosen }

pub fn change(wanted: Change) {
  var changed = copy @plan
  changed.apply(wanted)
  step_to(changed)
}

// Whether a carol has a plan of somebody's own making, which `next` would replace.
pub fn would_lose_work(wanted: Carol, next: Plan) -> Bool {
  not [next, presets.first_plan(wanted), presets.flawless_plan(wanted)].has(plan_for(wanted))
}

// Turns to a carol, and replaces the whole of its plan.
pub fn adopt(wanted: Carol, next: Plan) {
  if wanted != @carol { choose_carol(wanted) }
  step_to(next)
}

// Makes a step that can be undone.
fn step_to(next: Plan) {
  if next == @plan { return }
  @histories[Int(@carol)].record(@plan)
  keep(next)
}

pub fn undo_change() {
  var earlier = copy @plan
  if @histories[Int(@carol)].undo(edit earlier) { keep(earlier) }
}

pub fn redo_change() {
  var later = copy @plan
  if @histories[Int(@carol)].redo(edit later) { keep(later) }
}

fn keep(next: Plan) {
  name = Text(@carol.name)
  @saved.change(it => it.codes[name] = plan_code.write(next))
}

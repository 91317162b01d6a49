// The plan that's being made, and the evening that follows from it.
import json { Json }
import storage
import extra/undo
import ./rules/plan { Change, Plan }
import ./rules/carols { Carol }
import ./rules/choir { Door }
import ./rules/plan_code
import ./rules/presets
import ./rules/verdict
import ./rules/visit

// Each carol's plan is saved as its code, under the carol's name.
data SavedPlans { codes: Map<Text, Text> = Map() }
SavedPlans is Json

// Each tab remembers its own carol.
live carol_name = storage.slot("carol", "", area: :session)
pub live carol = Carol.from_name(@carol_name.value) else Carol.jingle

// The door that's being looked at.
pub var door: Door = 0

live saved = storage.slot("plans", SavedPlans {}, on.outside_change: drop_overtaken_histories())

var histories = Carol.all.map(_ => undo.History<Plan>.new())

// The codes that this tab saved last, which are where its histories have got to.
var own_codes = Map<Text, Text>()

pub live plan = plan_for(@carol)
pub live can_undo = @histories[Int(@carol)].can_undo()
pub live can_redo = @histories[Int(@carol)].can_redo()
pub live visits = visit.evening(@carol, @plan)
pub live verdicts = @visits.map(verdict.judge)
pub live pies = verdict.pies_for(@visits)

// Another tab's change to a plan ends its history here, so that Undo can't erase that tab's work.
fn drop_overtaken_histories() {
  for other in Carol.all {
    if @saved.value.codes.get(other.name) != @own_codes.get(other.name) {
      @histories[Int(other)].clear()
    }
  }
}

fn plan_for(wanted: Carol) -> Plan {
  plan_code.parse(@saved.value.codes.get(wanted.name) else "") else presets.first_plan(wanted)
}

pub fn choose_carol(chosen: Carol) {
  @carol_name.set(chosen.name)
  @door = 0
}

pub fn look_at(chosen: Door) { @door = chosen }

pub fn change(wanted: Change) {
  var changed = copy @plan
  changed.apply(wanted)
  step_to(changed)
}

// Whether a carol has a plan of somebody's own making, which `next` would replace.
pub fn would_lose_work(wanted: Carol, next: Plan) -> Bool {
  not [next, presets.first_plan(wanted), presets.flawless_plan(wanted)].has(plan_for(wanted))
}

// Turns to a carol, and replaces the whole of its plan.
pub fn adopt(wanted: Carol, next: Plan) {
  if wanted != @carol { choose_carol(wanted) }
  step_to(next)
}

// Makes a step that can be undone.
fn step_to(next: Plan) {
  if next == @plan { return }
  @histories[Int(@carol)].record(@plan)
  keep(next)
}

pub fn undo_change() {
  var earlier = copy @plan
  if @histories[Int(@carol)].undo(edit earlier) { keep(earlier) }
}

pub fn redo_change() {
  var later = copy @plan
  if @histories[Int(@carol)].redo(edit later) { keep(later) }
}

fn keep(next: Plan) {
  (name, code) = (Text(@carol.name), plan_code.write(next))
  @own_codes[name] = code
  @saved.change(it => it.codes[name] = code)
}

// The plan that's being made, and the evening that follows from it.
import ./rules/carols { Carol }
import ./rules/choir { Door }
import ./rules/presets
import ./rules/verdict
import ./rules/visit

pub var carol = Carol.jingle

// The door that's being looked at.
pub var door: Door = 0

pub live plan = presets.first_plan(@carol)
pub live visits = visit.evening(@carol, @plan)
pub live verdicts = @visits.map(verdict.judge)
pub live pies = @verdicts.sum(found => found.pies())

pub fn choose_carol(chosen: Carol) {
  @carol = chosen
  @door = 0
}

pub fn look_at(chosen: Door) { @door = chosen }

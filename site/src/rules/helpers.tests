import ./plan { Change, Plan }
import ./plan_code

pub fn plan_of(code: Str) -> Plan { plan_code.parse(code) else panic("{code} isn't a plan") }

// Every plan can be reached from this one by changes, so generated changes make varied plans.
pub fn plan_after(changes: [Change]) -> Plan {
  var plan = plan_of("ABCDEFGH-BCE-HGF-DCA-FEG-AB")
  for change in changes { plan.apply(change) }
  plan
}

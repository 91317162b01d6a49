import random
import ./choir { Part, Singer }
import ./music { Octave }
import ./plan { Change, Lineup, Plan }
import ./plan_code
import ./route { Route }
import ./visit { Visit }

pub fn plan_of(code: Str) -> Plan { plan_code.parse(code) else panic("{code} isn't a plan") }

// The fifth house is Bea's, with Bea, Finn, Gus and Hugo still out. In its key of G, "Jingle bells"
// is B B B, B B B, B D G A B. Its chords are G G G, Em Em Em, G G C, a passing note, and G.
pub fn fifth_door(lineups: Str) -> Visit { Visit(:jingle, plan_of("ACDEBFGH-{lineups}"), 4) }

// Every plan can be reached from this one by changes, so generated changes make varied plans.
pub fn varied_plan(changes: [Change]) -> Plan {
  var plan = plan_of("ABCDEFGH-BCE-HGF-DCA-FEG-AB")
  for change in changes { plan.apply(change) }
  plan
}

// For tests that are too slow for hundreds of generated plans. A part has up to three understudies.
pub fn shuffled_plan(seed: Int) -> Plan {
  var numbers = random.new(seed), hosts: List<Singer> = Singer.all, leads: List<Singer> = Singer.all
  numbers.shuffle(edit hosts)
  numbers.shuffle(edit leads)
  var lineups = List<Lineup>()
  for lead in leads[..Part.all.size] {
    var others = Singer.all.filter(singer => singer != lead)
    numbers.shuffle(edit others)
    singers = [lead] + others[..numbers.below(4)]
    octaves = singers.map(_ => Octave.as_written)
    lineups.push(Lineup.of_singers(singers, octaves) else panic("no lineup"))
  }

  Plan.of_lineups(Route.through(hosts) else panic("no route"), lineups) else panic("no plan")
}

// The same, with each singer at any of the three octaves.
pub fn shuffled_plan_with_octaves(seed: Int) -> Plan {
  var numbers = random.new(seed), plan = shuffled_plan(seed)
  for part in Part.all {
    for singer in Singer.all {
      plan.apply(:set_octave(part, singer, Octave.all[numbers.below(3)]))
    }
  }

  plan
}

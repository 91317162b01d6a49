// A plan as a short code, for saving and for links. Each singer is an initial. The route comes
// first and then each part's lineup, as in "ABCDEFGH-BC-HG-D-F-A".
import ./choir { Singer }
import ./plan { Lineup, Plan }
import ./route { Route }

// Every edit is kept as a code, so one that didn't read back would lose the plan.
pub proof fn a_code_reads_back(plan: Plan) { claim parse(write(plan)) == some(plan) }

spec fn initials_of(singers: [Singer]) -> [u8] { singers.map(singer => singer.title[0]) }

spec fn is_code_of(code: Str, route: Route, lineups: [Lineup]) -> Bool {
  code.bytes.parts('-') == [initials_of(route.hosts)] + lineups.map(it => initials_of(it.singers))
}

pub fn write(plan: Plan) -> Text {
  claim is_code_of(result, plan.route, plan.lineups)

  var code = write_singers(plan.route.hosts)
  for lineup in plan.lineups { code.add("-{write_singers(lineup.singers)}") }
  code
}

fn write_singers(singers: [Singer]) -> Text {
  claim result.bytes == initials_of(singers) and not result.bytes.has('-')

  var initials = ""
  for singer in singers { initials.push(singer.title[0]) }
  initials
}

// Returns none unless the code is that of a whole, valid plan.
pub fn parse(code: Str) -> Plan? {
  claim every plan: Plan {
    if is_code_of(code, plan.route, plan.lineups) { result == some(plan) }
  }

  groups = code.split('-').list()
  prove every plan: Plan {
    if is_code_of(code, plan.route, plan.lineups) {
      groups.size == plan.lineups.size + 1 and groups[0].bytes == initials_of(plan.route.hosts)
    }
  }

  route = try Route.through(try parse_singers(groups[0]))
  var lineups = List<Lineup>()
  for at, group in groups[1..] {
    invariant every plan: Plan {
      if is_code_of(code, plan.route, plan.lineups) { lineups == plan.lineups[..at] }
    }

    prove every plan: Plan {
      if is_code_of(code, plan.route, plan.lineups) {
        group.bytes == initials_of(plan.lineups[at].singers)
      }
    }

    lineups.push(try Lineup.of_singers(try parse_singers(group)))
  }

  Plan.of_lineups(route, lineups)
}

fn parse_singers(initials: Str) -> List<Singer>? {
  claim every singers: List<Singer> {
    (result == some(singers)) == (initials.bytes == initials_of(singers))
  }

  var singers = List<Singer>()
  for initial in initials.bytes {
    singers.push(try Singer.all.first_where(singer => singer.title[0] == initial))
  }

  singers
}

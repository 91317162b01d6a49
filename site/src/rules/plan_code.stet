// A plan as a short code, for saving and for links. Each singer is an initial. The route comes
// first and then each part's lineup, as in "ABCDEFGH-BC-HG-D-F-A".
import ./choir { Singer }
import ./plan { Lineup, Plan }
import ./route { Route }

pub fn write(plan: Plan) -> Text {
  groups = [plan.route.hosts] + plan.lineups.map(lineup => lineup.singers)
  groups.map(singers => singers.map(singer => singer.title.first_bytes(1)).join("")).join("-")
}

// Returns none unless the code is that of a whole, valid plan.
pub fn parse(code: Str) -> Plan? {
  (hosts, rest) = code.cut('-')
  route = try Route.through(try parse_singers(hosts))
  var lineups = List<Lineup>()
  for group in (try rest).split('-') {
    lineups.push(try Lineup.of_singers(try parse_singers(group)))
  }

  Plan.of_lineups(route, lineups)
}

fn parse_singers(initials: Str) -> List<Singer>? {
  var singers = List<Singer>()
  for initial in initials.bytes {
    singers.push(try Singer.all.first_where(singer => singer.title[0] == initial))
  }

  singers
}

// A plan as a short code, for saving and for links. Each singer is an initial. The route comes
// first and then each part's lineup, as in "ABCDEFGH-BC-HGd-D-F-Au". There, a "d" follows
// a singer who's an octave down, and a "u" one who's an octave up.
import ./carols { Carol }
import ./choir { Singer }
import ./music { Octave }
import ./plan { Lineup, Plan }
import ./route { Route }

// Every edit is kept as a code, so one that didn't read back would lose the plan.
pub proof fn a_code_reads_back(plan: Plan) { claim parse(write(plan)) == some(plan) }

spec fn initials_of(singers: [Singer]) -> [u8] { singers.map(singer => singer.title[0]) }

table mark(octave: Octave) -> Str {
  :up         => "u"
  :as_written => ""
  :down       => "d"
}

spec fn marked_initials(singers: [Singer], octaves: [Octave]) -> [u8] {
  claim result.is_empty() == (singers.is_empty() or octaves.is_empty())
  claim result.is_empty() or result[0] == singers[0].title[0]

  if singers.is_empty() or octaves.is_empty() { return [] }
  [singers[0].title[0]] + mark(octaves[0]).bytes + marked_initials(singers[1..], octaves[1..])
}

spec fn is_code_of(code: Str, route: Route, lineups: [Lineup]) -> Bool {
  code.bytes.parts('-')
    == [initials_of(route.hosts)] + lineups.map(it => marked_initials(it.singers, it.octaves))
}

pub fn write(plan: Plan) -> Text {
  claim is_code_of(result, plan.route, plan.lineups)

  var code = write_singers(plan.route.hosts)
  for lineup in plan.lineups { code.add("-{write_lineup(lineup)}") }
  code
}

pub fn link_to(page_address: Str, carol: Carol, plan: Plan) -> Text {
  // It names the carol, and all the rest is a code that `parse` reads back as this plan.
  claim result.strip_prefix("{page_address}?carol={carol.name}&plan=") is some(code)
    and is_code_of(code, plan.route, plan.lineups)

  "{page_address}?carol={carol.name}&plan={write(plan)}"
}

fn write_singers(singers: [Singer]) -> Text {
  claim result.bytes == initials_of(singers) and not result.bytes.has('-')

  var initials = ""
  for singer in singers { initials.push(singer.title[0]) }
  initials
}

fn write_lineup(lineup: Lineup) -> Text {
  claim result.bytes == marked_initials(lineup.singers, lineup.octaves)
  claim not result.bytes.has('-')

  var group = ""
  for at, singer in lineup.singers {
    group.push(singer.title[0])
    group.add(mark(lineup.octaves[at]))
  }

  group
}

// Returns none unless the code is that of a whole, valid plan.
pub fn parse(code: Str) -> Plan? {
  claim every plan: Plan {
    if is_code_of(code, plan.route, plan.lineups) { result == some(plan) }
  }

  groups = code.split('-').list()
  route = try Route.through(try parse_singers(groups[0]))
  var lineups = List<Lineup>()
  for at, group in groups[1..] {
    invariant every plan: Plan {
      if is_code_of(code, plan.route, plan.lineups) { lineups == plan.lineups[..at] }
    }

    prove every plan: Plan {
      if is_code_of(code, plan.route, plan.lineups) {
        group.bytes == marked_initials(plan.lineups[at].singers, plan.lineups[at].octaves)
      }
    }

    lineups.push(try parse_lineup(group))
  }

  Plan.of_lineups(route, lineups)
}

fn parse_singers(initials: Str) -> List<Singer>? {
  claim every singers: List<Singer> {
    (result == some(singers)) == (initials.bytes == initials_of(singers))
  }

  var singers = List<Singer>()
  for initial in initials.bytes { singers.push(try parse_singer(initial)) }
  singers
}

fn parse_singer(initial: u8) -> Singer? {
  Singer.all.first_where(singer => singer.title[0] == initial)
}

// `next` follows a singer's initial. If it's no mark, they sing as written.
fn octave_marked_by(next: u8?) -> Octave {
  Octave.all.first_where(octave => mark(octave).bytes.first() == next) else :as_written
}

fn parse_lineup(group: Str) -> Lineup? {
  claim every lineup: Lineup {
    if group.bytes == marked_initials(lineup.singers, lineup.octaves) { result == some(lineup) }
  }

  var singers = List<Singer>(), octaves = List<Octave>(), at = 0
  while at < group.size {
    invariant 0 <= at <= group.size and octaves.size == singers.size
    invariant every lineup: Lineup {
      if group.bytes == marked_initials(lineup.singers, lineup.octaves) {
        done = singers.size
        done <= lineup.singers.size
          and singers == lineup.singers[..done]
          and octaves == lineup.octaves[..done]
          and group.bytes[at..] == marked_initials(lineup.singers[done..], lineup.octaves[done..])
      }
    }

    singers.push(try parse_singer(group[at]))
    octave = octave_marked_by(group.bytes.get(at + 1))
    octaves.push(octave)
    at += 1 + mark(octave).size
  }

  Lineup.of_singers(singers, octaves)
}

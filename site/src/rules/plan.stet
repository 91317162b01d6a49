// What a person decides: the route, who leads each part, and who understudies it.
import ./choir { Door, Part, Singer, part_count }
import ./route { Route }

// A part's lead and then its understudies, in the order that they're asked.
pub type Lineup { pub readonly singers: List<Singer> }
  claim @singers.size >= 1
  claim every singer: Singer { @singers.count(other => other == singer) <= 1 }

// Returns none if there's no lead, or if somebody is listed twice.
pub fn Lineup.of_singers(singers: [Singer]) -> Lineup? {
  if singers.is_empty() { return none }
  if Singer.all.any(singer => singers.count(other => other == singer) > 1) { return none }
  Lineup { singers }
}

pub fn Lineup.lead(self) -> Singer { @singers[0] }

pub fn Lineup.understudies(self) -> List<Singer> { @singers[1..] }

fn Lineup.without(self, understudy: Singer) -> Lineup {
  claim result.lead() == @lead()
  claim result.understudies() == @understudies().filter(other => other != understudy)

  Lineup { singers: [@lead()] + @singers[1..].filter(other => other != understudy) }
}

// A rank counts from 0, and one that's past the end means last.
fn Lineup.with_understudy(self, singer: Singer, rank: Size) -> Lineup {
  claim result.lead() == @lead()
  claim result.singers.filter(other => other != singer) == @singers.filter(other => other != singer)
  claim if singer != @lead() {
    result.singers[min(rank + 1, result.singers.size - 1)] == singer
  }

  if singer == @lead() { return self }
  var singers = copy @without(singer).singers
  prove @singers == [@lead()] + @understudies()
  prove singers == [@lead()] + @without(singer).understudies()
  prove singers == @singers.filter(other => other != singer)
  singers.insert(min(rank + 1, singers.size), singer)
  Lineup { singers }
}

// Each of the two takes the other's place, wherever either is listed.
fn Lineup.exchanging(self, a: Singer, b: Singer) -> Lineup {
  claim result.singers == @singers.map(singer => exchanged(singer, a, b))

  Lineup { singers: @singers.map(singer => exchanged(singer, a, b)) }
}

fn exchanged(singer: Singer, a: Singer, b: Singer) -> Singer {
  if singer == a { b } else if singer == b { a } else { singer }
}

pub type Plan { pub readonly route: Route, pub readonly lineups: List<Lineup> }
  claim @lineups.size == part_count
  claim have_different_leads(@lineups)

fn have_different_leads(lineups: [Lineup]) -> Bool {
  for later in 0..lineups.size {
    for earlier in 0..later {
      if lineups[earlier].lead() == lineups[later].lead() { return false }
    }
  }

  true
}

// Returns none unless each part has a lineup, and nobody leads two.
pub fn Plan.of_lineups(route: Route, lineups: [Lineup]) -> Plan? {
  if lineups.size != part_count or not have_different_leads(lineups) { return none }
  Plan { route, lineups }
}

pub fn Plan.lineup(self, part: Part) -> read Lineup { @lineups[Int(part)] }

// Everything that a person can do to a plan.
pub type Change =
  | move_house(host: Singer, door: Door)
  | set_lead(part: Part, singer: Singer)
  | place_understudy(part: Part, singer: Singer, rank: Size)
  | drop_understudy(part: Part, singer: Singer)

// Everybody else who's listed for a part, in the order that they're asked.
spec fn others(plan: Plan, part: Part, singer: Singer) -> [Singer] {
  plan.lineup(part).singers.filter(other => other != singer)
}

spec fn has_traded_places(before: Plan, after: Plan, one: Singer, other: Singer) -> Bool {
  every part: Part {
    (was, now) = (before.lineup(part).singers, after.lineup(part).singers)
    is_led_by_either = was[0] == one or was[0] == other
    now.size == was.size and every at in 0..was.size {
      if is_led_by_either and was[at] == one {
        now[at] == other
      } else if is_led_by_either and was[at] == other {
        now[at] == one
      } else {
        now[at] == was[at]
      }
    }
  }
}

pub fn Plan.apply(edit self, change: Change) {
  // A change does what was asked.
  claim match change {
    :move_house(host, door) => @route.hosts[door] == host
    :set_lead(part, singer) => @lineup(part).lead() == singer
    :place_understudy(part, singer, rank) => singer == @lineup(part).lead()
      or @lineup(part).singers[min(rank + 1, @lineup(part).singers.size - 1)] == singer
    :drop_understudy(part, singer) => not @lineup(part).understudies().has(singer)
  }

  // Only a move changes the route, and it changes no lineup.
  claim if change is :move_house(host, _) {
    @lineups == old @lineups
      and @route.hosts.filter(other => other != host)
        == (old @route).hosts.filter(other => other != host)
  } else {
    @route == old @route
  }

  // Nobody else loses their turn when an understudy is added, moved or dropped.
  claim if change is :place_understudy(part, singer, _) | :drop_understudy(part, singer) {
    @lineup(part).lead() == (old self).lineup(part).lead()
      and others(self, part, singer) == others(old self, part, singer)
      and every other: Part { other == part or @lineup(other) == (old self).lineup(other) }
  }

  // A new lead and the old one trade places in the parts that either led. Nobody else is moved.
  claim if change is :set_lead(part, singer) {
    has_traded_places(old self, self, (old self).lineup(part).lead(), singer)
  }

  match change {
    :move_house(host, door) => @route.move(host, door)
    :set_lead(part, singer) => @set_lead(part, singer)
    :place_understudy(part, singer, rank) =>
      @lineups[Int(part)] = @lineup(part).with_understudy(singer, rank)
    :drop_understudy(part, singer) => @lineups[Int(part)] = @lineup(part).without(singer)
  }
}

// If the new lead was understudying this part or leading another, the old lead takes that place.
fn Plan.set_lead(edit self, part: Part, singer: Singer) {
  claim @lineup(part).lead() == singer
  claim has_traded_places(old self, self, (old self).lineup(part).lead(), singer)

  previous = @lineup(part).lead()
  @lineups = @lineups.map(lineup => {
    is_affected = lineup.lead() == previous or lineup.lead() == singer
    if is_affected { lineup.exchanging(previous, singer) } else { lineup }
  })
}

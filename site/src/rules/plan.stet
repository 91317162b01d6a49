// What a person decides: the route, who leads and understudies each part, and at which octave.
import ./choir { Door, Part, Singer, part_count }
import ./music { Octave }
import ./route { Route }

// A part's lead and then its understudies, in the order that they're asked, and each one's octave.
pub type Lineup { pub readonly singers: List<Singer>, pub readonly octaves: List<Octave> }
  claim @singers.size >= 1 and @octaves.size == @singers.size
  claim every singer: Singer { @singers.count(other => other == singer) <= 1 }

// Returns none if there's no lead, if somebody is listed twice, or unless each has one octave.
pub fn Lineup.of_singers(singers: [Singer], octaves: [Octave]) -> Lineup? {
  if singers.is_empty() or octaves.size != singers.size { return none }
  if Singer.all.any(singer => singers.count(other => other == singer) > 1) { return none }
  Lineup { singers, octaves }
}

// Somebody who isn't listed would start as written.
pub fn Lineup.octave_of(self, singer: Singer) -> Octave {
  claim every at, listed in @singers {
    if listed == singer { result == @octaves[at] }
  }

  claim @singers.has(singer) or result == :as_written

  at = @singers.find(singer) else return :as_written
  @octaves[at]
}

// An octave goes with its singer, wherever they now come in the list.
fn Lineup.relisting(self, singers: [Singer]) -> Lineup {
  proved require singers.size >= 1
  proved require every singer: Singer { singers.count(other => other == singer) <= 1 }
  claim identical(result.singers, singers)
  claim every singer in singers { result.octave_of(singer) == @octave_of(singer) }

  Lineup { singers, octaves: singers.map(singer => @octave_of(singer)) }
}

// Only somebody who's listed has an octave to change.
fn Lineup.with_octave(self, singer: Singer, octave: Octave) -> Lineup {
  var octaves = copy @octaves
  if @singers.find(singer) is some(at) { octaves[at] = octave }
  Lineup { singers: @singers, octaves }
}

pub fn Lineup.lead(self) -> Singer { @singers[0] }

pub fn Lineup.understudies(self) -> List<Singer> { @singers[1..] }

fn Lineup.without(self, understudy: Singer) -> Lineup {
  claim result.lead() == @lead()
  claim result.understudies() == @understudies().filter(other => other != understudy)

  @relisting([@lead()] + @singers[1..].filter(other => other != understudy))
}

// A rank counts from 0, and one that's past the end means last.
fn Lineup.with_understudy(self, singer: Singer, rank: Size) -> Lineup {
  claim result.lead() == @lead()
  claim result.singers.filter(other => other != singer) == @singers.filter(other => other != singer)
  claim if singer != @lead() {
    result.singers[min(rank + 1, result.singers.size - 1)] == singer
  }

  if singer == @lead() { return self }
  var singers = copy @without(singer).singers
  prove @singers == [@lead()] + @understudies()
  prove singers == [@lead()] + @without(singer).understudies()
  prove singers == @singers.filter(other => other != singer)
  singers.insert(min(rank + 1, singers.size), singer)
  prove singers.filter(other => other != singer) == @singers.filter(other => other != singer)
  @relisting(singers)
}

// Each of the two takes the other's place, wherever either is listed.
fn Lineup.exchanging(self, a: Singer, b: Singer) -> Lineup {
  claim result.singers == @singers.map(singer => exchanged(singer, a, b))

  singers = @singers.map(singer => exchanged(singer, a, b))
  prove every singer: Singer {
    singers.count(other => other == singer)
      == @singers.count(other => other == exchanged(singer, a, b))
  }

  @relisting(singers)
}

fn exchanged(singer: Singer, a: Singer, b: Singer) -> Singer {
  if singer == a { b } else if singer == b { a } else { singer }
}

pub type Plan { pub readonly route: Route, pub readonly lineups: List<Lineup> }
  claim @lineups.size == part_count
  claim have_different_leads(@lineups)

fn have_different_leads(lineups: [Lineup]) -> Bool {
  for later in 0..lineups.size {
    for earlier in 0..later {
      if lineups[earlier].lead() == lineups[later].lead() { return false }
    }
  }

  true
}

// Returns none unless each part has a lineup, and nobody leads two.
pub fn Plan.of_lineups(route: Route, lineups: [Lineup]) -> Plan? {
  if lineups.size != part_count or not have_different_leads(lineups) { return none }
  Plan { route, lineups }
}

pub fn Plan.lineup(self, part: Part) -> read Lineup { @lineups[Int(part)] }

// Everything that a person can do to a plan.
pub type Change =
  | move_house(host: Singer, door: Door)
  | set_lead(part: Part, singer: Singer)
  | place_understudy(part: Part, singer: Singer, rank: Size)
  | drop_understudy(part: Part, singer: Singer)
  | set_octave(part: Part, singer: Singer, octave: Octave)

// Everybody else who's listed for a part, in the order that they're asked.
spec fn others(plan: Plan, part: Part, singer: Singer) -> [Singer] {
  plan.lineup(part).singers.filter(other => other != singer)
}

spec fn has_traded_places(before: Plan, after: Plan, one: Singer, other: Singer) -> Bool {
  every part: Part {
    (was, now) = (before.lineup(part).singers, after.lineup(part).singers)
    is_led_by_either = was[0] == one or was[0] == other
    now.size == was.size and every at in 0..was.size {
      if is_led_by_either and was[at] == one {
        now[at] == other
      } else if is_led_by_either and was[at] == other {
        now[at] == one
      } else {
        now[at] == was[at]
      }
    }
  }
}

pub fn Plan.apply(edit self, change: Change) {
  // A change does what was asked.
  claim match change {
    :move_house(host, door) => @route.hosts[door] == host
    :set_lead(part, singer) => @lineup(part).lead() == singer
    :place_understudy(part, singer, rank) => singer == @lineup(part).lead()
      or @lineup(part).singers[min(rank + 1, @lineup(part).singers.size - 1)] == singer
    :drop_understudy(part, singer) => not @lineup(part).understudies().has(singer)
    :set_octave(part, singer, octave) =>
      not @lineup(part).singers.has(singer) or @lineup(part).octave_of(singer) == octave
  }

  // No other octave changes while its singer is listed, and anyone who's new starts as written.
  claim every part: Part {
    every singer: Singer {
      (was, now) = ((old self).lineup(part), @lineup(part))
      is_kept = was.singers.has(singer) and now.singers.has(singer)
      change == :set_octave(part, singer, now.octave_of(singer))
        or now.octave_of(singer) == if is_kept { was.octave_of(singer) } else { :as_written }
    }
  }

  // An octave changes nobody's place in any list.
  claim if change is :set_octave(_, _, _) {
    every part: Part { @lineup(part).singers == (old self).lineup(part).singers }
  }

  // Only a move changes the route, and it changes no lineup.
  claim if change is :move_house(host, _) {
    @lineups == old @lineups
      and @route.hosts.filter(other => other != host)
        == (old @route).hosts.filter(other => other != host)
  } else {
    @route == old @route
  }

  // Nobody else loses their turn when an understudy is added, moved or dropped.
  claim if change is :place_understudy(part, singer, _) | :drop_understudy(part, singer) {
    @lineup(part).lead() == (old self).lineup(part).lead()
      and others(self, part, singer) == others(old self, part, singer)
      and every other: Part { other == part or @lineup(other) == (old self).lineup(other) }
  }

  // A new lead and the old one trade places in the parts that either led. Nobody else is moved.
  claim if change is :set_lead(part, singer) {
    has_traded_places(old self, self, (old self).lineup(part).lead(), singer)
  }

  match change {
    :move_house(host, door) => @route.move(host, door)
    :set_lead(part, singer) => @set_lead(part, singer)
    :place_understudy(part, singer, rank) =>
      @lineups[Int(part)] = @lineup(part).with_understudy(singer, rank)
    :drop_understudy(part, singer) => @lineups[Int(part)] = @lineup(part).without(singer)
    :set_octave(part, singer, octave) =>
      @lineups[Int(part)] = @lineup(part).with_octave(singer, octave)
  }
}

// If the new lead was understudying this part or leading another, the old lead takes that place.
fn Plan.set_lead(edit self, part: Part, singer: Singer) {
  claim @lineup(part).lead() == singer
  claim has_traded_places(old self, self, (old self).lineup(part).lead(), singer)

  previous = @lineup(part).lead()
  @lineups = @lineups.map(lineup => {
    is_affected = lineup.lead() == previous or lineup.lead() == singer
    if is_affected { lineup.exchanging(previous, singer) } else { lineup }
  })
}

// Who sings which part at each door.
import ./choir { Door, Part, Singer, part_count }
import ./plan { Plan }

// Each part's singer, in order of importance, or none where the part is vacant.
pub type Cast { pub readonly singers: List<Singer?> }
  claim @singers.size == part_count
  // Nobody has two parts.
  claim every later in 0..part_count {
    every earlier in 0..later {
      @singers[later] is none or @singers[earlier] != @singers[later]
    }
  }

pub fn Cast.singer_of(self, part: Part) -> Singer? { @singers[Int(part)] }

pub fn Cast.part_of(self, singer: Singer) -> Part? {
  claim every part: Part { (result == some(part)) == (@singer_of(part) == some(singer)) }

  Part.all.first_where(part => @singer_of(part) == some(singer))
}

// The first singer in a part's lineup who hasn't gone home, and isn't among those who are `busy`.
spec fn first_free(plan: Plan, door: Door, part: Int, busy: [Singer?]) -> Singer? {
  at_home = plan.route.hosts[..door]
  plan.lineups[part].singers.first_where(
    singer => not at_home.has(singer) and not busy.has(some(singer))
  )
}

pub fn cast_at(plan: Plan, door: Door) -> Cast {
  // A part goes to the first listed singer who is present and has no more important part.
  claim every part in 0..part_count {
    result.singers[part] == first_free(plan, door, part, result.singers[..part])
  }

  // Nobody is called back out of their house.
  claim every earlier in 0..door { not result.singers.has(some(plan.route.hosts[earlier])) }

  var singers = List<Singer?>()
  for lineup in plan.lineups {
    invariant every part in 0..singers.size {
      singers[part] == first_free(plan, door, part, singers[..part])
    }

    chosen = lineup.singers.first_where(
      singer => plan.route.is_out(singer, door) and not singers.has(some(singer))
    )
    singers.push(chosen)
  }

  Cast { singers }
}

// At the first door, every part is sung by its lead.
pub proof fn the_leads_begin(plan: Plan, part: Part) {
  claim cast_at(plan, 0).singer_of(part) == some(plan.lineup(part).lead())
}

// The tune is never lost while anyone who's listed for it is still out.
pub proof fn the_melody_comes_first(plan: Plan, door: Door, singer: Singer) {
  claim if plan.lineup(:melody).singers.has(singer) and plan.route.is_out(singer, door) {
    cast_at(plan, door).singer_of(:melody) is not none
  }
}

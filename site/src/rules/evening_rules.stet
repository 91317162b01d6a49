// The brief's rules, claimed of the evening that the page draws and sings. They're worded in terms
// of what each visit holds, and use none of the helpers that work that out.
part of visit

// All eight set out, and the houses come in the order of the route.
pub proof fn the_evening_follows_the_route(carol: Carol, plan: Plan, door: Door, singer: Singer) {
  spec visits = evening(carol, plan)
  claim visits[0].present.has(singer)
  claim visits[door].door == door and visits[door].host == plan.route.hosts[door]
  claim visits[door].carol == carol
}

// The host is the only one to leave, and nobody joins. The last host leaves an empty street.
pub proof fn only_the_host_goes_in(carol: Carol, plan: Plan, door: Door, singer: Singer) {
  spec visits = evening(carol, plan)
  spec walks_on = door + 1 < door_count and visits[door + 1].present.has(singer)
  claim visits[door].present.has(visits[door].host)
  claim walks_on == (visits[door].present.has(singer) and singer != visits[door].host)
}

pub proof fn never_heard_again(carol: Carol, plan: Plan, door: Door, later: Door) {
  spec visits = evening(carol, plan)
  spec gone = visits[door].host
  claim if door < later { not visits[later].present.has(gone) }
  claim if door < later {
    every part: Part { visits[later].cast.singer_of(part) != some(gone) }
  }

  claim if door < later { visits[later].notes_of(gone).is_empty() }
}

// Present, and not covering a part that's more important than this one.
spec fn is_free_for(visit: Visit, part: Part, singer: Singer) -> Bool {
  visit.present.has(singer) and every other: Part {
    if Int(other) < Int(part) { visit.cast.singer_of(other) != some(singer) }
  }
}

// A part goes to the first listed singer who's free, and is vacant only if none is.
pub proof fn the_first_free_singer_covers(carol: Carol, plan: Plan, door: Door, part: Part) {
  spec visit = evening(carol, plan)[door]
  claim visit.cast.singer_of(part)
    == plan.lineup(part).singers.first_where(singer => is_free_for(visit, part, singer))

  prove every singer: Singer {
    is_free_for(visit, part, singer) != is_taken(plan, door, Int(part), singer)
  } by {
    free_or_taken(carol, plan, door, part, singer)
  }
}

// Nobody is pushed out of a part. They keep it until they go in, or take a more important one.
pub proof fn nobody_is_displaced(carol: Carol, plan: Plan, door: Door, part: Part, singer: Singer) {
  spec visits = evening(carol, plan)
  claim if door + 1 < door_count and visits[door].cast.singer_of(part) == some(singer) {
    singer == visits[door].host or any next: Part {
      Int(next) <= Int(part) and visits[door + 1].cast.singer_of(next) == some(singer)
    }
  }

  if door + 1 < door_count and visits[door].cast.singer_of(part) == some(singer) {
    the_taken_stay_taken(plan, door, Int(part) + 1)
    prove is_taken(plan, door + 1, Int(part) + 1, singer)
    if singer != visits[door].host { prove not plan.route.hosts[..door + 1].has(singer) }
  }
}

// Nobody is given a part that they aren't listed for, or stands idle while one that they are listed
// for is vacant.
pub proof fn the_lists_are_honored(
  carol: Carol,
  plan: Plan,
  door: Door,
  part: Part,
  singer: Singer,
) {
  spec visit = evening(carol, plan)[door]
  spec is_listed = plan.lineup(part).singers.has(singer)
  claim if visit.cast.singer_of(part) == some(singer) { is_listed }
  claim if is_listed and visit.idle().has(singer) { visit.cast.singer_of(part) is not none }

  the_first_free_singer_covers(carol, plan, door, part)
  prove if visit.idle().has(singer) { is_free_for(visit, part, singer) }
}

// Whoever has a part has no other, so the notes of that one part are all that they sing.
pub proof fn nobody_has_two_parts(carol: Carol, plan: Plan, door: Door, one: Part, other: Part) {
  spec cast = evening(carol, plan)[door].cast
  claim if one != other and cast.singer_of(one) is some(singer) {
    cast.singer_of(other) != some(singer)
  }
}

// Each door has the next line of the carol, in the key that its own house asks for.
pub proof fn each_house_has_its_key(carol: Carol, plan: Plan, door: Door) {
  spec visit = evening(carol, plan)[door]
  claim visit.key() == carol.key_for(plan.route.hosts[door])
  claim visit.line() == carol.line_at(door)
}

// Each note is sung at just the octave that the plan has for that singer in that part, or else it's
// marked as a strain and sung at their limit.
pub proof fn each_note_has_its_octave(carol: Carol, plan: Plan, door: Door, part: Part, at: Int) {
  require 0 <= at < carol.line_at(door).steps.size

  spec visit = evening(carol, plan)[door]
  spec lineup = plan.lineup(part)
  spec written = carol.line_at(door).steps[at].notes[Int(part)].pitch_in(:c)
    + carol.key_for(plan.route.hosts[door]).semitones
  claim every rank, singer in lineup.singers {
    if visit.cast.singer_of(part) == some(singer) {
      note = visit.notes_of(singer)[at]
      chosen = match lineup.octaves[rank] {
        :up => written + 12
        :as_written => written
        :down => written - 12
      }

      if chosen > singer.highest {
        note.reach == :too_high and note.pitch == singer.highest
      } else if chosen < singer.lowest {
        note.reach == :too_low and note.pitch == singer.lowest
      } else {
        note.reach == :comfortable and note.pitch == chosen
      }
    }
  }
}

spec fn plan_after(plan: Plan, change: Change) -> Plan {
  var changed = plan
  changed.apply(change)
  changed
}

// Changing an octave changes nobody's part, and no notes but that singer's in that part.
pub proof fn an_octave_disturbs_nobody(
  carol: Carol,
  plan: Plan,
  door: Door,
  part: Part,
  singer: Singer,
  octave: Octave,
  other: Singer,
) {
  spec before = evening(carol, plan)[door]
  spec after = evening(carol, plan_after(plan, :set_octave(part, singer, octave)))[door]
  claim after.cast == before.cast
  claim if other != singer or before.cast.singer_of(part) != some(singer) {
    after.notes_of(other) == before.notes_of(other)
  }
}

// The rest of this file only serves the proofs above.

// Gone home, or busy with one of the `parts` most important parts.
spec fn is_taken(plan: Plan, door: Door, parts: Int, singer: Singer) -> Bool {
  require 0 <= parts <= part_count

  plan.route.hosts[..door].has(singer) or cast_at(plan, door).singers[..parts].has(some(singer))
}

proof fn free_or_taken(carol: Carol, plan: Plan, door: Door, part: Part, singer: Singer) {
  claim is_free_for(Visit(carol, plan, door), part, singer)
    != is_taken(plan, door, Int(part), singer)

  prove plan.route.hosts[..door].has(singer) != plan.route.hosts[door..].has(singer)
}

proof fn the_taken_stay_taken(plan: Plan, door: Door, parts: Int) {
  require door + 1 < door_count, 0 <= parts <= part_count
  claim every singer: Singer {
    if is_taken(plan, door, parts, singer) { is_taken(plan, door + 1, parts, singer) }
  }

  if parts > 0 {
    the_taken_stay_taken(plan, door, parts - 1)
    prove every singer: Singer {
      if is_taken(plan, door, parts, singer) { is_taken(plan, door + 1, parts, singer) }
    } by {
      one_more_part(plan, door, parts - 1, singer)
    }
  }
}

// Whoever was passed over for a part is passed over again, so its singer is still the first choice.
proof fn one_more_part(plan: Plan, door: Door, part: Int, singer: Singer) {
  require door + 1 < door_count, 0 <= part < part_count
  require every other: Singer {
    if is_taken(plan, door, part, other) { is_taken(plan, door + 1, part, other) }
  }

  claim if is_taken(plan, door, part + 1, singer) { is_taken(plan, door + 1, part + 1, singer) }

  spec listed = plan.lineups[part].singers
  spec now = cast_at(plan, door).singers
  spec next = cast_at(plan, door + 1).singers

  // At the next door, the part goes to the first listed singer who isn't taken.
  prove next[part] == listed.first_where(other => not is_taken(plan, door + 1, part, other))
  prove if now[part] == some(singer) and not is_taken(plan, door + 1, part, singer) {
    next[part] == some(singer)
  }
}

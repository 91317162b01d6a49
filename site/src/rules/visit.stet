// One stop on the route, and the notes that each singer makes there.
import ./carols { Carol }
import ./casting { Cast, cast_at }
import ./choir { Door, Part, Singer, door_count, part_count }
import ./music { Key, Line, Octave, Step }
import ./plan { Change, Plan }

part evening_rules

pub type Visit {
  pub readonly carol: Carol,
  pub readonly door: Door,
  pub readonly host: Singer,
  // The melody's lead is the leader for the whole evening, and may have gone in by now.
  pub readonly leader: Singer,
  // Those who are still out, including the host.
  pub readonly present: List<Singer>,
  pub readonly cast: Cast,
  // The octave that each part is sung at. A vacant part stays as it's written.
  pub readonly octaves: List<Octave>,
}
  claim @octaves.size == part_count
  // The party is one smaller at each door, and nobody is in it twice.
  claim @present.size == door_count - @door and @present.has(@host)
  claim every singer: Singer { @present.count(other => other == singer) <= 1 }
  // Only those who are there have parts.
  claim every part: Part {
    if @cast.singer_of(part) is some(singer) { @present.has(singer) }
  }

pub fn Visit.new(carol: Carol, plan: Plan, door: Door) -> Visit {
  claim result.carol == carol and result.door == door
  claim result.host == plan.route.hosts[door] and result.present == plan.route.hosts[door..]
  claim result.cast == cast_at(plan, door) and result.leader == plan.lineup(:melody).lead()
  claim every part: Part {
    result.octave_of(part) == match result.cast.singer_of(part) {
      some(singer) => plan.lineup(part).octave_of(singer)
      none => :as_written
    }
  }

  (hosts, cast) = (plan.route.hosts, cast_at(plan, door))
  octaves = Part.all.map(part => {
    singer = cast.singer_of(part) else return Octave.as_written
    plan.lineup(part).octave_of(singer)
  })

  leader = plan.lineup(:melody).lead()
  Visit { carol, door, host: hosts[door], leader, present: hosts[door..], cast, octaves }
}

// The page draws and sings these visits, and no others.
pub fn evening(carol: Carol, plan: Plan) -> List<Visit> {
  claim result.size == door_count
  claim every door in 0..door_count { result[door] == Visit(carol, plan, door) }

  var visits = List<Visit>()
  for door in 0..door_count { visits.push(Visit(carol, plan, door)) }
  visits
}

pub fn Visit.key(self) -> Key { @carol.key_for(@host) }

pub fn Visit.line(self) -> read Line { @carol.line_at(@door) }

pub fn Visit.written_pitch(self, part: Part, step: Step) -> Int {
  // Each part has its own note, moved from C to the key that this house asks for.
  claim result == step.notes[Int(part)].pitch_in(:c) + @carol.key_for(@host).semitones

  step.note_for(part).pitch_in(@key())
}

pub fn Visit.octave_of(self, part: Part) -> Octave { @octaves[Int(part)] }

// The note that a part's singer tries for, which is the written one at their own octave.
pub fn Visit.wanted_pitch(self, part: Part, step: Step) -> Int {
  claim result - @written_pitch(part, step) == match @octaves[Int(part)] {
    :up => 12
    :as_written => 0
    :down => -12
  }

  @written_pitch(part, step) + @octave_of(part).semitones
}

// Those who are present and have no part. They hold the lanterns.
pub fn Visit.idle(self) -> List<Singer> {
  claim every singer: Singer {
    result.has(singer) == (@present.has(singer) and not @cast.singers.has(some(singer)))
  }

  @present.filter(singer => @cast.part_of(singer) is none)
}

pub type Reach = comfortable | too_high | too_low

pub fn reach(singer: Singer, pitch: Int) -> Reach {
  if pitch > singer.highest {
    :too_high
  } else if pitch < singer.lowest {
    :too_low
  } else {
    :comfortable
  }
}

// Whether a singer would have every note of a part at this door and octave, whoever is cast in it.
pub fn Visit.suits(self, singer: Singer, part: Part, octave: Octave) -> Bool {
  claim result == every step in @line().steps {
    singer.lowest <= @written_pitch(part, step) + octave.semitones <= singer.highest
  }

  @line().steps
    .all(step => reach(singer, @written_pitch(part, step) + octave.semitones) == :comfortable)
}

// A note as it comes out. A singer who can't reach the wanted pitch sticks at their own limit.
pub data Sung { start: Int, length: Int, syllable: Text, pitch: Int, reach: Reach }

// All that a singer sings at this door. The sound is made from these notes alone.
pub fn Visit.notes_of(self, singer: Singer) -> List<Sung> {
  // Nobody sings two notes at once.
  claim every later in 0..result.size {
    every earlier in 0..later {
      result[earlier].start + result[earlier].length <= result[later].start
    }
  }

  // No voice goes beyond its range.
  claim every note in result { singer.lowest <= note.pitch <= singer.highest }

  // Whoever has a part sings all of it, and at their octave wherever they can.
  claim if @cast.part_of(singer) is some(part) {
    result.size == @line().steps.size and every at, step in @line().steps {
      wanted = @wanted_pitch(part, step)
      result[at].start == step.start
        and result[at].length == step.length
        and result[at].syllable == step.syllable
        and (result[at].pitch == wanted) == (singer.lowest <= wanted <= singer.highest)
    }
  } else {
    result.is_empty()
  }

  // A note that's out of reach is marked as too high or too low, and is sung at the nearer limit.
  claim if @cast.part_of(singer) is some(part) {
    every at, step in @line().steps {
      wanted = @wanted_pitch(part, step)
      match result[at].reach {
        :comfortable => result[at].pitch == wanted
        :too_high => wanted > singer.highest and result[at].pitch == singer.highest
        :too_low => wanted < singer.lowest and result[at].pitch == singer.lowest
      }
    }
  }

  part = @cast.part_of(singer) else return []
  @line().steps.map(step => {
    wanted = @wanted_pitch(part, step)
    Sung {
      start: step.start,
      length: step.length,
      syllable: step.syllable,
      pitch: wanted.clamp(singer.lowest, singer.highest),
      reach: reach(singer, wanted),
    }
  })
}

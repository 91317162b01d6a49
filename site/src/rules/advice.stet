// Finds the one change that would help a plan most.
import ./carols { Carol }
import ./choir { Part, Singer, door_count }
import ./music { Octave }
import ./plan { Change, Plan }
import ./verdict { Verdict, judge }
import ./visit { evening }

// A change that wins no pies is still worth making if it leaves fewer faults.
pub data Advice { change: Change, more_pies: Int, fewer_faults: Int }

// Returns none if no single change makes the evening any better.
pub fn best_change(carol: Carol, plan: Plan) -> Advice? {
  (pies, faults) = measure(carol, plan)
  options = every_change(plan).map(change => {
    var changed = copy plan
    changed.apply(change)
    (new_pies, new_faults) = measure(carol, changed)
    Advice { change, more_pies: new_pies - pies, fewer_faults: faults - new_faults }
  })

  options.filter(option => option.worth() > (0, 0)).max_by(option => option.worth())
}

fn Advice.worth(self) -> (Int, Int) { (@more_pies, @fewer_faults) }

fn measure(carol: Carol, plan: Plan) -> (Int, Int) {
  verdicts = evening(carol, plan).map(judge)
  (verdicts.sum(found => found.pies()), verdicts.sum(count_faults))
}

fn count_faults(found: Verdict) -> Int {
  found.lost_notes
    + found.hollow_chords
    + found.upside_down_chords
    + found.neglected.size
    + found.strains.sum(strain => strain.notes)
}

fn every_change(plan: Plan) -> List<Change> {
  var changes = List<Change>()
  for singer in Singer.all {
    for door in 0..door_count { changes.push(:move_house(singer, door)) }
    for part in Part.all {
      listed = plan.lineup(part).singers
      changes.push(:set_lead(part, singer))
      if listed.has(singer) { changes.push(:drop_understudy(part, singer)) }
      for rank in 0..listed.size { changes.push(:place_understudy(part, singer, rank)) }
    }
  }

  // These come last, so that an octave is advised only if it does better than anything else.
  for part in Part.all {
    lineup = plan.lineup(part)
    for singer in lineup.singers {
      for octave in Octave.all {
        if octave != lineup.octave_of(singer) { changes.push(:set_octave(part, singer, octave)) }
      }
    }
  }

  changes
}

const ordinals: List<Text> = [
  "first", "second", "third", "fourth", "fifth", "sixth", "seventh", "eighth",
]

pub fn Advice.text(self) -> Text {
  step = match @change {
    :move_house(host, door) => "Make {host.title}’s house the {ordinals[door]} stop."
    :set_lead(part, singer) => "Have {singer.title} lead the {part.name}."
    :place_understudy(part, singer, rank) =>
      "Make {singer.title} the {ordinals[rank]} understudy for the {part.name}."
    :drop_understudy(part, singer) => "Take {singer.title} off the list for the {part.name}."
    :set_octave(part, singer, octave) => "Have {singer.title} sing the {part.name} {octave.title}."
  }

  if @more_pies == 0 {
    return "{step} That wins no pie yet, but leaves fewer faults."
  }

  "{step} That wins {@more_pies.with_noun("more pie", "more pies")}."
}

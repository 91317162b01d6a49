// The score tells the truth about what's sung. The verdict is worked out from the written music, so
// these claims set it beside the notes that the sound is made from.
part of verdict

// Somebody sings a part's note, in the house's key and at their own octave.
spec fn rings_true(visit: Visit, part: Part, at: Int) -> Bool {
  require 0 <= at < visit.line().steps.size

  singer = visit.cast.singer_of(part) else return false
  note = visit.notes_of(singer).get(at) else return false
  note.pitch == visit.wanted_pitch(part, visit.line().steps[at])
}

pub proof fn a_note_counts_if_it_rings_true(visit: Visit, part: Part, at: Int) {
  require 0 <= at < visit.line().steps.size
  claim is_heard(visit, part, visit.line().steps[at]) == rings_true(visit, part, at)
}

pub proof fn the_tune_is_judged_fairly(visit: Visit) {
  spec steps = visit.line().steps
  claim judge(visit).earns(:tune) == every step in steps { is_heard(visit, :melody, step) }

  count_range(steps, step => not is_heard(visit, :melody, step))
}

pub proof fn the_harmony_is_judged_fairly(visit: Visit) {
  spec steps = visit.line().steps
  spec has_good_chords = every step in steps {
    not is_hollow(visit, step) and not is_upside_down(visit, step)
  }

  spec has_vacancy = any part: Part { visit.cast.singer_of(part) is none }
  spec is_neglectful = has_vacancy and not visit.idle().is_empty()
  claim judge(visit).earns(:harmony) == (has_good_chords and not is_neglectful)

  spec found = judge(visit)
  prove found.neglected.is_empty() != is_neglectful
  count_range(steps, step => is_hollow(visit, step))
  count_range(steps, step => is_upside_down(visit, step))
}

// A plan that has no octaves never loses a pie to the rule that came with them.
pub proof fn only_octaves_turn_a_chord_over(carol: Carol, plan: Plan, door: Door) {
  spec has_no_octaves = every lineup in plan.lineups {
    every octave in lineup.octaves { octave == :as_written }
  }

  claim if has_no_octaves { judge(evening(carol, plan)[door]).upside_down_chords == 0 }

  spec visit = evening(carol, plan)[door]
  if has_no_octaves {
    carols.the_bass_is_written_lowest(carol, door)
    prove every part: Part { visit.octave_of(part) == :as_written }
    prove visit.line() == carol.line_at(door)
    prove every step in visit.line().steps { not is_upside_down(visit, step) } by {
      upright_as_written(visit, step)
    }

    count_range(visit.line().steps, step => is_upside_down(visit, step))
  }
}

pub proof fn ease_is_judged_fairly(visit: Visit) {
  spec is_sung = any part: Part { visit.cast.singer_of(part) is not none }
  spec is_easy = every part: Part { not is_strained(visit, part) }
  claim judge(visit).earns(:ease) == (is_sung and is_easy)
}

proof fn upright_as_written(visit: Visit, step: Step) {
  require every part: Part { visit.octave_of(part) == :as_written }
  require every part: Part {
    step.note_for(:bass).pitch_in(:c) <= step.note_for(part).pitch_in(:c)
  }

  claim not is_upside_down(visit, step)
}

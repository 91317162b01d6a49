// The score of the whole evening, with a row for each part and a column for each door.
import ../performance
import ../planner
import ../rules/choir { Part, Singer }
import ../rules/music { Octave }
import ../rules/verdict { Merit }
import ../rules/visit { Sung, Visit }
import ./lineup_editor { LineupEditor }
import ./route_editor { RouteEditor }
import ./pie { Pie }
import ./tally { Tally }
import ./toolbar { Toolbar }

pub view Overview() {
  <section class="overview" aria-label="The evening’s score">
    <div class="band">
      <Toolbar/>
      <RouteEditor/>
    </div>
    for part in Part.all {
      <div class="band" data-part={part.name}>
        <LineupEditor part={part}/>
        <div class="doors">
          for visit in planner.visits key visit.door { <PartCell visit={visit} part={part}/> }
        </div>
      </div>
    }
    <div class="band lanterns">
      <h2>"Lanterns " <small>"for those with no part"</small></h2>
      <div class="doors">
        for visit in planner.visits key visit.door { <LanternCell visit={visit}/> }
      </div>
    </div>
    <div class="band results">
      <Tally/>
      <div class="doors">
        for visit in planner.visits key visit.door { <Outcome visit={visit}/> }
      </div>
    </div>
  </section>
}

// A door's place in a row, where a click turns to that door.
view Slot(visit: Visit, children: view()) {
  <div
    class="slot"
    role="presentation"
    class.current={visit.door == planner.door}
    on.click={performance.go_to(visit.door)}
  >
    children()
  </div>
}

view LanternCell(visit: Visit) {
  <Slot visit={visit}>
    <p class="idle">
      for singer in visit.idle() { <b class="singer-{singer.name}">"{singer.title} "</b> }
      if visit.idle().is_empty() { "nobody" }
    </p>
  </Slot>
}

view PartCell(visit: Visit, part: Part) {
  <Slot visit={visit}>
    if visit.cast.singer_of(part) is some(singer) {
      <Voice
        singer={singer}
        octave={visit.octave_of(part)}
        notes={visit.notes_of(singer)}
        length={visit.line().length}
        step={if visit.door == planner.door { performance.step } else { none }}
      />
    } else if part == :melody {
      <p class="vacant faulty">"no tune"</p>
    } else if planner.verdicts[visit.door].neglected.has(part) {
      <p class="vacant faulty">"vacant"</p>
    } else {
      <p class="vacant"><span class="sr-only">"unsung"</span></p>
    }
  </Slot>
}

// A singer's name over the shape of what they sing. Someone who's stuck at their limit sings a flat
// line.
view Voice(singer: Singer, octave: Octave, notes: List<Sung>, length: Int, step: Int?) {
  live middle = (
    (notes.map(note => note.pitch).min() else 0) + (notes.map(note => note.pitch).max() else 0)
  ) / 2
  live is_high = notes.any(note => note.reach == :too_high)
  live is_low = notes.any(note => note.reach == :too_low)

  <div class="voice singer-{singer.name}" class.faulty={@is_high or @is_low}>
    <p>
      <b>{singer.title}</b>
      if @is_high { <small>" too high"</small> } else if @is_low { <small>" too low"</small> }
    </p>
    if octave != :as_written { <small class="moved">" {octave.label}"</small> }
    <svg viewBox="0 -9 {length} 18" preserveAspectRatio="none" aria-hidden="true">
      for at, note in notes key at {
        <rect
          class.now={step == some(at)}
          class.strained={note.reach != :comfortable}
          x={note.start}
          y={F64(@middle - note.pitch) - 1.0}
          width={F64(note.length) - 0.35}
          height="2.6"
        />
      }
    </svg>
  </div>
}

// A door's chords, as beads that are full, hollow or upside down, and the pies that it earned.
view Outcome(visit: Visit) {
  live found = planner.verdicts[visit.door]
  live faults = [(@found.hollow_chords, "hollow"), (@found.upside_down_chords, "upside down")]
    .filter(((count, _)) => count > 0)
    .map(((count, fault)) => "{count} {fault}")

  <button
    class="plain outcome slot"
    class.current={visit.door == planner.door}
    aria-pressed={visit.door == planner.door}
    aria-label="Door {visit.door + 1}, {visit.host.title}’s house: {@found.pies()} of 3 pies"
    on.click={performance.go_to(visit.door)}
  >
    <span class="chords">
      for step in visit.line().steps key step.start {
        if verdict.expected_chord(visit, step) is not none {
          <i
            class.hollow={verdict.is_hollow(visit, step)}
            class.upside-down={verdict.is_upside_down(visit, step)}
          ></i>
        }
      }
    </span>
    <small class.danger={not @faults.is_empty() or @found.is_silent}>
      if not @faults.is_empty() {
        for fault in @faults { <span class="fault">"{fault} "</span> }
      } else if @found.is_silent {
        "silence"
      } else if visit.present.size == 1 {
        "solo"
      } else {
        "full"<span class="wide-only">" chords"</span>
      }
    </small>
    <span class="pies">
      for merit in Merit.all { <Pie is_earned={@found.earns(merit)}/> }
    </span>
  </button>
}

// One door's music on five staves, marked wherever it went wrong.
import browser
import page
import ../rules/choir { Part }
import ../rules/verdict
import ../rules/visit { Visit }
import ./engraving { Column }
import ./glyphs { AccidentalSign, ClefSign, NoteSign, TimeSign, y_of }

const staff_left = 70.0
const staff_right = 858.0
const words_y = 166
const chords_y = 420

// A note stands this far into its column, which leaves room for a bar line and an accidental.
const indent = 17.0

// Where a part's bottom line is. On paper the parts go from the highest to the lowest.
table staff_y(part: Part) -> Int {
  :descant => 62
  :melody  => 134
  :alto    => 222
  :tenor   => 304
  :bass    => 384
}

// If the step that's being sung isn't wholly in the frame, this brings it to the middle. The sheet
// jumps, since a short note would be over before it had slid there.
fn keep_sung_step_in_view() {
  (some(sung), some(frame)) = (page.rect(".sheet .now"), page.rect("#sheet-frame")) else return
  if frame.x <= sung.x and sung.x + sung.width <= frame.x + frame.width { return }
  off_center = (sung.x + sung.width / 2.0) - (frame.x + frame.width / 2.0)
  document.element("div#sheet-frame").scroll_left += off_center
}

// `step` is the one that's being sung.
pub view Sheet(visit: Visit, step: Int?) {
  live columns = engraving.columns(visit.line(), staff_left + 88.0, staff_right)

  task follow_the_singing {
    run while step is not none
    restart on step

    loop {
      await next_draw()
      keep_sung_step_in_view()
      await Window.wait_for(["resize"])
    }
  }

  <figure>
    <div
      id="sheet-frame"
      class="scroller"
      tabindex="0"
      role="group"
      aria-label="Sheet music"
      on.scroll={keep_sung_step_in_view()}
    >
      <svg class="sheet" viewBox="0 0 860 458" role="img" aria-label="The five parts at this door">
        for at, column in @columns key at {
          <Backdrop visit={visit} at={at} column={column} is_sung={step == some(at)}/>
        }
        for part in Part.all { <Staff visit={visit} part={part} columns={@columns}/> }
        <text class="label" y={chords_y + 4}>"Chords"</text>
      </svg>
    </div>
    <figcaption>
      <span class="key-strained">"Red notes are out of the singer’s range."</span>
      <span>"Pale ones go unsung."</span>
      <span>"A chord is hollow if its third is missing, or is all there is."</span>
      <span class="key-upside-down">"▼ marks one that’s upside down."</span>
      if visit.octaves.any(octave => octave != :as_written) {
        <span>"A line that’s sung an octave away is printed as written."</span>
      }
    </figcaption>
  </figure>
}

// What a step has apart from its notes: its syllable, and its chord's name and mark.
view Backdrop(visit: Visit, at: Int, column: Column, is_sung: Bool) {
  live step = visit.line().steps[at]
  live is_hollow = verdict.is_hollow(visit, @step)
  live is_upside_down = verdict.is_upside_down(visit, @step)

  <g
    class="step"
    class.hollow={@is_hollow}
    class.upside-down={@is_upside_down}
    class.now={is_sung}
    transform="translate({column.x + indent} 0)"
  >
    <rect x="-14" y="4" width="28" height="450" rx="8"/>
    <text class="syllable" class.lost={not verdict.is_heard(visit, :melody, @step)} y={words_y}>
      {@step.syllable}
    </text>
    if verdict.expected_chord(visit, @step) is some(chord) {
      if @is_upside_down {
        <path d="M-6 {chords_y - 5}h12l-6 11z"/>
      } else {
        <circle cy={chords_y} r="5"/>
      }
      <text class="chord" y={chords_y + 23}>{chord.name_in(visit.key())}</text>
    }
  </g>
}

view Staff(visit: Visit, part: Part, columns: List<Column>) {
  live clef = engraving.clef_for(part)
  live key = visit.key()
  live singer = visit.cast.singer_of(part)
  live octave = visit.octave_of(part)

  <g
    class="staff"
    class.unsung={@singer is none}
    data-staff={part.name}
    transform="translate(0 {staff_y(part)})"
  >
    <text class="label" y="-17">{part.title}</text>
    <text class="singer" y="-2">{@singer?.title else "nobody"}</text>
    if @octave != :as_written { <text class="moved" y="14">{@octave.label}</text> }
    for line in 0..5 {
      <path class="rule" d="M{staff_left} {y_of(2 * line)}H{staff_right}"/>
    }
    <path class="rule" d="M{staff_left} 0V{y_of(8)}M{staff_right} 0V{y_of(8)}"/>
    <ClefSign clef={@clef} x={staff_left + 14.0}/>
    for at, position in engraving.signature(@key, @clef) key at {
      <AccidentalSign
        sign={if @key.sharps > 0 { :sharp } else { :flat }}
        x={staff_left + 35.0 + 8.0 * F64(at)}
        position={position}
      />
    }
    <TimeSign x={staff_left + 40.0 + 8.0 * F64(@key.sharps.abs())}/>
    for at, step in visit.line().steps key at {
      note = step.note_for(part)
      position = engraving.position(note, @key, @clef)
      if columns[at].begins_bar { <path class="rule" d="M{columns[at].x} 0V{y_of(8)}"/> }
      <g
        class="note"
        class.strained={@singer is not none and not verdict.is_heard(visit, part, step)}
        transform="translate({columns[at].x + indent} 0)"
      >
        if note.is_raised {
          <AccidentalSign sign={engraving.raising_sign(@key)} x={-11.0} position={position}/>
        }
        <NoteSign position={position} length={step.length}/>
      </g>
    }
  </g>
}

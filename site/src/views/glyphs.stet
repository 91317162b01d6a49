// The signs of music, drawn by hand since no font can be counted on to have them. Each is for a
// staff whose bottom line is at y = 0.
import ./engraving { Accidental, Clef }
import ../rules/music { eighths_in_bar }

pub fn y_of(position: Int) -> F64 { -3.5 * F64(position) }

pub view ClefSign(clef: Clef, x: F64) {
  if clef == :bass {
    <g class="clef" transform="translate({x} {y_of(6)}) scale(0.7)">
      <path d="M-7 0C-8 -12 10 -13 10 0C10 11 1 18 -8 22"/>
      <circle cx="-5" r="3.4"/>
      <circle cx="16" cy="-5" r="2"/>
      <circle cx="16" cy="5" r="2"/>
    </g>
  } else {
    <g class="clef" transform="translate({x} {y_of(2)}) scale(0.7)">
      <path d="M1 6C-6 4 -5 -8 3 -9C13 -9 15 8 3 10C-9 12 -15 -2 -6 -12C0 -19 9 -25 7 -37C6 -46 -2 -41 -2 -29C-2 -18 5 8 5 17C5 26 -5 26 -5 20"/>
      <circle cx="-3" cy="20" r="3"/>
      if clef == :tenor { <text x="-3" y="37">"8"</text> }
    </g>
  }
}

// The beat is a quarter note.
pub view TimeSign(x: F64) {
  <g class="time" transform="translate({x} 0)">
    <text y={y_of(4)}>"{eighths_in_bar / 2}"</text>
    <text y={y_of(0)}>"4"</text>
  </g>
}

table outline(sign: Accidental) -> Str {
  :sharp   => "M-1.4 -8V9M1.4 -9V8M-3.4 -2L3.4 -4M-3.4 4L3.4 2"
  :flat    => "M-2 -12V4C6 -1 3 -6 -2 -2"
  :natural => "M-2 -9V4L2 2M2 9V-4L-2 -2"
}

pub view AccidentalSign(sign: Accidental, x: F64, position: Int) {
  <path class="accidental" transform="translate({x} {y_of(position)})" d={outline(sign)}/>
}

// `length` is in eighth notes.
pub view NoteSign(position: Int, length: Int) {
  live y = y_of(position)

  // A stem points toward the middle of the staff.
  live side = if position < 4 { 4.0 } else { -4.0 }
  live tip = @y - 5.75 * @side

  for line in engraving.ledger_lines(position) { <path class="ledger" d="M-8 {y_of(line)}H8"/> }
  <ellipse class.open={length >= 4} transform="translate(0 {@y}) rotate(-22)" rx="4.1" ry="2.8"/>
  if length < 8 { <path class="stem" d="M{@side} {@y}V{@tip}"/> }
  if length == 1 {
    <path class="flag" d="M{@side} {@tip}c1 {1.5 * @side} 9 {1.7 * @side} 5 {4.0 * @side}"/>
  }
  if length == 3 or length == 6 {
    // A dot goes in a space, and never on a line.
    <circle cx="9" cy={y_of(position + 1 - position.floor_mod(2))} r="1.5"/>
  }
}

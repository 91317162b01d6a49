// Where things go on a page of music. A position counts lines and spaces up from a staff's bottom
// line, so its five lines are 0, 2, 4, 6 and 8.
import ../rules/choir { Part }
import ../rules/music { Key, Line, Note, eighths_in_bar }

// `bottom` is the note on the bottom line, in letter names above middle C.
pub table Clef | bottom: Int {
  treble       | 2
  tenor        | -5
  bass         | -10
}

pub table clef_for(part: Part) -> Clef {
  :bass  => :bass
  :tenor => :tenor
  _      => :treble
}

pub fn position(note: Note, key: Key, clef: Clef) -> Int {
  note.letters + key.letters - clef.bottom
}

// The positions of the short lines that a note needs above or below its staff.
pub fn ledger_lines(place: Int) -> List<Int> {
  below = List.filled_by(max(-place, 0) / 2, count => -2 - 2 * count)
  above = List.filled_by(max(place - 8, 0) / 2, count => 10 + 2 * count)
  below + above
}

pub type Accidental = sharp | flat | natural

// The positions of a key's sharps or flats, in the order that they're written.
pub fn signature(key: Key, clef: Clef) -> List<Int> {
  order = if key.sharps > 0 { [8, 5, 9, 6, 3] } else { [4, 7, 3, 6, 2] }
  order[..key.sharps.abs()].map(place => if clef == :bass { place - 2 } else { place })
}

// The only note that these carols raise is the fourth of the scale, which every flat key flattens.
pub fn raising_sign(key: Key) -> Accidental {
  if key.sharps < 0 { :natural } else { :sharp }
}

// Where a step's share of the page begins.
pub data Column { x: F64, begins_bar: Bool }

// A long note gets more room than a short one, but less than its time, so that each syllable fits.
pub fn columns(line: Line, left: F64, right: F64) -> List<Column> {
  unit = (right - left) / F64(line.steps.sum(step => step.length + 3))
  var found = List<Column>(), x = left
  for step in line.steps {
    found.push(Column { x, begins_bar: step.start > 0 and step.start % eighths_in_bar == 0 })
    x += unit * F64(step.length + 3)
  }

  found
}

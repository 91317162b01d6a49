// A door's verdict in words.
import ./choir { Part, Singer }
import ./keynote { keynote_at }
import ./music { Octave, octave_number, pitch_name }
import ./verdict { Merit, Strain, judge }
import ./visit { Visit }

// A complaint, and the pie that it cost.
pub data Remark { merit: Merit, text: Text }

pub fn complaints(visit: Visit) -> List<Remark> {
  found = judge(visit)
  if found.is_silent {
    return [
      Remark { merit: :tune, text: "Silence. Nobody who’s still out is listed for any part." },
    ]
  }

  var remarks = List<Remark>()
  if found.lost_notes > 0 {
    remarks.push(Remark { merit: :tune, text: lost_tune(visit, found.lost_notes) })
  }

  if found.hollow_chords > 0 {
    remarks.push(Remark {
      merit: :harmony,
      text: "{found.hollow_chords.with_noun("chord", "chords")} went hollow.",
    })
  }

  if found.upside_down_chords > 0 {
    remarks.push(Remark {
      merit: :harmony,
      text: "{found.upside_down_chords.with_noun("chord was", "chords were")} upside down.",
    })
  }

  if not found.neglected.is_empty() {
    parts = in_words(found.neglected.map(part => Text(part.name)), "or")
    lanterns = if visit.idle().size == 1 { "a lantern" } else { "lanterns" }
    text = "Nobody sang the {parts}, while {names(visit.idle())} stood by with {lanterns}."
    remarks.push(Remark { merit: :harmony, text })
  }

  for strain in found.strains {
    remarks.push(Remark { merit: :ease, text: attempt(visit, strain) })
  }

  remarks
}

fn lost_tune(visit: Visit, lost: Int) -> Text {
  if visit.cast.singer_of(:melody) is none {
    return "The tune vanished. Everyone who’s listed for the melody has gone home."
  }

  "The tune vanished for {lost} of its {visit.line().steps.size} notes."
}

fn attempt(visit: Visit, strain: Strain) -> Text {
  singer = strain.singer
  notes = strain.notes.with_noun("note", "notes")
  outcome = if strain.reach == :too_high {
    "cracked on {notes} above {pitch_name(singer.highest)}"
  } else {
    "croaked on {notes} below {pitch_name(singer.lowest)}"
  }

  told = "{singer.title}, a {singer.voice}, attempted the {strain.part.name} line and {outcome}."
  better = nearest_fit(visit, singer, strain.part) else return told
  "{told} The line would fit {better.title}."
}

// Of the octaves at which a singer would have the whole line, the nearest to the one that's sung.
fn nearest_fit(visit: Visit, singer: Singer, part: Part) -> Octave? {
  spec now = visit.octave_of(part).semitones
  claim if result is some(found) { visit.suits(singer, part, found) }
  claim every octave: Octave {
    if visit.suits(singer, part, octave) {
      result is some(found) and (found.semitones - now).abs() <= (octave.semitones - now).abs()
    }
  }

  from_nearest: List<Octave> = match visit.octave_of(part) {
    :up => [:up, :as_written, :down]
    :as_written => [:as_written, :down, :up]
    :down => [:down, :as_written, :up]
  }

  from_nearest.first_where(octave => visit.suits(singer, part, octave))
}

// Says how the note was given. It's spelled as the key is, so it's "D♭4" and never "C♯4".
pub fn on_the_keynote(visit: Visit) -> Text {
  name = visit.key().title
  match keynote_at(visit) {
    :hummed(singer, pitch) => "{singer.title} hums the keynote, {name}{octave_number(pitch)}."
    :piped(pitch) => "The pitch pipe gives the keynote, {name}{octave_number(pitch)}."
  }
}

// Says who has taken up a part since the door before.
pub fn handovers(before: Visit, visit: Visit) -> List<Text> {
  Part.all.filter_map(part => {
    previous = try before.cast.singer_of(part)
    singer = try visit.cast.singer_of(part)
    if singer == previous { return none }
    "{singer.title} takes over the {part.name} from {previous.title}."
  })
}

pub fn names(singers: [Singer]) -> Text {
  in_words(singers.map(singer => Text(singer.title)), "and")
}

// Such as "a, b and c".
fn in_words(items: [Text], conjunction: Str) -> Text {
  if items.size < 2 { return items.join("") }
  "{items[..items.size - 1].join(", ")} {conjunction} {items[items.size - 1]}"
}

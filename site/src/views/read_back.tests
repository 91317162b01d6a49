// No claim can say what a view draws, so these tests read the page back for shuffled plans, and
// compare it with the evening whose rules are proved.
import test_tabs { css, open_tab }
import ../page_helpers { link_for, look_at_door, row, total }
import ../rules/carols { Carol }
import ../rules/choir { Part, Singer }
import ../rules/helpers { shuffled_plan, shuffled_plan_with_octaves }
import ../rules/plan { Plan }
import ../rules/remarks
import ../rules/verdict { Merit, judge }
import ../rules/visit { Visit, evening }

with test_tabs

fn titles(singers: [Singer]) -> List<Text> { singers.map(singer => Text(singer.title)) }

fn cell(visit: Visit, part: Part) -> Text {
  singer = visit.cast.singer_of(part) else {
    if part == :melody { return "no tune" }
    return if visit.idle().is_empty() { "unsung" } else { "vacant" }
  }

  pitches = visit.line().steps.map(step => visit.wanted_pitch(part, step))
  words = moved(visit, part).map(label => " {label}").join("")
  if pitches.any(pitch => pitch > singer.highest) { return "{singer.title} too high{words}" }
  if pitches.any(pitch => pitch < singer.lowest) { return "{singer.title} too low{words}" }
  "{singer.title}{words}"
}

// What's said of a line that's moved, going by how far its notes are from the written ones.
fn moved(visit: Visit, part: Part) -> List<Text> {
  step = visit.line().steps[0]
  match visit.wanted_pitch(part, step) - visit.written_pitch(part, step) {
    12 => ["octave up"]
    -12 => ["octave down"]
    else => []
  }
}

// The first 24 have no octaves.
fn plan_at(seed: Int) -> Plan {
  if seed < 24 { shuffled_plan(seed) } else { shuffled_plan_with_octaves(seed) }
}

// What's said of a door's chords follows from the voices that are heard there.
fn summary(visit: Visit) -> Text {
  voices = Singer.all.count(singer => not visit.notes_of(singer).is_empty())
  (hollow, turned) = (judge(visit).hollow_chords, judge(visit).upside_down_chords)
  if hollow > 0 and turned > 0 { return "{hollow} hollow {turned} upside down" }
  if turned > 0 { return "{turned} upside down" }
  if hollow > 0 { return "{hollow} hollow" }
  match voices {
    0 => "silence"
    1 => "solo"
    else => "full chords"
  }
}

fn lantern_holders(visit: Visit) -> Text {
  silent = visit.present.filter(singer => visit.notes_of(singer).is_empty())
  if silent.is_empty() { "nobody" } else { titles(silent).join(" ") }
}

fn strained_notes(visit: Visit, part: Part) -> Int {
  singer = visit.cast.singer_of(part) else return 0
  visit.notes_of(singer).count(note => note.reach != :comfortable)
}

test "the score is that of the plan's evening" {
  set_time_limit(120s)
  seed = each(0..40)
  (chosen, shown) = (Carol.all[seed % 3], plan_at(seed))
  expected = evening(chosen, shown)
  tab = open_tab(link_for(chosen, shown))
  for part in Part.all {
    expect row(tab, part.name) == expected.map(visit => cell(visit, part))
    expect tab.count(css("[data-part={part.name}] .strained"))
      == expected.sum(visit => strained_notes(visit, part))
  }

  expect tab.texts(css(".lanterns .slot")) == expected.map(lantern_holders)
  expect tab.texts(css(".outcome small")) == expected.map(summary)
  for at, found in expected.map(judge) {
    expect tab.count(css(".outcome:nth-child({at + 1}) .hollow")) == found.hollow_chords
    expect tab.count(css(".outcome:nth-child({at + 1}) .upside-down")) == found.upside_down_chords
    expect tab.count(css(".outcome:nth-child({at + 1}) .pie:not(.withheld)"))
      == Merit.all.count(merit => found.earns(merit))
  }

  won = expected.map(judge).sum(found => Merit.all.count(merit => found.earns(merit)))
  expect total(tab) == "{won} of 24 mince pies"
}

test "the street and the sheet music are those of the chosen door" {
  set_time_limit(120s)
  seed = each(0..40)
  (chosen, shown, at) = (Carol.all[seed % 3], plan_at(seed), seed % 8)
  expected = evening(chosen, shown)[at]
  tab = open_tab(link_for(chosen, shown))
  look_at_door(tab, at + 1)
  expect tab.is_visible("At {expected.host.title}’s house, in {expected.key().title} major")

  out = Singer.all.filter(singer => not shown.route.hosts[..at].has(singer))
  with_parts = out.filter(singer => expected.cast.singers.has(some(singer)))
  expect tab.texts(css(".walker:not(.indoors) text")) == titles(out)
  expect tab.texts(css(".caroler:has(.songbook) text")) == titles(with_parts)
  for part in Part.all {
    staff = "[data-staff={part.name}]"
    expect tab.texts(css("{staff} .singer")) == [expected.cast.singer_of(part)?.title else "nobody"]
    expect tab.texts(css("{staff} .moved")) == moved(expected, part)
    expect tab.count(css("{staff} .strained")) == strained_notes(expected, part)
  }

  found = judge(expected)
  expect tab.count(css(".syllable.lost")) == found.lost_notes
  expect tab.count(css(".step.hollow")) == found.hollow_chords
  expect tab.count(css(".step.upside-down")) == found.upside_down_chords
  expect tab.texts(css(".complaint")) == remarks.complaints(expected).map(remark => remark.text)
}

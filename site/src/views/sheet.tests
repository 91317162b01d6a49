// What the sheet music prints, and how it follows the singing.
import test_tabs { BoundingBox, BrowserTab, becomes_true, css, open_tab, wait }
import ../page_helpers { flawless_deck, link_for, look_at_door }
import ../rules/carols { Carol }
import ../rules/helpers { plan_of }

with test_tabs

fn sheet_box(tab: BrowserTab) -> BoundingBox { tab.bounding_box(css(".sheet")) }

// The step has the highlight, the syllable and the chord's name, and the notes stand within it.
fn is_sung_note_in_view(tab: BrowserTab) -> Bool {
  (note, frame) = (tab.bounding_box(css(".step.now")), tab.bounding_box(css(".scroller")))
  frame.x <= note.x and note.x + note.width <= frame.x + frame.width
}

fn wait_for_note(tab: BrowserTab, number: Int) {
  expect becomes_true(5s, () => tab.count(css(".step.now:nth-child({number})")) == 1)
}

// Where the masthead is, which tells how far the page has been scrolled.
fn page_place(tab: BrowserTab) -> (F64, F64) {
  masthead = tab.bounding_box(css(".masthead"))
  (masthead.x, masthead.y)
}

test "the sheet music marks who sang, what they couldn't reach, and the hollow chords" {
  tab = open_tab("/")
  look_at_door(tab, 6)
  expect tab.texts(css(".staff .singer")) == ["nobody", "Gus", "Eli", "nobody", "Hugo"]
  expect tab.count(css(".unsung")) == 2 and tab.count(css(".syllable.lost")) == 15
  expect tab.count(css("[data-staff=descant] .strained")) == 15
    and tab.count(css(".staff .strained")) == 15
  expect tab.texts(css(".step.hollow .syllable")) == ["to", "ride", "in", "a", "one"]

  // A major has three sharps, and the melody begins on the D of the fourth line.
  expect tab.count(css("[data-staff=melody] > .accidental")) == 3
  expect tab.count(css("[data-staff=melody] .note ellipse[transform^='translate(0 -21']")) == 5
}

test "the sheet music has each part in its own clef, and in the tune's rhythm" {
  tab = open_tab("/")
  look_at_door(tab, 6)

  // The bass begins with five D's on its middle line, and the tenor with five A's in its second
  // space.
  expect tab.count(css("[data-staff=bass] ellipse[transform^='translate(0 -14)']")) == 5
  expect tab.count(css("[data-staff=tenor] ellipse[transform^='translate(0 -10.5)']")) == 5

  // "Oh, what fun" has three eighth notes, one dotted note and two half notes.
  signs =
    [".flag", ".note circle", ".open"].map(sign => tab.count(css("[data-staff=melody] {sign}")))
  expect signs == [3, 1, 2]
}

test "the sheet music has a time signature, and names each judged chord in the house's key" {
  tab = open_tab("/?carol=deck&plan=ABCDEFGH-BCGH-H-D-F-A")
  look_at_door(tab, 6)
  expect tab.texts(css(".staff .time text")) == List.filled(10, Text("4"))
  expect [1, 2, 3, 4, 5, 6].map(note => tab.texts(css(".step:nth-child({note}) .chord")).join(""))
    == ["E", "", "E", "B", "C♯m", "B"]
  look_at_door(tab, 8)
  expect tab.count(css(".chord")) == 0
}

test "the sheet says how a moved line is printed, at just the doors that have one" {
  tab = open_tab("/?carol=deck&plan=ABCDEFGH-BCGdH-H-D-F-A")
  for number in 1..=8 {
    look_at_door(tab, number)
    expect tab.is_visible("A line that’s sung an octave away is printed as written.")
      == (4 <= number <= 7)
  }
}

test "on a phone, the last note of a door is in view when it's sung" {
  set_time_limit(120s)
  tab = open_tab(flawless_deck)
  tab.resize(390, 800)
  tab.click("Hear this door")
  wait(5s)
  wait_for_note(tab, 17)
  expect is_sung_note_in_view(tab)
}

test "the sheet stays where it's put until a door is sung, and then shows its first note" {
  set_time_limit(120s)
  tab = open_tab(flawless_deck)
  tab.resize(390, 800)
  tab.click("Hear this door")
  wait_for_note(tab, 2)
  tab.click("Stop")
  start = sheet_box(tab).x
  tab.scroll_by(css(".scroller"), 1000.0, 0.0)
  wait(1s)
  far_end = sheet_box(tab).x
  expect far_end < start - 250.0
  wait(5s)
  expect sheet_box(tab).x == far_end
  tab.click("Hear this door")
  wait_for_note(tab, 1)
  expect is_sung_note_in_view(tab)
}

test "every note of an evening is in view, and the sheet moves only if it's wider than its frame" {
  set_time_limit(300s)
  width = each(390, 1300)
  tab = open_tab(flawless_deck)
  tab.set_frame_rate(4)
  tab.resize(width, 700)
  tab.click("Sing the evening")
  tab.scroll_by(css(".toolbar"), 0.0, 120.0)
  wait(1s)
  (place, start) = (page_place(tab), sheet_box(tab).x)
  expect place.1 < -100.0
  for _ in 0..8 {
    for number in 1..=17 {
      wait_for_note(tab, number)
      expect is_sung_note_in_view(tab)
      if width == 1300 { expect sheet_box(tab).x == start }
    }

    expect page_place(tab) == place
  }
}

test "the sung note is in view at any door, though the sheet is pushed or the screen narrows" {
  set_time_limit(120s)
  seed = each(0..6)
  (carol, door, width) = (Carol.all[seed % 3], 7 - seed, 320 + 60 * seed)
  tab = open_tab(link_for(carol, plan_of("ABCDEFGH-B-H-D-F-A")))
  tab.set_frame_rate(20)
  tab.resize(width, 800)
  look_at_door(tab, door + 1)
  tab.click("Hear this door")
  last = carol.line_at(door).steps.size
  for number in 1..=last {
    wait_for_note(tab, number)
    expect is_sung_note_in_view(tab)
    match (seed + number) % 4 {
      0 => tab.scroll_by(css(".scroller"), if 2 * number > last { -1000.0 } else { 1000.0 }, 0.0)
      1 => tab.resize(680, 800)
      2 => tab.resize(width, 800)
      else => continue
    }

    wait(50ms)
    expect is_sung_note_in_view(tab)
  }
}

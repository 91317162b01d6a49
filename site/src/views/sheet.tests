import test_tabs { BoundingBox, BrowserTab, becomes_true, css, open_tab, wait }

with test_tabs

const flawless_deck = "/?carol=deck&plan=BFHGADEC-C-HG-DE-FE-A"

fn sheet_box(tab: BrowserTab) -> BoundingBox { tab.bounding_box(css(".sheet")) }

// The step has the highlight, the syllable and the chord's name, and the notes stand within it.
fn is_sung_note_in_view(tab: BrowserTab) -> Bool {
  (note, frame) = (tab.bounding_box(css(".step.now")), tab.bounding_box(css(".scroller")))
  frame.x <= note.x and note.x + note.width <= frame.x + frame.width
}

fn wait_for_note(tab: BrowserTab, number: Int) {
  expect becomes_true(5s, () => tab.count(css(".step.now:nth-child({number})")) == 1)
}

test "on a phone, the last note of a door is in view when it's sung" {
  set_time_limit(120s)
  tab = open_tab(flawless_deck)
  tab.resize(390, 800)
  tab.click("Hear this door")
  wait(5s)
  wait_for_note(tab, 17)
  expect is_sung_note_in_view(tab)
}

test "the sheet stays where it's put until a door is sung, and then shows its first note" {
  set_time_limit(120s)
  tab = open_tab(flawless_deck)
  tab.resize(390, 800)
  tab.click("Hear this door")
  wait_for_note(tab, 2)
  tab.click("Stop")
  start = sheet_box(tab).x
  tab.scroll_by(css(".scroller"), 1000.0, 0.0)
  wait(1s)
  far_end = sheet_box(tab).x
  expect far_end < start - 250.0
  wait(5s)
  expect sheet_box(tab).x == far_end
  tab.click("Hear this door")
  wait_for_note(tab, 1)
  expect is_sung_note_in_view(tab)
}

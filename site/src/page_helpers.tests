import test_tabs { BrowserTab, css }
import ./rules/carols { Carol }
import ./rules/plan { Plan }
import ./rules/plan_code

pub const flawless_deck = "/?carol=deck&plan=BFHGADEC-C-HG-DE-FE-A"

// This is spelled out apart from the page's own `link_to`, so that a slip there would show.
pub fn link_for(carol: Carol, plan: Plan) -> Text {
  "/?carol={carol.name}&plan={plan_code.write(plan)}"
}

// What the score shows for a part at each of the eight doors.
pub fn row(tab: BrowserTab, part: Str) -> List<Text> { tab.texts(css("[data-part={part}] .slot")) }

pub fn total(tab: BrowserTab) -> Text { tab.texts(css(".total strong")).join("") }

pub fn look_at_door(tab: BrowserTab, number: Int) { tab.click(css(".outcome:nth-child({number})")) }

pub fn route(tab: BrowserTab) -> Text {
  tab.texts(css(".route b")).map(house => house.first_bytes(1)).join("")
}

// A part's lead, and then its understudies.
pub fn lineup(tab: BrowserTab, part: Str) -> List<Text> {
  tab.texts(css("[data-part={part}] .lead, [data-part={part}] .understudies .name"))
}

pub fn add_understudy(tab: BrowserTab, part: Str, singer: Str) {
  tab.click("Add an understudy for the {part}")
  tab.click(css("[data-singer={singer}]"))
}

pub fn choose_lead(tab: BrowserTab, part: Str, singer: Str) {
  tab.click(css("[data-part={part}] .lead"))
  tab.click(css("[data-singer={singer}]"))
}

// Moves a house or an understudy with the keyboard, by a number of places to the right or the left.
pub fn shift(tab: BrowserTab, name: Str, places: Int) {
  tab.press_in("Move {name}", "enter")
  for _ in 0..places.abs() {
    tab.press(if places > 0 { "right" } else { "left" })
  }

  tab.press("enter")
}

fn octave_button(part: Str, singer: Str) -> Text {
  "[aria-label^='{singer}’s octave in the {part}']"
}

pub fn open_octaves(tab: BrowserTab, part: Str, singer: Str) {
  tab.click(css(octave_button(part, singer)))
}

pub fn choose_octave(tab: BrowserTab, part: Str, singer: Str, octave: Str) {
  open_octaves(tab, part, singer)
  tab.click(css("[data-octave={octave}]"))
}

// A lineup, with the octave that each singer's button names.
pub fn octaves(tab: BrowserTab, part: Str) -> List<Text> {
  lineup(tab, part).map(singer => {
    label = tab.name_of(css(octave_button(part, singer)))
    "{singer}{label.cut(':').1 else panic("no octave in {label}")}"
  })
}

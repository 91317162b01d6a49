// Choosing a part's lead, understudies and octaves, and the range marks in those menus.
import test_tabs { BrowserTab, css, open_blank_tab, open_tab }
import ../page_helpers {
  add_understudy, choose_lead, choose_octave, lineup, link_for, octaves, open_octaves, row, shift,
  total,
}
import ../rules/carols { Carol }
import ../rules/helpers { shuffled_plan_with_octaves }

with test_tabs

fn deck_with_melody(melody: Str) -> Text { "/?carol=deck&plan=ABCDEFGH-{melody}-H-D-F-A" }

fn marks(tab: BrowserTab, choice: Str) -> Text { tab.texts(css("[{choice}] i")).join("") }

// In the menu that's open, every row has its eight marks where the first row has.
fn expect_straight_columns(tab: BrowserTab, rows: Int) {
  places = tab.bounding_boxes(css(".fit i")).map(mark => mark.x)
  expect places == List.filled_by(8 * rows, at => places[at % 8])
}

test "adding and removing an understudy changes who sings" {
  tab = open_tab("/")
  add_understudy(tab, "melody", "eli")
  expect lineup(tab, "melody") == ["Bea", "Cleo", "Finn", "Eli"]
  expect row(tab, "melody")[5..] == ["Eli too high", "Eli", "no tune"]
  expect row(tab, "alto")[5] == "unsung"
  tab.click("Remove Cleo from the melody")
  expect row(tab, "melody")[1].starts_with("Finn") and row(tab, "tenor")[1] == "vacant"
  expect tab.is_focused("Add an understudy for the melody")
}

test "understudies are asked in the order that they're put in" {
  tab = open_tab("/")
  shift(tab, "Finn as melody understudy", -1)
  expect lineup(tab, "melody") == ["Bea", "Finn", "Cleo"]
  expect row(tab, "melody")[1].starts_with("Finn")
}

test "choosing another part's lead swaps the two" {
  tab = open_tab("/")
  choose_lead(tab, "melody", "ada")
  expect lineup(tab, "melody") == ["Ada", "Cleo", "Finn"]
    and lineup(tab, "descant") == ["Bea", "Hugo"]
}

test "an octave is chosen for a lead or an understudy, and shows in the lineup" {
  tab = open_tab(deck_with_melody("BCGH"))
  expect total(tab) == "7 of 24 mince pies" and tab.count(css(".octave.moved")) == 0
  choose_octave(tab, "melody", "Gus", "down")
  expect total(tab) == "12 of 24 mince pies"
  choose_octave(tab, "melody", "Bea", "up")
  expect octaves(tab, "melody")
    == ["Bea an octave up", "Cleo as written", "Gus an octave down", "Hugo as written"]
  expect tab.texts(css("[data-part=melody] .octave")) == ["8", "", "8", ""]
}

test "an octave is chosen by the keyboard, which keeps its place and moves nobody" {
  tab = open_tab(deck_with_melody("BCGH"))
  tab.press_in("Gus’s octave in the melody: as written", "enter")
  tab.press("down")
  tab.press("enter")
  expect tab.is_focused("Gus’s octave in the melody: an octave down")
  expect lineup(tab, "melody") == ["Bea", "Cleo", "Gus", "Hugo"]
}

test "an octave is chosen by touch" {
  tab = open_blank_tab()
  tab.add_touch_screen()
  tab.resize(360, 800)
  tab.visit(deck_with_melody("BCGH"))
  tab.tap("Gus’s octave in the melody: as written")
  expect not tab.overflows_horizontally(css(".floating-panel"))
  tab.tap(css("[data-octave=down]"))
  expect total(tab) == "12 of 24 mince pies"
}

test "an octave follows its singer for as long as they're listed, and comes back with an undo" {
  set_time_limit(120s)
  tab = open_tab(deck_with_melody("BCGdH"))
  choose_lead(tab, "melody", "gus")
  expect octaves(tab, "melody")
    == ["Gus an octave down", "Cleo as written", "Bea as written", "Hugo as written"]
  choose_lead(tab, "bass", "gus")
  expect octaves(tab, "bass") == ["Gus as written"]
  expect octaves(tab, "melody")
    == ["Hugo as written", "Cleo as written", "Bea as written", "Gus an octave down"]
  tab.click("Remove Gus from the melody")
  add_understudy(tab, "melody", "gus")
  expect octaves(tab, "melody")[3] == "Gus as written"
  tab.click("Undo")
  tab.click("Undo")
  expect octaves(tab, "melody")[3] == "Gus an octave down"
  shift(tab, "Gus as melody understudy", -2)
  expect octaves(tab, "melody")[1] == "Gus an octave down"
}

test "an understudy is dragged into order, and takes their octave along" {
  tab = open_tab(deck_with_melody("BCGdH"))
  tab.resize(1280, 900)
  (from, to, expected) =
    each(("Gus", "Cleo", "Bea Gus Cleo Hugo"), ("Cleo", "Hugo", "Bea Gus Hugo Cleo"))
  tab.drag("Move {from} as melody understudy", "Move {to} as melody understudy")
  expect lineup(tab, "melody").join(" ") == expected
  expect octaves(tab, "melody")[1] == "Gus an octave down"
}

test "a press in an understudy's octave menu doesn't pick the understudy up" {
  tab = open_tab(deck_with_melody("BCGH"))
  tab.resize(1280, 900)
  open_octaves(tab, "melody", "Gus")
  tab.point_at(css(".menu-heading b"), 20.0, 10.0)
  tab.pointer_down()
  for x in [100.0, 30.0] { tab.point_at(css("[data-part=melody] .lineup"), x, 42.0) }
  tab.pointer_up()
  expect lineup(tab, "melody") == ["Bea", "Cleo", "Gus", "Hugo"]

  // A press outside it still closes it.
  expect tab.is_visible("How does Gus sing the melody?")
  tab.point_at(css(".floating-backdrop"), 5.0, 5.0)
  tab.pointer_down()
  tab.pointer_up()
  expect not tab.is_visible("How does Gus sing the melody?")
}

test "three understudies make a row no taller than one with none" {
  tab = open_tab(deck_with_melody("BCGdHd"))
  tab.resize(each(800, 1000, 1280, 1600), 900)
  expect tab.bounding_box(css("[data-part=melody] .lineup")).height
    <= tab.bounding_box(css("[data-part=alto] .lineup")).height
}

test "the menu offers those who aren't listed, and shows where each is in range" {
  tab = open_tab("/")
  tab.click("Add an understudy for the bass")
  expect tab.texts(css(".candidate b")) == ["Ada", "Bea", "Cleo", "Dot", "Eli", "Finn", "Hugo"]
  expect tab.texts(css("[data-singer=finn] i")).join("") == "✕✓✕✕✓···"
}

test "the menu offers nobody once everyone is listed" {
  tab = open_tab("/?carol=deck&plan=ABCDEFGH-ABCDEFGH-H-D-F-B")
  tab.click("Add an understudy for the melody")
  expect tab.is_visible("Everyone is listed already.")
  expect tab.count(css(".candidate, [role=menuitem]")) == 0
}

test "each of the three octaves has its range marks" {
  tab = open_tab(deck_with_melody("BCGH"))
  open_octaves(tab, "melody", "Gus")
  expect Octave.all.map(octave => marks(tab, "data-octave={octave.name}"))
    == ["✕✕✕✕✕✕✕·", "✕✕✕✕✕✕✕·", "✕✓✓✓✓✓✕·"]
}

test "the singers' menus mark each one's range at their own octave in that part" {
  tab = open_tab(deck_with_melody("BCGd"))
  tab.click("Melody lead: Bea")
  expect marks(tab, "data-singer=gus") == "✕✓✓✓✓✓✕·"
    and marks(tab, "data-singer=cleo") == "✓✓✓·····"
  expect tab.texts(css(".candidate em")) == ["an octave down"]
  tab.press("escape")
  tab.click("Add an understudy for the tenor")
  expect marks(tab, "data-singer=gus") == "✕✓✓✓✓✓✓·" and tab.count(css(".candidate em")) == 0
}

test "the chosen lead's marks are in the same columns as everyone else's" {
  tab = open_tab("/?carol=jingle&plan=ABCDEFGH-BCdDuE-HG-DE-FE-A")
  tab.resize(each(1300, 390), 900)
  tab.click("Melody lead: Bea")
  expect ["bea", "eli", "hugo"].map(singer => marks(tab, "data-singer={singer}"))
    == ["✓✓······", "✕✕✓✕✓···", "✕✕✕✕✕✕✕✕"]
  expect_straight_columns(tab, 8)
  tab.click(css("[data-singer=eli]"))
  tab.click("Melody lead: Eli")
  expect_straight_columns(tab, 8)
  expect tab.texts(css("[role=option][aria-selected=true] b")) == ["Eli"]
}

test "in every menu that has marks, each door has one column, whichever row is chosen" {
  set_time_limit(120s)
  seed = each(0..8)
  (part, lead) = (Part.all[seed % 5], Singer.all[seed])
  var plan = shuffled_plan_with_octaves(seed)
  plan.apply(:set_lead(part, lead))
  plan.apply(:set_octave(part, lead, Octave.all[seed % 3]))
  listed = plan.lineup(part).singers.size
  var buttons: List<(Text, Int)> = [(".lead", 8), (".lead-chip .octave", 3), (".add", 8 - listed)]
  for place in 1..listed { buttons.push(("li:nth-child({place}) .octave", 3)) }
  tab = open_tab(link_for(Carol.all[seed % 3], plan))
  for width in [1300, 390, 320] {
    tab.resize(width, 900)
    for (button, rows) in buttons {
      tab.click(css("[data-part={part.name}] {button}"))
      expect_straight_columns(tab, rows)
      expect not tab.overflows_horizontally(css(".floating-panel"))
      tab.press("escape")
    }
  }
}

// Dragging a house, in the route's list or along the street, and what ends a drag of any kind.
import test_tabs { BrowserTab, css, open_blank_tab, open_tab, wait }
import ./page_helpers { choose_lead, lineup, route, row, shift }
import ./rules/carols { Carol }

with test_tabs

// Each thing that can be dragged, with a point on it and how far across it's taken.
table Piece | area: Str                    | x: F64 | y: F64 | to_x: F64 {
  picture   | ".street svg"                | 550.0  | 130.0  | 850.0
  house     | ".route"                     | 160.0  | 25.0   | 480.0
  chip      | "[data-part=melody] .lineup" | 45.0   | 42.0   | 190.0
}

// A `press` hasn't yet moved far enough to lift anything.
type Grip = mouse | press | finger | keys

fn pick_up(tab: BrowserTab, piece: Piece, grip: Grip) {
  area = css(piece.area)
  match grip {
    :mouse | :press => {
      tab.point_at(area, piece.x, piece.y)
      tab.pointer_down()
      if grip == :press { return }

      // The first move lifts the piece, which then has to follow the second.
      for x in [(piece.x + piece.to_x) / 2.0, piece.to_x - 20.0] { tab.point_at(area, x, piece.y) }
    }
    :finger => {
      tab.finger_down(area, piece.x, piece.y)
      wait(1s)
      tab.finger_move(area, piece.to_x - 20.0, piece.y)
    }
    :keys => {
      tab.press_in(css("{piece.area} li:first-child .sortable-handle"), "enter")
      tab.press("right")
    }
  }
}

fn put_down(tab: BrowserTab, piece: Piece, grip: Grip, further: F64 = 0.0) {
  (area, to_x) = (css(piece.area), piece.to_x + further)
  match grip {
    :mouse | :press => {
      for short in [10.0, 0.0] { tab.point_at(area, to_x - short, piece.y) }
      tab.pointer_up()
    }
    :finger => {
      tab.finger_move(area, to_x, piece.y)
      tab.finger_up()
    }
    :keys => tab.press_in(css("{piece.area} li:nth-child(2) .sortable-handle"), "enter")
  }
}

// Whichever of the keyboard and the mouse is free makes the turn.
fn turn_to(tab: BrowserTab, carol: Carol, grip: Grip) {
  label = "{carol.title} {carol.difficulty}"
  if grip == :keys { tab.click(label) } else { tab.press_in(label, "enter") }
  expect tab.texts(css("[role=tab][aria-selected=true]")) == [label]
}

// The carols have the same plan, so whatever is held would have a place in any of them.
const same_plans = `{"codes":{"jingle":"ABCDEFGH-BCEG-H-D-F-A","deck":"ABCDEFGH-BCEG-H-D-F-A","wenceslas":"ABCDEFGH-BCEG-H-D-F-A"}}`

fn is_as_saved(tab: BrowserTab) -> Bool {
  route(tab) == "ABCDEFGH" and lineup(tab, "melody") == ["Bea", "Cleo", "Eli", "Gus"]
}

test "a house is dragged along the route, and takes its key with it" {
  tab = open_tab("/")
  tab.drag("Move Bea’s house", "Move Cleo’s house")
  expect route(tab) == "ADCBFGEH"
  expect tab.texts(css(".route small"))[..4] == ["in A♭", "in E", "in F", "in G"]
  expect row(tab, "melody")[3].starts_with("Bea")
}

test "a house that's pushed past the end of the route is the last stop" {
  tab = open_tab("/")
  shift(tab, "Bea’s house", 9)
  expect route(tab) == "ADCFGEHB"
}

test "a move that's called off changes nothing" {
  tab = open_tab("/")
  tab.press_in("Move Bea’s house", "enter")
  tab.press("right")
  tab.press("escape")
  choose_lead(tab, "melody", "bea")
  expect route(tab) == "BADCFGEH" and tab.is_disabled("Undo")
}

test "a house in the picture can be dragged along the street, unless Escape calls that off" {
  is_called_off = each(false, true)
  tab = open_tab("/")
  pick_up(tab, :picture, :mouse)
  expect route(tab) == "BADCFGEH" and tab.count(css(".held")) == 1
  if is_called_off { tab.press("escape") }

  // This is past the middle of the fifth house, which is still the nearest.
  put_down(tab, :picture, :mouse, further: 40.0)
  expect route(tab) == if is_called_off { "BADCFGEH" } else { "BDCFAGEH" }
  expect tab.count(css(".held")) == 0 and tab.is_visible("At Bea’s house, in G major")
}

test "a house that's held while the carol changes moves in neither carol" {
  tab = open_tab("/")
  pick_up(tab, :picture, :mouse)
  expect tab.count(css(".held")) == 1
  tab.press("shift+tab")
  tab.press("right")
  put_down(tab, :picture, :mouse)
  expect tab.texts(css("[role=tab][aria-selected=true]")) == ["Deck the Halls tricky"]
  expect route(tab) == "CAEBDFGH" and tab.is_disabled("Undo")
  tab.click("Jingle Bells gentle")
  expect route(tab) == "BADCFGEH" and tab.is_disabled("Undo")

  pick_up(tab, :picture, :mouse)
  put_down(tab, :picture, :mouse)
  expect route(tab) == "BDCFAGEH"
}

test "turning to another carol ends any drag and changes no plan, even after turning back" {
  set_time_limit(120s)
  (piece, grip) = (each(Piece.all), each(Grip.all))

  // The picture's houses can't take the focus.
  if piece == :picture and grip == :keys { return }
  tab = open_blank_tab()
  tab.add_touch_screen()
  tab.resize(1280, 900)
  tab.store(:local, "plans", same_plans)
  tab.visit("/")
  journeys: List<List<Carol>> = [[:deck], [:wenceslas, :deck], [:wenceslas, :jingle]]
  for journey in journeys {
    pick_up(tab, piece, grip)
    for carol in journey { turn_to(tab, carol, grip) }
    expect tab.count(css(".held, .sortable-handle[aria-pressed=true]")) == 0
    if grip != :keys { put_down(tab, piece, grip) }
    expect tab.stored(:local, "plans") == same_plans
    expect is_as_saved(tab) and tab.is_disabled("Undo")
  }

  // With no turn, the same drag makes its change.
  pick_up(tab, piece, grip)
  put_down(tab, piece, grip)
  expect not is_as_saved(tab)
}

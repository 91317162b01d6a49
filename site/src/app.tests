import test_tabs { BrowserTab, css, open_tab, wait }
import ./page_helpers {
  add_understudy, choose_lead, choose_octave, lineup, look_at_door, route, row, shift, total,
}

with test_tabs

test "adding and removing an understudy changes who sings" {
  tab = open_tab("/")
  add_understudy(tab, "melody", "eli")
  expect lineup(tab, "melody") == ["Bea", "Cleo", "Finn", "Eli"]
  expect row(tab, "melody")[5..] == ["Eli too high", "Eli", "no tune"]
  expect row(tab, "alto")[5] == "unsung"
  tab.click("Remove Cleo from the melody")
  expect row(tab, "melody")[1].starts_with("Finn") and row(tab, "tenor")[1] == "vacant"
  expect tab.is_focused("Add an understudy for the melody")
}

test "the menu offers those who aren't listed, and shows where each is in range" {
  tab = open_tab("/")
  tab.click("Add an understudy for the bass")
  expect tab.texts(css(".candidate b")) == ["Ada", "Bea", "Cleo", "Dot", "Eli", "Finn", "Hugo"]
  expect tab.texts(css("[data-singer=finn] i")).join("") == "✕✓✕✕✓···"
}

test "understudies are asked in the order that they're put in" {
  tab = open_tab("/")
  shift(tab, "Finn as melody understudy", -1)
  expect lineup(tab, "melody") == ["Bea", "Finn", "Cleo"]
  expect row(tab, "melody")[1].starts_with("Finn")
}

test "choosing another part's lead swaps the two" {
  tab = open_tab("/")
  choose_lead(tab, "melody", "ada")
  expect lineup(tab, "melody") == ["Ada", "Cleo", "Finn"]
    and lineup(tab, "descant") == ["Bea", "Hugo"]
}

test "a house is dragged along the route, and takes its key with it" {
  tab = open_tab("/")
  tab.drag("Move Bea’s house", "Move Cleo’s house")
  expect route(tab) == "ADCBFGEH"
  expect tab.texts(css(".route small"))[..4] == ["in A♭", "in E", "in F", "in G"]
  expect row(tab, "melody")[3].starts_with("Bea")
}

test "a house that's pushed past the end of the route is the last stop" {
  tab = open_tab("/")
  shift(tab, "Bea’s house", 9)
  expect route(tab) == "ADCFGEHB"
}

test "a move that's called off changes nothing" {
  tab = open_tab("/")
  tab.press_in("Move Bea’s house", "enter")
  tab.press("right")
  tab.press("escape")
  choose_lead(tab, "melody", "bea")
  expect route(tab) == "BADCFGEH" and tab.is_disabled("Undo")
}

test "the browser's own sound can be started, stopped and started again" {
  tab = open_tab("/")
  tab.click("Sing the evening")
  tab.click("Stop singing")
  tab.click("Hear this door")
  wait(2s)
  expect tab.texts(css(".caption .now")) == ["Dash"] and tab.count(css(".toast")) == 0
}

test "a house in the picture can be dragged along the street, unless Escape calls that off" {
  is_called_off = each(false, true)
  tab = open_tab("/")
  tab.point_at(css(".street svg"), 550.0, 130.0)
  tab.pointer_down()
  tab.point_at(css(".street svg"), 700.0, 130.0)
  tab.point_at(css(".street svg"), 890.0, 130.0)
  expect route(tab) == "BADCFGEH" and tab.count(css(".held")) == 1
  if is_called_off { tab.press("escape") }
  tab.pointer_up()
  expect route(tab) == if is_called_off { "BADCFGEH" } else { "BDCFAGEH" }
  expect tab.count(css(".held")) == 0 and tab.is_visible("At Bea’s house, in G major")
}

test "the page fits a phone, even with everyone listed for a part" {
  tab = open_tab("/?carol=deck&plan=ABCDEFGH-ABCDEFGH-H-D-F-B")
  tab.resize(each(360, 800), 800)
  expect not tab.overflows_horizontally(css("html"))
  expect not tab.overflows_horizontally(css(".lineup"))
}

test "nothing that's done at random breaks the page" {
  set_time_limit(180s)
  open_tab("/").run_random_steps(40)
}

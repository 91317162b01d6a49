// Turning to a carol, undo, and saving, in one tab and in two.
import random
import test_tabs { css, open_blank_tab, open_tab }
import ./page_helpers {
  add_understudy, flawless_deck, lineup, look_at_door, octaves, route, row, shift, total,
}

with test_tabs

// Each step in one of two tabs adds the next of these to a melody, or takes the last one off.
const spare_singers = ["ada", "eli", "gus", "hugo"]

test "each carol has its own plan and keys" {
  tab = open_tab("/")
  tab.click("Good King Wenceslas fiendish")
  expect tab.is_visible("At Dot’s house, in E major")
  expect row(tab, "melody")[..3] == ["Bea too low", "Bea", "Cleo"]
  expect total(tab) == "12 of 24 mince pies"
}

test "an edit keeps the chosen door, and turning to a carol shows its first" {
  tab = open_tab("/")
  heading = css(".report .eyebrow, .report h2")
  look_at_door(tab, 3)
  expect tab.texts(heading) == ["Door 3", "At Dot’s house, in E major"]
  tab.click("Remove Cleo from the melody")
  expect tab.texts(heading) == ["Door 3", "At Dot’s house, in E major"]
  tab.click("Deck the Halls tricky")
  expect tab.texts(heading) == ["Door 1", "At Cleo’s house, in D major"]
  tab.click("Jingle Bells gentle")
  expect tab.texts(heading) == ["Door 1", "At Bea’s house, in G major"]
}

test "each carol has its own undo and redo" {
  tab = open_tab("/")
  shift(tab, "Hugo’s house", -2)
  tab.click("Deck the Halls tricky")
  expect route(tab) == "CAEBDFGH" and tab.is_disabled("Undo")
  tab.click("Jingle Bells gentle")
  expect route(tab) == "BADCFHGE"
  tab.click("Undo")
  expect route(tab) == "BADCFGEH" and tab.is_disabled("Undo")
  tab.click("Redo")
  expect route(tab) == "BADCFHGE" and tab.is_disabled("Redo")
}

test "an edit after an undo takes the place of what was undone" {
  tab = open_tab("/")
  tab.click("Remove Cleo from the melody")
  tab.click("Undo")
  expect tab.is_enabled("Redo")
  tab.click("Remove Finn from the melody")
  expect lineup(tab, "melody") == ["Bea", "Cleo"] and tab.is_disabled("Redo")
  tab.click("Undo")
  expect lineup(tab, "melody") == ["Bea", "Cleo", "Finn"] and tab.is_disabled("Undo")
}

test "the keyboard undoes and redoes" {
  tab = open_tab("/")
  tab.click("Remove Cleo from the melody")
  tab.press("ctrl+z")
  expect lineup(tab, "melody") == ["Bea", "Cleo", "Finn"]
  tab.press("ctrl+shift+z")
  expect lineup(tab, "melody") == ["Bea", "Finn"]
}

test "the carol and its plan outlast a reload" {
  tab = open_tab("/")
  tab.click("Deck the Halls tricky")
  tab.click("Remove Dot from the melody")
  tab.reload()
  expect route(tab) == "CAEBDFGH" and lineup(tab, "melody") == ["Bea"]
}

test "a saved plan that's damaged gives way to the first plan" {
  tab = open_blank_tab()
  tab.store(:local, "plans", each(`{"codes":{"jingle":"AAAAAAAA-B-C-D-E-F"}}`, "nonsense"))
  tab.visit("/")
  expect route(tab) == "BADCFGEH"
}

test "a plan can still be changed when storage is full" {
  tab = open_tab("/")
  tab.set_storage_full(true)
  tab.click("Deck the Halls tricky")
  tab.click("Remove Dot from the melody")
  expect route(tab) == "CAEBDFGH" and lineup(tab, "melody") == ["Bea"]
}

test "a plan that was saved before there were octaves opens as written" {
  tab = open_blank_tab()
  tab.store(:local, "plans", `{"codes":{"jingle":"FAGHDECB-B-GH-EC-D-AC"}}`)
  tab.visit("/")
  expect total(tab) == "22 of 24 mince pies"
  expect octaves(tab, "descant") == ["Ada as written", "Cleo as written"]
}

test "another tab's change shows, and can't be undone from this one" {
  (tab, other) = (open_tab("/"), open_tab("/"))
  tab.click("Remove Cleo from the melody")
  other.click("Remove Finn from the melody")
  expect lineup(tab, "melody") == ["Bea"] and tab.is_disabled("Undo")
}

test "opening one carol's link in another tab leaves the others' undo alone" {
  tab = open_tab("/")
  tab.click("Remove Cleo from the melody")
  _ = open_tab(flawless_deck)
  expect tab.is_enabled("Undo")
  tab.click("Undo")
  expect lineup(tab, "melody") == ["Bea", "Cleo", "Finn"]
}

test "each tab can undo just the changes that it has made since the other touched that carol" {
  set_time_limit(120s)
  var numbers = random.new(each(0..4))
  tabs = [open_tab("/"), open_tab("/")]
  carols = [("Jingle Bells gentle", 3), ("Deck the Halls tricky", 2)]

  // These count the singers added to each carol, and each tab's steps back for each carol.
  var added = [0, 0], steps_back = [[0, 0], [0, 0]]
  for _ in 0..10 {
    (who, which) = (numbers.below(2), numbers.below(2))
    (tab, (label, listed_at_first)) = (tabs[who], carols[which])
    tab.click(label)
    expect lineup(tab, "melody").size == listed_at_first + added[which]
    expect tab.is_enabled("Undo") == (steps_back[who][which] > 0)

    change = if steps_back[who][which] > 0 and numbers.below(2) == 0 { -1 } else { 1 }
    if change < 0 {
      tab.click("Undo")
    } else {
      add_understudy(tab, "melody", spare_singers.get(added[which]) else continue)
    }

    added[which] += change
    steps_back[who][which] += change
    steps_back[1 - who][which] = 0
  }
}

// Starting over, giving up, and the question that's asked before a plan is replaced.
import test_tabs { open_tab }
import ./page_helpers { choose_octave, flawless_deck, lineup, route, total }

with test_tabs

test "giving up shows a flawless plan, and starting over brings back the first" {
  tab = open_tab("/")
  tab.click("More")
  tab.click("Give up, and show a flawless plan")
  expect total(tab) == "24 of 24 mince pies"
  tab.click("More")
  tab.click("Start over")
  expect total(tab) == "11 of 24 mince pies"
  tab.click("Undo")
  expect total(tab) == "24 of 24 mince pies"
}

test "giving up or starting over asks before it replaces somebody's own plan" {
  set_time_limit(120s)
  tab = open_tab("/")
  tab.click("Remove Cleo from the melody")
  tab.click("More")
  (item, accept, replacement) = each(
    ("Give up, and show a flawless plan", "Show it", "Cleo"),
    ("Start over", "Start over", "Bea Cleo Finn"),
  )
  tab.click(item)
  expect tab.is_visible("It will replace your own plan for Jingle Bells.")
  (answer, expected) = each((accept, replacement), ("Keep mine", "Bea Finn"))
  tab.click(answer)
  expect tab.is_focused("More")
  tab.reload()
  expect lineup(tab, "melody").join(" ") == expected
}

test "a link asks before it replaces somebody's own plan" {
  tab = open_tab("/")
  tab.click("Deck the Halls tricky")
  tab.click("Remove Dot from the melody")
  tab.visit(flawless_deck)
  expect tab.is_visible("Open the plan in this link?")
  (answer, expected) = each(("Open it", "BFHGADEC"), ("Keep mine", "CAEBDFGH"))
  tab.click(answer)
  expect route(tab) == expected
}

test "a plan that differs only in an octave is somebody's own, until that's undone" {
  tab = open_tab("/")
  choose_octave(tab, "melody", "Bea", "as_written")
  expect tab.is_disabled("Undo")
  choose_octave(tab, "melody", "Finn", "down")
  is_undone = each(false, true)
  if is_undone { tab.click("Undo") }
  tab.click("More")
  tab.click("Start over")
  expect tab.is_visible("It will replace your own plan for Jingle Bells.") != is_undone
}

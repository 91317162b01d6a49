import test_tabs { css, open_tab }
import ../page_helpers { shift }

with test_tabs

test "the roster gives each singer's range, key and door, and follows the route" {
  tab = open_tab("/")
  shift(tab, "Hugo’s house", -2)
  rows = tab.texts(css(".roster tbody tr"))
  expect rows.size == 8
  expect rows[0] == "Ada high soprano G4 to C6 A♭ 2" and rows[7] == "Hugo bass E2 to G3 E♭ 6"
}

test "the roster is sorted by door or by range, which is no change to the plan" {
  tab = open_tab("/")
  names = css(".roster .who b")
  tab.click("Door")
  expect tab.texts(names) == ["Bea", "Ada", "Dot", "Cleo", "Finn", "Gus", "Eli", "Hugo"]
  tab.click("Range")
  expect tab.texts(names) == ["Hugo", "Gus", "Finn", "Eli", "Dot", "Cleo", "Bea", "Ada"]
  expect tab.stored_keys(:local).is_empty() and tab.stored_keys(:session).is_empty()
  expect tab.is_disabled("Undo")
}

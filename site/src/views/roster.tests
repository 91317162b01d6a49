import test_tabs { css, open_tab }
import ../page_helpers { shift }

with test_tabs

test "the roster gives each singer's range, key and door, and follows the route" {
  tab = open_tab("/")
  shift(tab, "Hugo’s house", -2)
  rows = tab.texts(css(".roster tbody tr"))
  expect rows.size == 8
  expect rows[0] == "Ada high soprano G4 to C6 A♭ 2" and rows[7] == "Hugo bass E2 to G3 E♭ 6"
}

import test_tabs { css, open_tab }
import ./page_helpers { route }

with test_tabs

test "a house that's held while the carol changes moves in neither carol" {
  tab = open_tab("/")
  tab.point_at(css(".street svg"), 550.0, 130.0)
  tab.pointer_down()
  for x in [700.0, 850.0] { tab.point_at(css(".street svg"), x, 130.0) }
  expect tab.count(css(".held")) == 1
  tab.press("shift+tab")
  tab.press("right")
  tab.pointer_up()
  expect tab.texts(css("[role=tab][aria-selected=true]")) == ["Deck the Halls tricky"]
  expect route(tab) == "CAEBDFGH" and tab.is_disabled("Undo")
  tab.click("Jingle Bells gentle")
  expect route(tab) == "BADCFGEH" and tab.is_disabled("Undo")

  tab.point_at(css(".street svg"), 550.0, 130.0)
  tab.pointer_down()
  for x in [700.0, 850.0] { tab.point_at(css(".street svg"), x, 130.0) }
  tab.pointer_up()
  expect route(tab) == "BDCFAGEH"
}

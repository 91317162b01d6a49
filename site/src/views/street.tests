// What the picture shows. Dragging its houses is in dragging.tests.
import test_tabs { css, open_tab }

with test_tabs

test "the street shows who's still out, who has no part and who's home" {
  tab = open_tab("/")
  expect tab.name_of(css(".street svg"))
    == "Outside Bea’s house: Ada, Bea, Cleo, Dot, Eli, Finn, Gus and Hugo."
  expect tab.count(css(".lantern")) == 3
    and tab.count(css(".home")) == 0
    and tab.count(css(".walking")) == 0
  tab.click(css(".street .house.singer-finn"))
  expect tab.name_of(css(".street svg")) == "Outside Finn’s house: Eli, Finn, Gus and Hugo."
  expect tab.texts(css(".home text")) == ["A♭", "G", "F", "E"]
  expect tab.count(css(".indoors")) == 4
}

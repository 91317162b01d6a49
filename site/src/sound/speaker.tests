// What really leaves the speaker is recorded by site/test/speaker.py.
import test_tabs { css, open_tab, wait }

with test_tabs

test "the browser's own sound can be started, stopped and started again" {
  tab = open_tab("/")
  tab.click("Sing the evening")
  tab.click("Stop singing")
  tab.click("Hear this door")
  wait(2s)
  expect tab.texts(css(".caption .now")) == ["Dash"] and tab.count(css(".toast")) == 0
}

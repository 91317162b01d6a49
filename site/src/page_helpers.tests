import test_tabs { BrowserTab, css }

// What the score shows for a part at each of the eight doors.
pub fn row(tab: BrowserTab, part: Str) -> List<Text> { tab.texts(css("[data-part={part}] .slot")) }

pub fn total(tab: BrowserTab) -> Text { tab.texts(css(".total strong")).join("") }

pub fn look_at_door(tab: BrowserTab, number: Int) { tab.click(css(".outcome:nth-child({number})")) }

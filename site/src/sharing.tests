import random
import test_tabs { BrowserTab, css, open_blank_tab, open_tab }
import ./page_helpers { add_understudy, choose_lead, choose_octave, lineup, octaves, route, total }
import ./rules/choir { Part, Singer }
import ./rules/helpers { shuffled_plan_with_octaves }

with test_tabs

const link = "/?carol=deck&plan=BFHGADEC-C-HG-DE-FE-A"

test "the carol and its plan outlast a reload" {
  tab = open_tab("/")
  tab.click("Deck the Halls tricky")
  tab.click("Remove Dot from the melody")
  tab.reload()
  expect route(tab) == "CAEBDFGH" and lineup(tab, "melody") == ["Bea"]
}

test "another tab's change shows, and can't be undone from this one" {
  (tab, other) = (open_tab("/"), open_tab("/"))
  tab.click("Remove Cleo from the melody")
  other.click("Remove Finn from the melody")
  expect lineup(tab, "melody") == ["Bea"] and tab.is_disabled("Undo")
}

test "opening one carol's link in another tab leaves the others' undo alone" {
  tab = open_tab("/")
  tab.click("Remove Cleo from the melody")
  _ = open_tab(link)
  expect tab.is_enabled("Undo")
  tab.click("Undo")
  expect lineup(tab, "melody") == ["Bea", "Cleo", "Finn"]
}

// Each step adds the next of these to a melody, or takes the last one off again.
const spare_singers = ["ada", "eli", "gus", "hugo"]

test "each tab can undo just the changes that it has made since the other touched that carol" {
  set_time_limit(120s)
  var numbers = random.new(each(0..4))
  tabs = [open_tab("/"), open_tab("/")]
  carols = [("Jingle Bells gentle", 3), ("Deck the Halls tricky", 2)]

  // These count the singers added to each carol, and each tab's steps back for each carol.
  var added = [0, 0], steps_back = [[0, 0], [0, 0]]
  for _ in 0..10 {
    (who, which) = (numbers.below(2), numbers.below(2))
    (tab, (label, listed_at_first)) = (tabs[who], carols[which])
    tab.click(label)
    expect lineup(tab, "melody").size == listed_at_first + added[which]
    expect tab.is_enabled("Undo") == (steps_back[who][which] > 0)

    change = if steps_back[who][which] > 0 and numbers.below(2) == 0 { -1 } else { 1 }
    if change < 0 {
      tab.click("Undo")
    } else {
      add_understudy(tab, "melody", spare_singers.get(added[which]) else continue)
    }

    added[which] += change
    steps_back[who][which] += change
    steps_back[1 - who][which] = 0
  }
}

test "a saved plan that's damaged gives way to the first plan" {
  tab = open_blank_tab()
  tab.store(:local, "plans", each(`{"codes":{"jingle":"AAAAAAAA-B-C-D-E-F"}}`, "nonsense"))
  tab.visit("/")
  expect route(tab) == "BADCFGEH"
}

test "a plan can still be changed when storage is full" {
  tab = open_tab("/")
  tab.set_storage_full(true)
  tab.click("Deck the Halls tricky")
  tab.click("Remove Dot from the melody")
  expect route(tab) == "CAEBDFGH" and lineup(tab, "melody") == ["Bea"]
}

test "giving up shows a flawless plan, and starting over brings back the first" {
  tab = open_tab("/")
  tab.click("More")
  tab.click("Give up, and show a flawless plan")
  expect total(tab) == "24 of 24 mince pies"
  tab.click("More")
  tab.click("Start over")
  expect total(tab) == "11 of 24 mince pies"
  tab.click("Undo")
  expect total(tab) == "24 of 24 mince pies"
}

test "giving up or starting over asks before it replaces somebody's own plan" {
  set_time_limit(120s)
  tab = open_tab("/")
  tab.click("Remove Cleo from the melody")
  tab.click("More")
  (item, accept, replacement) = each(
    ("Give up, and show a flawless plan", "Show it", "Cleo"),
    ("Start over", "Start over", "Bea Cleo Finn"),
  )
  tab.click(item)
  expect tab.is_visible("It will replace your own plan for Jingle Bells.")
  (answer, expected) = each((accept, replacement), ("Keep mine", "Bea Finn"))
  tab.click(answer)
  expect tab.is_focused("More")
  tab.reload()
  expect lineup(tab, "melody").join(" ") == expected
}

test "a copied link has the carol and the plan" {
  tab = open_tab("/")
  tab.click("Remove Cleo from the melody")
  tab.click("More")
  tab.click("Copy a link to this plan")
  expect (tab.copied() else "").ends_with("/?carol=jingle&plan=BADCFGEH-BF-G-DE-F-AH")
  expect tab.is_visible("The link is copied.")
}

// Gives what follows the page's own address in the link that's copied.
fn copy_query(tab: BrowserTab) -> Text {
  tab.click("More")
  tab.click("Copy a link to this plan")
  (tab.copied() else "").cut('?').1 else panic("no link")
}

const longest_code =
  "HGFEDCBA-CdAuBdDuEdFuGdHu-HuGdFuEdDuCdBuAd-DdAuBdCuEdFuGdHu-FuAdBuCdDuEdGuHd-AdBuCdDuEdFuGdHu"

test "the longest plan is copied whole, and opens in another browser" {
  set_time_limit(120s)
  expect longest_code.size == 93
  tab = open_tab("/?carol=deck&plan={longest_code}")
  query = copy_query(tab)
  expect query == "carol=deck&plan={longest_code}"
  other = open_tab("/?{query}", browser: "phone")
  expect total(tab) == "1 of 24 mince pies" and total(other) == "1 of 24 mince pies"
  expect route(other) == "HGFEDCBA" and copy_query(other) == query
}

// The carol, the route, and each part's singers and octaves, as the page shows them.
fn shown_plan(tab: BrowserTab) -> List<Text> {
  tab.texts(css("[role=tab][aria-selected=true]"))
    + [route(tab)]
    + Part.all.map(part => octaves(tab, part.name).join(", "))
}

test "a copied link opens what's on the screen, whatever the plan and however it came there" {
  set_time_limit(120s)
  seed = each(0..12)
  var plan = shuffled_plan_with_octaves(seed)

  // Higher seeds list more singers, up to everyone for every part.
  for part in Part.all[..seed / 2] {
    for singer in Singer.all { plan.apply(:place_understudy(part, singer, seed)) }
  }

  address = "/?carol={Carol.all[seed % 3].name}&plan={plan_code.write(plan)}"
  tab = open_tab(address)
  _ = copy_query(tab)
  match seed % 4 {
    0 => choose_octave(tab, "descant", plan.lineup(:descant).lead().title, "down")
    1 => {
      choose_lead(tab, "bass", plan.lineup(:alto).lead().name)
      _ = copy_query(tab)
      tab.click("Undo")
    }
    2 => tab.press_in(css("[role=tab][aria-selected=true]"), "right")
    else => choose_lead(open_tab(address), "bass", plan.lineup(:alto).lead().name)
  }

  query = copy_query(tab)
  expect tab.copied() == "https://page.test/?{query}"
  expect shown_plan(open_tab("/?{query}", browser: "phone")) == shown_plan(tab)
}

test "a link that has lost its last letter opens as the shorter plan, with no warning" {
  tab = open_tab("/?carol=wenceslas&plan=DHEBAGFC-C-HG-EB-GF-B")
  expect total(tab) == "22 of 24 mince pies" and lineup(tab, "descant") == ["Bea"]
  expect tab.count(css(".toast, dialog[open]")) == 0
}

test "a link opens its plan once, and not again at a reload" {
  tab = open_tab(link)
  expect route(tab) == "BFHGADEC" and total(tab) == "24 of 24 mince pies"
  tab.click("Remove Gus from the bass")
  tab.reload()
  expect lineup(tab, "bass") == ["Hugo"] and not tab.is_visible("Open the plan in this link?")
}

test "a link asks before it replaces somebody's own plan" {
  tab = open_tab("/")
  tab.click("Deck the Halls tricky")
  tab.click("Remove Dot from the melody")
  tab.visit(link)
  expect tab.is_visible("Open the plan in this link?")
  (answer, expected) = each(("Open it", "BFHGADEC"), ("Keep mine", "CAEBDFGH"))
  tab.click(answer)
  expect route(tab) == expected
}

test "a broken link says so, and changes nothing" {
  tab = open_tab(each("/?carol=deck&plan=BFHGADEC-C", "/?plan=BFHGADEC-C-HG-DE-FE-A"))
  expect tab.is_visible("That link doesn’t hold a whole plan.") and route(tab) == "BADCFGEH"
}

test "a hint's octave outlasts a reload, and goes with a link to another browser" {
  set_time_limit(120s)
  tab = open_tab("/?carol=jingle&plan=FAGHDECB-B-GH-EC-D-AC")
  expect total(tab) == "22 of 24 mince pies"
  tab.click("Hint")
  expect tab.is_visible("Have Cleo sing the descant an octave down. That wins 1 more pie.")
  tab.click("Do it")
  tab.reload()
  query = copy_query(tab)
  for shown in [tab, open_tab("/?{query}", browser: "phone")] {
    expect octaves(shown, "descant") == ["Ada as written", "Cleo an octave down"]
    expect total(shown) == "23 of 24 mince pies"
  }
}

test "a plan that differs only in an octave is somebody's own, until that's undone" {
  tab = open_tab("/")
  choose_octave(tab, "melody", "Bea", "as_written")
  expect tab.is_disabled("Undo")
  choose_octave(tab, "melody", "Finn", "down")
  is_undone = each(false, true)
  if is_undone { tab.click("Undo") }
  tab.click("More")
  tab.click("Start over")
  expect tab.is_visible("It will replace your own plan for Jingle Bells.") != is_undone
}

test "a plan that was saved before there were octaves opens as written" {
  tab = open_blank_tab()
  tab.store(:local, "plans", `{"codes":{"jingle":"FAGHDECB-B-GH-EC-D-AC"}}`)
  tab.visit("/")
  expect total(tab) == "22 of 24 mince pies"
  expect octaves(tab, "descant") == ["Ada as written", "Cleo as written"]
}

// Copying a link and opening one. The question that a link may ask is in replacing.tests.
import test_tabs { BrowserTab, css, open_tab }
import ./page_helpers {
  flawless_deck, choose_lead, choose_octave, lineup, link_for, octaves, route, total,
}
import ./rules/choir { Part, Singer }
import ./rules/helpers { shuffled_plan_with_octaves }

with test_tabs

const longest_code =
  "HGFEDCBA-CdAuBdDuEdFuGdHu-HuGdFuEdDuCdBuAd-DdAuBdCuEdFuGdHu-FuAdBuCdDuEdGuHd-AdBuCdDuEdFuGdHu"

// Gives what follows the page's own address in the link that's copied.
fn copy_query(tab: BrowserTab) -> Text {
  tab.click("More")
  tab.click("Copy a link to this plan")
  (tab.copied() else "").cut('?').1 else panic("no link")
}

// The carol, the route, and each part's singers and octaves, as the page shows them.
fn shown_plan(tab: BrowserTab) -> List<Text> {
  tab.texts(css("[role=tab][aria-selected=true]"))
    + [route(tab)]
    + Part.all.map(part => octaves(tab, part.name).join(", "))
}

test "the longest plan is copied whole, and opens in another browser" {
  set_time_limit(120s)
  expect longest_code.size == 93
  tab = open_tab("/?carol=deck&plan={longest_code}")
  query = copy_query(tab)
  expect query == "carol=deck&plan={longest_code}" and tab.is_visible("The link is copied.")
  other = open_tab("/?{query}", browser: "phone")
  expect total(tab) == "1 of 24 mince pies" and total(other) == "1 of 24 mince pies"
  expect route(other) == "HGFEDCBA" and copy_query(other) == query
}

test "a copied link opens what's on the screen, whatever the plan and however it came there" {
  set_time_limit(120s)
  seed = each(0..12)
  var plan = shuffled_plan_with_octaves(seed)

  // Higher seeds list more singers, up to everyone for every part.
  for part in Part.all[..seed / 2] {
    for singer in Singer.all { plan.apply(:place_understudy(part, singer, seed)) }
  }

  address = link_for(Carol.all[seed % 3], plan)
  tab = open_tab(address)
  _ = copy_query(tab)
  match seed % 4 {
    0 => choose_octave(tab, "descant", plan.lineup(:descant).lead().title, "down")
    1 => {
      choose_lead(tab, "bass", plan.lineup(:alto).lead().name)
      _ = copy_query(tab)
      tab.click("Undo")
    }
    2 => tab.press_in(css("[role=tab][aria-selected=true]"), "right")
    else => choose_lead(open_tab(address), "bass", plan.lineup(:alto).lead().name)
  }

  query = copy_query(tab)
  expect tab.copied() == "https://page.test/?{query}"
  expect shown_plan(open_tab("/?{query}", browser: "phone")) == shown_plan(tab)
}

test "a link that has lost its last letter opens as the shorter plan, with no warning" {
  tab = open_tab("/?carol=wenceslas&plan=DHEBAGFC-C-HG-EB-GF-B")
  expect total(tab) == "22 of 24 mince pies" and lineup(tab, "descant") == ["Bea"]
  expect tab.count(css(".toast, dialog[open]")) == 0
}

test "a link opens its plan once, and not again at a reload" {
  tab = open_tab(flawless_deck)
  expect route(tab) == "BFHGADEC" and total(tab) == "24 of 24 mince pies"
  tab.click("Remove Gus from the bass")
  tab.reload()
  expect lineup(tab, "bass") == ["Hugo"] and not tab.is_visible("Open the plan in this link?")
}

test "a broken link says so, and changes nothing" {
  tab = open_tab(each("/?carol=deck&plan=BFHGADEC-C", "/?plan=BFHGADEC-C-HG-DE-FE-A"))
  expect tab.is_visible("That link doesn’t hold a whole plan.") and route(tab) == "BADCFGEH"
}

test "a hint's octave outlasts a reload, and goes with a link to another browser" {
  set_time_limit(120s)
  tab = open_tab("/?carol=jingle&plan=FAGHDECB-B-GH-EC-D-AC")
  expect total(tab) == "22 of 24 mince pies"
  tab.click("Hint")
  expect tab.is_visible("Have Cleo sing the descant an octave down. That wins 1 more pie.")
  tab.click("Do it")
  tab.reload()
  query = copy_query(tab)
  for shown in [tab, open_tab("/?{query}", browser: "phone")] {
    expect octaves(shown, "descant") == ["Ada as written", "Cleo an octave down"]
    expect total(shown) == "23 of 24 mince pies"
  }
}

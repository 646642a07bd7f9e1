import codec
import json
import test_tabs { BrowserTab, css, open_tab, role, wait }
import ./page_helpers { kept, pick_sample }

with test_tabs

fn shared_address(tab: BrowserTab) -> Text {
  tab.click("Copy link")
  link = tab.copied() else panic("nothing was copied")
  (_, some(fragment)) = link.cut('#') else panic("the link has no plan")
  "/#{fragment}"
}

fn allowances_in(tab: BrowserTab) -> List<Text> {
  ["Direction", "Strength", "Timing"].map(slider => tab.value(slider))
}

test "a link carries the plan and its votes to a friend, who can then change it for good" {
  mine = open_tab("/")
  mine.type("Safety margin", "5")
  mine.type("Friend 1's name", "Zoë")
  mine.click("Zoë votes for Oyster Lagoon")
  theirs = open_tab(shared_address(mine), browser: "phone")
  expect kept(theirs) == kept(mine)
  expect theirs.attribute("Zoë votes for Oyster Lagoon", "aria-pressed") == "true"
  theirs.type("Safety margin", "10")
  theirs.reload()
  expect theirs.value("Safety margin") == "10" and mine.value("Safety margin") == "5"
}

test "opening a link can be undone" {
  tab = open_tab("/")
  address = shared_address(tab)
  tab.type("Safety margin", "45")
  tab.visit(address)
  expect tab.value("Safety margin") == "20"
  tab.click(role(:button, "Undo"))
  expect tab.value("Safety margin") == "45"
}

test "a link that's been cut short says so, and leaves the plan alone" {
  tab = open_tab("/")
  address = shared_address(tab)
  tab.type("Safety margin", "45")
  tab.visit(address.first_bytes(200))
  expect tab.is_visible("That link is damaged, so your own plan is still here.")
  expect tab.value("Safety margin") == "45"
}

test "starting over puts back every field, and can be undone" {
  tab = open_tab("/")
  expect tab.is_disabled("Start over")
  tab.type("Low water", "12")
  tab.click("Start over")
  expect tab.value("Low water") == "5"
  tab.click(role(:button, "Undo"))
  expect tab.value("Low water") == "12"
}

test "Undo is withdrawn once another tab has changed the plan" {
  (first, second) = (open_tab("/"), open_tab("/"))
  first.type("Safety margin", "45")
  first.click("Start over")
  expect first.is_visible(role(:button, "Undo"))
  second.click("Theo votes for Kettle Pool")
  expect not first.is_visible(role(:button, "Undo"))
}

test "a plan that a link replaces is still there when Undo has gone" {
  tab = open_tab("/")
  address = shared_address(tab)
  tab.type("Safety margin", "45")
  tab.visit(address)
  wait(11s)
  expect not tab.is_visible(role(:button, "Undo"))
  tab.reload()
  tab.click("Earlier plans")
  tab.click(role(:menuitem))
  expect tab.value("Safety margin") == "45"
}

test "earlier plans are listed latest first, without the example or the plan that's showing" {
  tab = open_tab("/")
  pick_sample(tab, "Settled night")
  expect tab.is_disabled("Earlier plans")
  tab.click("Theo votes for Kettle Pool")
  pick_sample(tab, "Rising gale")
  tab.type("Safety margin", "45")
  tab.click("Start over")
  wait(5m)
  tab.click("Earlier plans")
  expect tab.texts(css(".earlier > *")) == [
    "1.70 m draft, 45% margin, WSW 38 kn, 1 vote",
    "Replaced 5 minutes ago",
    "1.70 m draft, 20% margin, S 8 kn, 1 vote",
    "Replaced 5 minutes ago",
  ]
  tab.click(css("[role=menuitem]:first-of-type"))
  tab.click("Earlier plans")
  expect tab.texts(css(".earlier strong")) == ["1.70 m draft, 20% margin, S 8 kn, 1 vote"]
}

test "a link that opens in a new tab keeps the plan from the old one" {
  first = open_tab("/")
  address = shared_address(first)
  first.type("Safety margin", "45")
  open_tab(address).close()
  expect first.value("Safety margin") == "20"
  first.click("Earlier plans")
  first.click(role(:menuitem))
  expect first.value("Safety margin") == "45"
}

// The text is written out, so that it stays as an earlier version of the page left it.
test "a plan from a save, a link or the earlier plans is judged by today's rules" {
  winds = List.filled(18, `{"from":"sse","knots":13}`).join(",")
  friends =
    List.filled(4, `{"name":"Al","furthest":30,"wants":[],"votes":["port_ellery"]}`).join(",")
  text = `{"boat":{"draft":170,"chain":55,"length":10},"caution":{"margin":20,"wave_limit":35},`
    + `"stay":{"arrive":2,"leave":16},"tide":{"high_at":30,"low":50,"high":380},`
    + `"forecast":[`
    + winds
    + `],"crew":[`
    + friends
    + `]}`
  tab = open_tab("/")
  for slider in ["Direction", "Strength", "Timing"] { tab.type(slider, "2") }
  match each("save", "link", "shelf") {
    "link" => tab.visit("/#plan={codec.base64_url(text)}")
    "save" => {
      tab.store(:local, "anchorage-plan", text)
      tab.reload()
    }
    else => {
      shelf = `{"items":[{"replaced_at":"2027-01-01T18:00:00Z","plan":` + text + `}]}`
      tab.store(:local, "anchorage-shelf", shelf)
      tab.reload()
      tab.click("Earlier plans")
      tab.click(role(:menuitem))
    }
  }

  expect tab.texts(css("[data-cove=port_ellery] :is(time, .reason)")) == ["18:00", "Too exposed"]
  expect tab.texts(css(".agreement strong")) == ["Not agreed yet"]
  expect allowances_in(tab) == ["0", "0", "0"]
}

test "the allowances outlast a reload, a link and a new forecast, but not starting over" {
  tab = open_tab("/")
  tab.type("Direction", "1")
  tab.type("Strength", "5")
  tab.type("Timing", "1")
  tab.reload()
  expect allowances_in(tab) == ["1", "5", "1"]
  expect allowances_in(open_tab(shared_address(tab), browser: "phone")) == ["1", "5", "1"]
  pick_sample(tab, "Settled night")
  expect allowances_in(tab) == ["1", "5", "1"]
  tab.click("Start over")
  expect allowances_in(tab) == ["0", "0", "0"]
}

test "a link with an allowance that's out of range is refused" {
  (good, bad) = each((`"strength":0`, `"strength":16`), (`"timing":0`, `"timing":-1`))
  tab = open_tab("/")
  tab.type("Direction", "3")
  tab.visit("/#plan={codec.base64_url(json.encode(plan.example).replace(good, bad))}")
  expect tab.is_visible("That link is damaged, so your own plan is still here.")
  expect allowances_in(tab) == ["3", "0", "0"]
}

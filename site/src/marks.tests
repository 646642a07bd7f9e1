// What the page says and draws about a chain that has a mark every 5 m.
import test_tabs { BrowserTab, css, open_tab }
import ./page_helpers { all_vote, card, enter, kept, type_forecast }

with test_tabs

fn chain_at_anchor(tab: BrowserTab, cove: Str) -> Text {
  tab.click("At anchor")
  tab.type("Cove", cove)
  tab.texts(css(".note"))[0]
}

test "the agreement, At anchor and Hour by hour all have the boat on the next mark" {
  tab = open_tab("/")
  all_vote(tab, "Lantern Bay")
  expect tab.has_text(css(".agreement"), "Anchor at 18:00 on 50 m of chain.")
  expect chain_at_anchor(tab, "Lantern Bay") == "50 m of chain out"
  tab.click("Show 18:00")
  expect tab.texts(css("dd"))[1].contains("this hour takes 42.9 m of chain")
  expect tab.texts(css("dd"))[2].starts_with("The boat swings 59.6 m ")

  // A unit of the drawing is ten metres.
  radius = (tab.attribute(css("circle.swing"), "r") else "").to_float()
  expect radius is some(units) and units.is_near(5.96, 0.01)
  tab.click("Hour by hour")
  expect tab.texts(css("tr:has(.now) [data-check=chain]")) == ["42.9 m"]
  expect tab.texts(css("tr:has(.now) [data-check=swing]"))[0].starts_with("59.6 m /")
}

test "a length goes up to the next mark, unless it's on one" {
  tab = open_tab("/")
  type_forecast(tab, "18 W 10")
  expect kept(tab).size == 8

  // The least chain is 30, 31, 34 and 27 m.
  expect card(tab, :kettle_pool)[0] == "Let out 30 m of chain"
  expect card(tab, :north_wick)[0] == "Let out 35 m of chain"
  expect card(tab, :priests_deep)[0] == "Let out 35 m of chain"
  expect card(tab, :smugglers_hole)[0] == "Let out 30 m of chain"
}

test "a rejected cove is shown on the least chain" {
  tab = open_tab("/")
  tab.type("Direction", "2")
  expect chain_at_anchor(tab, "Port Ellery") == "48 m of chain out"
  expect tab.texts(css(".outcome")) == ["Too exposed at 18:00"]
  tab.type("Direction", "0")
  expect kept(tab).has("Port Ellery") and tab.texts(css(".note"))[0] == "50 m of chain out"
}

test "a cove that only a wish rules out is shown on the least chain too" {
  tab = open_tab("/")
  tab.click("Theo wants a pub")
  expect chain_at_anchor(tab, "Curlew Bight") == "47 m of chain out"
  expect tab.texts(css(".outcome")) == ["No pub at 18:00"]
}

test "a chain that ends before the next mark is all let out" {
  tab = open_tab("/")
  enter(tab, "Chain", "48")
  expect kept(tab) == ["Port Ellery", "Lantern Bay", "Curlew Bight"]
  expect tab.texts(css(".chain-out")) == [48, 48, 48].map(it => "Let out {it} m of chain")
  expect chain_at_anchor(tab, "Lantern Bay") == "48 m of chain out"
}

// At low water there's 42.31 m of room. The boat swings 40.69 m on 27 m of chain, 42.71 m on 29 m
// and 43.72 m on 30 m.
test "a cove with no room for the longer length stays listed, on the least chain and no more" {
  tab = open_tab("/")
  type_forecast(tab, "18 W 10")
  enter(tab, "Length", "14")
  (aboard, longer) = each((55, 30), (29, 29))
  enter(tab, "Chain", "{aboard}")
  expect card(tab, :smugglers_hole) == [
    "Let out 27 m of chain, and no more: there's no room to swing on {longer} m",
    "Holds up to 0 kn over the forecast",
  ]
  expect tab.count(css(".kept li"), showing: "no more") == 1
  if aboard == 55 { expect kept(tab).size == 8 }
  all_vote(tab, "Smuggler's Hole")
  expect tab.has_text(css(".agreement"), "Anchor at 18:00 on 27 m of chain, and no more.")
  expect chain_at_anchor(tab, "Smuggler's Hole") == "27 m of chain out"
  tab.click("Hour by hour")
  expect tab.texts(css("[data-check=swing]")).has("40.7 m / 42.3 m")
  expect tab.count(css(".figure.out")) == 0
}

test "a chain that ends while there's still room needs no warning" {
  tab = open_tab("/")
  type_forecast(tab, "18 W 10")
  enter(tab, "Length", "14")
  aboard = each(27, 28)
  enter(tab, "Chain", "{aboard}")
  expect card(tab, :smugglers_hole)[0] == "Let out {aboard} m of chain"
  all_vote(tab, "Smuggler's Hole")
  expect tab.has_text(css(".agreement"), "Anchor at 18:00 on {aboard} m of chain.")
}

const holds_most = "Holds up to 15 kn or more over the forecast"

test "the wind to spare names the chain that it takes, if that's another length" {
  tab = open_tab("/")
  type_forecast(tab, "18 W 10")
  expect card(tab, :kettle_pool)[1] == "{holds_most}, on 50 m of chain"
  expect card(tab, :north_wick)[1] == "{holds_most}, on 55 m of chain"
  expect card(tab, :priests_deep)[1] == "Holds up to 10 kn over the forecast, on 50 m of chain"
  expect card(tab, :smugglers_hole)[1] == "Holds up to 0 kn over the forecast"
}

test "as the strength rises, a card comes to give the length that it named" {
  tab = open_tab("/")
  type_forecast(tab, "18 W 10")
  tab.type("Strength", "1")
  expect card(tab, :kettle_pool) == ["Let out 40 m of chain", "{holds_most}, on 50 m of chain"]
  expect card(tab, :north_wick) == ["Let out 45 m of chain", "{holds_most}, on 55 m of chain"]
  expect card(tab, :priests_deep)
    == ["Let out 50 m of chain", "Holds up to 10 kn over the forecast"]
  tab.type("Strength", "15")
  expect card(tab, :kettle_pool) == ["Let out 50 m of chain", holds_most]
  expect card(tab, :north_wick) == ["Let out 55 m of chain", holds_most]
}

test "a shorter length is named, if that wind's waves leave no room to swing on the mark" {
  tab = open_tab("/")
  type_forecast(tab, "18 W 0")
  enter(tab, "Length", "13")
  holds = "Holds up to 10 kn over the forecast"
  expect card(tab, :smugglers_hole)
    == ["Let out 30 m of chain", "{holds}, on 27 m of chain, and no more"]
  tab.type("Strength", "10")
  expect card(tab, :smugglers_hole)
    == ["Let out 27 m of chain, and no more: there's no room to swing on 30 m", holds]
}

test "the warnings fit from 320 px, and a fourth vote moves no button" {
  set_time_limit(120s)
  tab = open_tab("/")
  type_forecast(tab, "18 W 0")
  enter(tab, "Length", "13")
  tab.type("Strength", each("0", "10"))
  expect tab.has_text(css("[data-cove=smugglers_hole] .holding"), "and no more")
  all_vote(tab, "Smuggler's Hole")
  for width in [320, 330, 340, 350, 360, 390, 704, 1280] {
    tab.resize(width, 800)
    for part in ["html", ".results", ".agreement", ".kept li", ".holding"] {
      expect not tab.overflows_horizontally(css(part))
    }

    var places = List<List<F64>>()
    for _ in 0..2 {
      tab.click("Joss votes for Smuggler's Hole")
      top = tab.bounding_box(css(".results")).y
      places.push(tab.bounding_boxes(css(".votes button")).map(it => it.y - top))
    }

    expect places[0] == places[1] and tab.is_visible("Agreed: Smuggler's Hole")
  }
}

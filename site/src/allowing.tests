// What the page says and draws when the crew allow for a forecast that's a little out.
import test_tabs { BrowserTab, css, open_tab }
import ./coves { Cove }
import ./page_helpers {
  all_vote, card, enter, kept, open_allowing, pick_sample, rejection_shown, type_forecast,
}

with test_tabs

fn caption(tab: BrowserTab, cove: Cove) -> Text {
  tab.texts(css("[data-cove={cove.name}] figcaption")).join("")
}

fn marked(tab: BrowserTab) -> List<Text> { tab.texts(css("li:has(.if-right) h3")).sorted() }

test "each card gives the chain to let out, and the wind to spare" {
  tab = open_tab("/")
  expect kept(tab) == ["Kettle Pool", "Port Ellery", "Lantern Bay", "Curlew Bight"]
  expect tab.texts(css(".chain-out")) == [50, 50, 50, 50].map(it => "Let out {it} m of chain")
  expect tab.texts(css(".spare")) == [6, 6, 6, 3].map(it => "Holds up to {it} kn over the forecast")
  expect marked(tab).is_empty()
}

test "two points of direction let the wind into Port Ellery" {
  tab = open_allowing(direction: 2)
  expect kept(tab) == ["Kettle Pool", "Lantern Bay", "Curlew Bight"]
  expect caption(tab, :curlew_bight)
    == "Worst at 01:00: 28 cm waves in NW 24 kn, from the forecast's W 24 kn at 01:00"
  expect card(tab, :curlew_bight)[1] == "Holds up to 0 kn over the forecast"
  expect marked(tab) == ["Port Ellery"]
  expect tab.texts(css(".if-right")) == ["Passes if the forecast is right"]
  expect rejection_shown(tab, :port_ellery) == [
    "18:00",
    "Too exposed",
    "SSE 12 kn, from the forecast's SSW 12 kn at 18:00, over 20.0 km of open water raises waves of 45 cm, or 54 cm with the margin. Your limit is 35 cm.",
  ]
}

test "a cove is drawn in its judged wind, while the timeline and the compass show the forecast" {
  fan = css("[data-fan=port_ellery] polygon")
  exact = open_tab("/", browser: "phone")
  in_forecast_wind = exact.attribute(fan, "points")
  exact.type("Wind direction at 18:00", "SSE")

  tab = open_allowing(direction: 2)
  tab.click("Port Ellery")
  expect tab.value("Wind direction at 18:00") == "ssw" and tab.value("Knots at 18:00") == "12"
  expect tab.texts(css(".rose .reading")) == ["SSW 12 kn"]
  expect tab.attribute(css(".rose .wind-arrow"), "transform") == "rotate(202.5)"
  for scene in ["Chart", "At anchor"] {
    tab.click(scene)
    expect tab.attribute(fan, "points") == exact.attribute(fan, "points")
    expect tab.attribute(fan, "points") != in_forecast_wind
  }

  expect tab.attribute(css(".lying"), "transform") == "rotate(157.5)"
}

test "with all three allowances, the depth follows the highest waves and not the strongest wind" {
  tab = open_allowing(direction: 1, strength: 5, timing: 1)
  expect kept(tab) == ["Kettle Pool", "Lantern Bay"]
  expect caption(tab, :lantern_bay)
    == "Worst at 00:00: 12 cm waves in WNW 29 kn, from the forecast's W 24 kn at 01:00"
  expect rejection_shown(tab, :port_ellery)[..2] == ["18:00", "Too exposed"]
  expect rejection_shown(tab, :curlew_bight)[..2] == ["01:00", "Too exposed"]
  expect marked(tab) == ["Curlew Bight", "Port Ellery"]
  expect rejection_shown(tab, :heron_creek) == [
    "19:00",
    "Too shallow",
    "The water is down to 2.42 m in this hour, and 1.10 m at the night's lowest. You need 2.49 m, of which 7 cm is for waves.",
  ]
  tab.click("Heron Creek")
  tab.click("At anchor")
  shelter = tab.texts(css("dd"))[3]
  expect shelter.starts_with("S 17 kn, from the forecast's SSW 12 kn at 18:00, over ")
  expect shelter.contains("raises waves of 13 cm")
}

test "a seventh knot of strength calls for more chain than is aboard" {
  tab = open_allowing(strength: 6)
  expect kept(tab) == ["Kettle Pool", "Port Ellery", "Lantern Bay"]
  expect card(tab, :kettle_pool)[1] == "Holds up to 6 kn over the forecast"
  tab.type("Strength", "7")
  expect kept(tab).is_empty()
  expect marked(tab) == ["Curlew Bight", "Kettle Pool", "Lantern Bay", "Port Ellery"]
  expect tab.texts(css(".nowhere"))
    == ["None tonight. The nearest miss is Kettle Pool. It passes only if the forecast is right."]
  expect rejection_shown(tab, :kettle_pool) == [
    "18:00",
    "Not enough chain",
    "Set for 31 kn, which includes an allowance, this hour takes 65.1 m of chain, and 68.9 m at the night's highest water. You carry 55 m.",
  ]
}

test "an hour of timing brings in a wind that's forecast for after the boat has left" {
  tab = open_tab("/")
  type_forecast(tab, "18 W 10\n07 W 10\n08 N 18")
  expect kept(tab).size == 8
  expect card(tab, :kettle_pool)
    == ["Let out 30 m of chain", "Holds up to 15 kn or more over the forecast, on 50 m of chain"]
  tab.type("Timing", "1")
  expect kept(tab).size == 6
  expect card(tab, :kettle_pool)
    == ["Let out 40 m of chain", "Holds up to 12 kn over the forecast, on 50 m of chain"]
  expect marked(tab) == ["North Wick", "Smuggler's Hole"]
  north_wick = rejection_shown(tab, :north_wick)
  expect north_wick[..2] == ["07:00", "Too exposed"]
  expect north_wick[2].starts_with("N 18 kn, from the forecast's N 18 kn at 08:00, over ")
  expect north_wick[2].contains("raises waves of 67 cm")
  expect rejection_shown(tab, :smugglers_hole) == [
    "21:00",
    "No room to swing",
    "The boat swings 45.8 m from its anchor, and the shallows begin at 43.6 m.",
  ]
  tab.click("At anchor")
  expect tab.texts(css("dd"))[1]
    .starts_with("Set for 18 kn, which includes an allowance, this hour")
}

test "a chain sentence says nothing of allowances that don't add to its knots" {
  tab = open_allowing(direction: 4, timing: 3)
  tab.click("At anchor")
  expect tab.texts(css("dd"))[1].starts_with("Set for 24 kn, this hour")
}

test "a possible wind may be over 50 kn" {
  tab = open_allowing(strength: 15)
  enter(tab, "Chain", "100")
  type_forecast(tab, "18 W 50")
  expect kept(tab).size == 7 and kept(tab)[0] == "Kettle Pool"
  expect card(tab, :kettle_pool)[0] == "Let out 80 m of chain"
  expect kept(tab)[1] == "Priest's Deep" and card(tab, :priests_deep)[0] == "Let out 95 m of chain"
  expect caption(tab, :kettle_pool)
    == "Worst at 18:00: 23 cm waves in W 65 kn, from the forecast's W 50 kn at 18:00"
}

test "the agreed cove follows the allowances, and the votes are kept" {
  tab = open_tab("/")
  for cove in ["Port Ellery", "Lantern Bay"] { all_vote(tab, cove) }
  standing = css(".agreement strong")
  expect tab.texts(standing) == ["Agreed: Port Ellery"]
  tab.type("Direction", "1")
  expect tab.texts(standing) == ["Agreed: Lantern Bay"]
  expect caption(tab, :lantern_bay).contains(": 10 cm waves")
  expect caption(tab, :port_ellery).contains(": 23 cm waves")
  tab.type("Direction", "4")
  expect marked(tab).has("Port Ellery") and marked(tab).has("Lantern Bay")
  expect tab.count(css(".agreed")) == 0
  tab.type("Direction", "0")
  expect tab.texts(standing) == ["Agreed: Port Ellery"] and tab.count(css(".agreed")) == 1
}

test "in a gale, the nearest miss needs a smaller margin, and is neither counted nor agreed" {
  tab = open_tab("/")
  all_vote(tab, "Lantern Bay")
  expect tab.count(css(".nowhere")) == 0
  pick_sample(tab, "Rising gale")
  expect kept(tab).is_empty() and marked(tab).is_empty()
  expect tab.texts(css(".nowhere")) == [
    "None tonight. The nearest miss is Oyster Lagoon. It passes only if the forecast is right, and with a margin of 6%.",
  ]
  enter(tab, "Draft", "1.90")
  expect tab.texts(css(".nowhere")) == [
    "None tonight. The nearest miss is Lantern Bay. It passes only if the forecast is right, and with a margin of 3%.",
  ]
  expect tab.texts(css(".verdict strong")) == ["None of 12 coves"]
  expect tab.texts(css(".agreement strong")) == ["Nothing to vote on"]
  enter(tab, "Draft", "1.70")
  enter(tab, "Chain", "45")
  expect tab.texts(css(".nowhere")) == ["None tonight. No cove passes even with no margin."]
}

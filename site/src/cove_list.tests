import test_tabs { BrowserTab, css, open_tab }
import ./anchoring { Caution, Draft }
import ./page_helpers {
  all_vote, caption, card, chain_at_anchor, enter, is_inside, kept, marked, open_allowing,
  pick_sample, rejection_shown, type_forecast,
}
import ./plan { Plan }
import ./weather

with test_tabs

const holds_most = "Holds up to 15 kn or more over the forecast"

fn open_in_wind(take given: Plan, readings: Str) -> BrowserTab {
  given.forecast = weather.parse(readings)
  open_tab("/#plan={given.to_code()}")
}

// A listed cove's card.

test "the coves that pass are listed, calmest first, each with its worst hour" {
  tab = open_tab("/")
  expect tab.texts(css(".verdict")) == ["4 of 12 coves will do from 18:00 to 08:00"]
  expect kept(tab) == ["Kettle Pool", "Port Ellery", "Lantern Bay", "Curlew Bight"]
  expect tab.texts(css(".distance")) == ["0.8 nm", "1.6 nm", "2.6 nm", "1.7 nm"]

  // The fetches in these hours are 166, 226, 207 and 1,955 m.
  expect tab.texts(css(".kept figcaption")) == [
    "Worst at 01:00: 9 cm waves in W 24 kn",
    "Worst at 01:00: 10 cm waves in W 24 kn",
    "Worst at 01:00: 10 cm waves in W 24 kn",
    "Worst at 04:00: 25 cm waves in NW 21 kn",
  ]
}

test "a stay of one hour is judged on just that hour, which every strip picks out" {
  tab = open_tab("/")
  tab.type("Arrive", "00:00")
  tab.type("Leave", "01:00")
  expect tab.texts(css(".verdict")) == ["9 of 12 coves will do from 00:00 to 01:00"]
  expect tab.texts(css(".strip .hour")) == List.filled(9, "00")
  expect tab.texts(css(".strip .worst")) == List.filled(9, "00")
  expect kept(tab)[2] == "Oyster Lagoon"
  expect card(tab, :oyster_lagoon) == ["Let out 30 m of chain", "{holds_most}, on 40 m of chain"]
  expect rejection_shown(tab, :seal_haven)[..2] == ["00:00", "Too exposed"]
  expect rejection_shown(tab, :heron_creek)[..2] == ["00:00", "Too shallow"]
  expect rejection_shown(tab, :far_sands)[..2] == ["00:00", "No walk"]
}

test "a cove shows just the comforts that it has" {
  tab = open_tab("/")
  expect tab.count(css("[data-cove=curlew_bight] .ashore > *")) == 2
  expect tab.count(css("[data-cove=curlew_bight] :is([aria-label=shop], [aria-label=walk])")) == 2
}

test "each card gives the chain to let out, and the wind to spare" {
  tab = open_tab("/")
  expect kept(tab) == ["Kettle Pool", "Port Ellery", "Lantern Bay", "Curlew Bight"]
  expect tab.texts(css(".chain-out")) == [50, 50, 50, 50].map(it => "Let out {it} m of chain")
  expect tab.texts(css(".spare")) == [6, 6, 6, 3].map(it => "Holds up to {it} kn over the forecast")
  expect marked(tab).is_empty()
}

test "a possible wind may be over 50 kn" {
  tab = open_allowing(strength: 15)
  enter(tab, "Chain", "100")
  type_forecast(tab, "18 W 50")
  expect kept(tab).size == 7 and kept(tab)[0] == "Kettle Pool"
  expect card(tab, :kettle_pool)[0] == "Let out 80 m of chain"
  expect kept(tab)[1] == "Priest's Deep" and card(tab, :priests_deep)[0] == "Let out 95 m of chain"
  expect caption(tab, :kettle_pool)
    == "Worst at 18:00: 23 cm waves in W 65 kn, from the forecast's W 50 kn at 18:00"
}

// The chain that a card says to let out.

test "a length goes up to the next mark, unless it's on one" {
  tab = open_tab("/")
  type_forecast(tab, "18 W 10")
  expect kept(tab).size == 8

  // The least chain is 30, 31, 34 and 27 m.
  expect card(tab, :kettle_pool)[0] == "Let out 30 m of chain"
  expect card(tab, :north_wick)[0] == "Let out 35 m of chain"
  expect card(tab, :priests_deep)[0] == "Let out 35 m of chain"
  expect card(tab, :smugglers_hole)[0] == "Let out 30 m of chain"
}

test "a chain that ends before the next mark is all let out" {
  tab = open_tab("/")
  enter(tab, "Chain", "48")
  expect kept(tab) == ["Port Ellery", "Lantern Bay", "Curlew Bight"]
  expect tab.texts(css(".chain-out")) == [48, 48, 48].map(it => "Let out {it} m of chain")
  expect chain_at_anchor(tab, "Lantern Bay") == "48 m of chain out"
}

// At low water there's 42.31 m of room. The boat swings 40.69 m on 27 m of chain, 42.71 m on 29 m
// and 43.72 m on 30 m.
test "a cove with no room for the longer length stays listed, on the least chain and no more" {
  tab = open_tab("/")
  type_forecast(tab, "18 W 10")
  enter(tab, "Length", "14")
  (aboard, longer) = each((55, 30), (29, 29))
  enter(tab, "Chain", "{aboard}")
  expect card(tab, :smugglers_hole) == [
    "Let out 27 m of chain, and no more: there's no room to swing on {longer} m",
    "Holds up to 0 kn over the forecast",
  ]
  expect tab.count(css(".kept li"), showing: "no more") == 1
  if aboard == 55 { expect kept(tab).size == 8 }
  all_vote(tab, "Smuggler's Hole")
  expect tab.has_text(css(".agreement"), "Anchor at 18:00 on 27 m of chain, and no more.")
  expect chain_at_anchor(tab, "Smuggler's Hole") == "27 m of chain out"
  tab.click("Hour by hour")
  expect tab.texts(css("[data-check=swing]")).has("40.7 m / 42.3 m")
  expect tab.count(css(".figure.out")) == 0
}

test "a chain that ends while there's still room needs no warning" {
  tab = open_tab("/")
  type_forecast(tab, "18 W 10")
  enter(tab, "Length", "14")
  aboard = each(27, 28)
  enter(tab, "Chain", "{aboard}")
  expect card(tab, :smugglers_hole)[0] == "Let out {aboard} m of chain"
  all_vote(tab, "Smuggler's Hole")
  expect tab.has_text(css(".agreement"), "Anchor at 18:00 on {aboard} m of chain.")
}

// A card's wind to spare.

test "the wind to spare names the chain that it takes, if that's another length" {
  tab = open_tab("/")
  type_forecast(tab, "18 W 10")
  expect card(tab, :kettle_pool)[1] == "{holds_most}, on 50 m of chain"
  expect card(tab, :north_wick)[1] == "{holds_most}, on 55 m of chain"
  expect card(tab, :priests_deep)[1] == "Holds up to 10 kn over the forecast, on 50 m of chain"
  expect card(tab, :smugglers_hole)[1] == "Holds up to 0 kn over the forecast"
}

test "as the strength rises, a card comes to give the length that it named" {
  tab = open_tab("/")
  type_forecast(tab, "18 W 10")
  tab.type("Strength", "1")
  expect card(tab, :kettle_pool) == ["Let out 40 m of chain", "{holds_most}, on 50 m of chain"]
  expect card(tab, :north_wick) == ["Let out 45 m of chain", "{holds_most}, on 55 m of chain"]
  expect card(tab, :priests_deep)
    == ["Let out 50 m of chain", "Holds up to 10 kn over the forecast"]
  tab.type("Strength", "15")
  expect card(tab, :kettle_pool) == ["Let out 50 m of chain", holds_most]
  expect card(tab, :north_wick) == ["Let out 55 m of chain", holds_most]
}

test "a shorter length is named, if that wind's waves leave no room to swing on the mark" {
  tab = open_tab("/")
  type_forecast(tab, "18 W 0")
  enter(tab, "Length", "13")
  holds = "Holds up to 10 kn over the forecast"
  expect card(tab, :smugglers_hole)
    == ["Let out 30 m of chain", "{holds}, on 27 m of chain, and no more"]
  tab.type("Strength", "10")
  expect card(tab, :smugglers_hole)
    == ["Let out 27 m of chain, and no more: there's no room to swing on 30 m", holds]
}

test "in a flat calm, a card warns of the longer length that its wind to spare takes" {
  tab = open_tab("/")
  enter(tab, "Length", "5")
  type_forecast(tab, "18 W 0")
  expect card(tab, :smugglers_hole)
    == ["Let out 30 m of chain", "{holds_most}, on 36 m of chain, and no more"]
  tab.type("Strength", "15")
  expect card(tab, :smugglers_hole)
    == ["Let out 36 m of chain, and no more: there's no room to swing on 40 m", holds_most]
}

// How a card fits the screen.

test "the longest line about the wind to spare fits its card, from a phone to a desktop" {
  set_time_limit(120s)
  var given = plan.example
  given.boat.chain = 150
  given.caution = Caution { margin: 50, wave_limit: 100 }
  given.forecast = weather.parse("18 W 35")
  tab = open_tab("/#plan={given.to_code()}")
  expect tab.is_visible("Holds up to 15 kn or more over the forecast, on 100 m of chain")
  for width in [320, 360, 390, 800, 1280] {
    tab.resize(width, 800)
    expect not tab.overflows_horizontally(css(".results"))
    expect not tab.overflows_horizontally(css("[data-cove=monks_bay] .holding"))
    expect is_inside(tab, ".holding > *", "[data-cove=monks_bay]")
  }
}

test "the warnings fit from 320 px, and a fourth vote moves no button" {
  set_time_limit(120s)
  tab = open_tab("/")
  type_forecast(tab, "18 W 0")
  enter(tab, "Length", "13")
  tab.type("Strength", each("0", "10"))
  expect tab.has_text(css("[data-cove=smugglers_hole] .holding"), "and no more")
  all_vote(tab, "Smuggler's Hole")
  for width in [320, 330, 340, 350, 360, 390, 704, 1280] {
    tab.resize(width, 800)
    for part in ["html", ".results", ".agreement", ".kept li", ".holding"] {
      expect not tab.overflows_horizontally(css(part))
    }

    var places = List<List<F64>>()
    for _ in 0..2 {
      tab.click("Joss votes for Smuggler's Hole")
      top = tab.bounding_box(css(".results")).y
      places.push(tab.bounding_boxes(css(".votes button")).map(it => it.y - top))
    }

    expect places[0] == places[1] and tab.is_visible("Agreed: Smuggler's Hole")
  }
}

// The coves that are ruled out.

test "every rejection names its hour and its reason, with the figures behind it" {
  tab = open_tab("/")
  expect tab.texts(css(".rejected time"))
    == ["18:00", "18:00", "19:00", "19:00", "20:00", "21:00", "03:00", "04:00"]
  expect tab.texts(css(".rejected .reason")) == [
    "Too exposed", "No walk", "Too exposed", "Too shallow", "No room to swing", "Too shallow",
    "Not enough chain", "Too exposed",
  ]
  expect tab.texts(css(".rejected p")) == [
    "SSW 12 kn over 9.0 km of open water raises waves of 31 cm, or 38 cm with the margin. Your limit is 35 cm.",
    "Maya wants a walk on arrival.",
    "SW 14 kn over 20.0 km of open water raises waves of 53 cm, or 64 cm with the margin. Your limit is 35 cm.",
    "The water is down to 2.42 m in this hour, and 1.10 m at the night's lowest. You need 2.44 m, of which 3 cm is for waves.",
    "The boat swings 54.8 m from its anchor, and the shallows begin at 49.2 m.",
    "The water is down to 2.30 m in this hour, and 2.20 m at the night's lowest. You need 2.45 m, of which 4 cm is for waves.",
    "Set for 24 kn, this hour takes 55.4 m of chain, and 56.4 m at the night's highest water. You carry 55 m.",
    "NW 21 kn over 4.6 km of open water raises waves of 38 cm, or 46 cm with the margin. Your limit is 35 cm.",
  ]
}

// Far Sands has 2.50 m of water at 22:00, and waves of 94 cm all night.
fn rough_night(draft: Draft) -> BrowserTab {
  var given = plan.example
  given.boat.draft = draft
  given.caution = Caution { margin: 0, wave_limit: 100 }
  given.tide.low = 0
  given.crew[2].wants = []
  open_in_wind(given, "18 ESE 25")
}

test "a cove where the keel would strike in the troughs is too shallow" {
  expect rejection_shown(rough_night(220), :far_sands) == [
    "21:00",
    "Too shallow",
    "The water is down to 2.62 m in this hour, and 2.50 m at the night's lowest. You need 2.97 m, of which 47 cm is for waves.",
  ]
}

test "a keel that has just 30 cm in the troughs passes, and one a centimetre deeper doesn't" {
  expect kept(rough_night(173)).has("Far Sands")
  expect rejection_shown(rough_night(174), :far_sands) == [
    "22:00",
    "Too shallow",
    "The water is down to 2.50 m in this hour. You need 2.51 m, of which 47 cm is for waves.",
  ]
}

test "in a flat calm, a depth rejection says nothing of waves" {
  expect rejection_shown(open_in_wind(plan.example, "18 SW 0"), :heron_creek) == [
    "20:00",
    "Too shallow",
    "The water is down to 1.67 m in this hour, and 1.10 m at the night's lowest. You need 2.40 m.",
  ]
}

test "waves bring the shallows nearer to a swinging boat" {
  var given = plan.example
  given.boat.draft = 150
  expect rejection_shown(open_in_wind(given, "18 SW 15"), :smugglers_hole) == [
    "22:00",
    "No room to swing",
    "The boat swings 45.8 m from its anchor, and the shallows begin at 44.9 m.",
  ]
}

// The coves that an allowance rules out, and the nearest miss.

test "two points of direction let the wind into Port Ellery" {
  tab = open_allowing(direction: 2)
  expect kept(tab) == ["Kettle Pool", "Lantern Bay", "Curlew Bight"]
  expect caption(tab, :curlew_bight)
    == "Worst at 01:00: 28 cm waves in NW 24 kn, from the forecast's W 24 kn at 01:00"
  expect card(tab, :curlew_bight)[1] == "Holds up to 0 kn over the forecast"
  expect marked(tab) == ["Port Ellery"]
  expect tab.texts(css(".if-right")) == ["Passes if the forecast is right"]
  expect rejection_shown(tab, :port_ellery) == [
    "18:00",
    "Too exposed",
    "SSE 12 kn, from the forecast's SSW 12 kn at 18:00, over 20.0 km of open water raises waves of 45 cm, or 54 cm with the margin. Your limit is 35 cm.",
  ]
}

test "with all three allowances, the depth follows the highest waves and not the strongest wind" {
  tab = open_allowing(direction: 1, strength: 5, timing: 1)
  expect kept(tab) == ["Kettle Pool", "Lantern Bay"]
  expect caption(tab, :lantern_bay)
    == "Worst at 00:00: 12 cm waves in WNW 29 kn, from the forecast's W 24 kn at 01:00"
  expect rejection_shown(tab, :port_ellery)[..2] == ["18:00", "Too exposed"]
  expect rejection_shown(tab, :curlew_bight)[..2] == ["01:00", "Too exposed"]
  expect marked(tab) == ["Curlew Bight", "Port Ellery"]
  expect rejection_shown(tab, :heron_creek) == [
    "19:00",
    "Too shallow",
    "The water is down to 2.42 m in this hour, and 1.10 m at the night's lowest. You need 2.49 m, of which 7 cm is for waves.",
  ]
  tab.click("Heron Creek")
  tab.click("At anchor")
  shelter = tab.texts(css("dd"))[3]
  expect shelter.starts_with("S 17 kn, from the forecast's SSW 12 kn at 18:00, over ")
  expect shelter.contains("raises waves of 13 cm")
}

test "a seventh knot of strength calls for more chain than is aboard" {
  tab = open_allowing(strength: 6)
  expect kept(tab) == ["Kettle Pool", "Port Ellery", "Lantern Bay"]
  expect card(tab, :kettle_pool)[1] == "Holds up to 6 kn over the forecast"
  tab.type("Strength", "7")
  expect kept(tab).is_empty()
  expect marked(tab) == ["Curlew Bight", "Kettle Pool", "Lantern Bay", "Port Ellery"]
  expect tab.texts(css(".nowhere"))
    == ["None tonight. The nearest miss is Kettle Pool. It passes only if the forecast is right."]
  expect rejection_shown(tab, :kettle_pool) == [
    "18:00",
    "Not enough chain",
    "Set for 31 kn, which includes an allowance, this hour takes 65.1 m of chain, and 68.9 m at the night's highest water. You carry 55 m.",
  ]
}

test "an hour of timing brings in a wind that's forecast for after the boat has left" {
  tab = open_tab("/")
  type_forecast(tab, "18 W 10\n07 W 10\n08 N 18")
  expect kept(tab).size == 8
  expect card(tab, :kettle_pool)
    == ["Let out 30 m of chain", "Holds up to 15 kn or more over the forecast, on 50 m of chain"]
  tab.type("Timing", "1")
  expect kept(tab).size == 6
  expect card(tab, :kettle_pool)
    == ["Let out 40 m of chain", "Holds up to 12 kn over the forecast, on 50 m of chain"]
  expect marked(tab) == ["North Wick", "Smuggler's Hole"]
  north_wick = rejection_shown(tab, :north_wick)
  expect north_wick[..2] == ["07:00", "Too exposed"]
  expect north_wick[2].starts_with("N 18 kn, from the forecast's N 18 kn at 08:00, over ")
  expect north_wick[2].contains("raises waves of 67 cm")
  expect rejection_shown(tab, :smugglers_hole) == [
    "21:00",
    "No room to swing",
    "The boat swings 45.8 m from its anchor, and the shallows begin at 43.6 m.",
  ]
  tab.click("At anchor")
  expect tab.texts(css("dd"))[1]
    .starts_with("Set for 18 kn, which includes an allowance, this hour")
}

test "in a gale, the nearest miss needs a smaller margin, and is neither counted nor agreed" {
  tab = open_tab("/")
  all_vote(tab, "Lantern Bay")
  expect tab.count(css(".nowhere")) == 0
  pick_sample(tab, "Rising gale")
  expect kept(tab).is_empty() and marked(tab).is_empty()
  expect tab.texts(css(".nowhere")) == [
    "None tonight. The nearest miss is Oyster Lagoon. It passes only if the forecast is right, and with a margin of 6%.",
  ]
  enter(tab, "Draft", "1.90")
  expect tab.texts(css(".nowhere")) == [
    "None tonight. The nearest miss is Lantern Bay. It passes only if the forecast is right, and with a margin of 3%.",
  ]
  expect tab.texts(css(".verdict strong")) == ["None of 12 coves"]
  expect tab.texts(css(".agreement strong")) == ["Nothing to vote on"]
  enter(tab, "Draft", "1.70")
  enter(tab, "Chain", "45")
  expect tab.texts(css(".nowhere")) == ["None tonight. No cove passes even with no margin."]
}

test "a nearest miss may need a margin of 0%, and a centimetre more of draft leaves none" {
  tab = open_tab("/")
  pick_sample(tab, "Rising gale")
  enter(tab, "Chain", "46")
  enter(tab, "Draft", "1.84")
  expect tab.texts(css(".nowhere")) == [
    "None tonight. The nearest miss is Oyster Lagoon. It passes only if the forecast is right, and with a margin of 0%.",
  ]
  enter(tab, "Draft", "1.85")
  expect tab.texts(css(".nowhere")) == ["None tonight. No cove passes even with no margin."]
}

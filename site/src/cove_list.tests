import test_tabs { BrowserTab, css, open_tab }
import ./anchoring { Caution, Draft }
import ./page_helpers { kept, rejection_shown }
import ./plan { Plan }
import ./weather

with test_tabs

test "the coves that pass are listed, calmest first, each with its worst hour" {
  tab = open_tab("/")
  expect tab.texts(css(".verdict")) == ["4 of 12 coves will do from 18:00 to 08:00"]
  expect kept(tab) == ["Kettle Pool", "Port Ellery", "Lantern Bay", "Curlew Bight"]
  expect tab.texts(css(".distance")) == ["0.8 nm", "1.6 nm", "2.6 nm", "1.7 nm"]

  // The fetches in these hours are 166, 226, 207 and 1,955 m.
  expect tab.texts(css(".kept figcaption")) == [
    "Worst at 01:00: 9 cm waves in W 24 kn",
    "Worst at 01:00: 10 cm waves in W 24 kn",
    "Worst at 01:00: 10 cm waves in W 24 kn",
    "Worst at 04:00: 25 cm waves in NW 21 kn",
  ]
}

test "a strip has a bar for each hour of the stay, measured against the wave limit" {
  tab = open_tab("/")
  expect tab.texts(css("[data-cove=curlew_bight] .hour")).join(" ")
    == "18 19 20 21 22 23 00 01 02 03 04 05 06 07"
  expect tab.texts(css("[data-cove=curlew_bight] .worst")) == ["04"]
  expect tab.attribute(css("[data-cove=curlew_bight] .worst .bar"), "style") == "height: 71%;"
}

test "every rejection names its hour and its reason, with the figures behind it" {
  tab = open_tab("/")
  expect tab.texts(css(".rejected time"))
    == ["18:00", "18:00", "19:00", "19:00", "20:00", "21:00", "03:00", "04:00"]
  expect tab.texts(css(".rejected .reason")) == [
    "Too exposed", "No walk", "Too exposed", "Too shallow", "No room to swing", "Too shallow",
    "Not enough chain", "Too exposed",
  ]
  expect tab.texts(css(".rejected p")) == [
    "SSW 12 kn over 9.0 km of open water raises waves of 31 cm, or 38 cm with the margin. Your limit is 35 cm.",
    "Maya wants a walk on arrival.",
    "SW 14 kn over 20.0 km of open water raises waves of 53 cm, or 64 cm with the margin. Your limit is 35 cm.",
    "The water is down to 2.42 m in this hour, and 1.10 m at the night's lowest. You need 2.44 m, of which 3 cm is for waves.",
    "The boat swings 54.8 m from its anchor, and the shallows begin at 49.2 m.",
    "The water is down to 2.30 m in this hour, and 2.20 m at the night's lowest. You need 2.45 m, of which 4 cm is for waves.",
    "Set for 24 kn, this hour takes 55.4 m of chain, and 56.4 m at the night's highest water. You carry 55 m.",
    "NW 21 kn over 4.6 km of open water raises waves of 38 cm, or 46 cm with the margin. Your limit is 35 cm.",
  ]
}

test "a bar of a strip shows its cove in its hour" {
  tab = open_tab("/")
  tab.click(css("[data-cove=lantern_bay] .hour", text: "23"))
  expect tab.value("Cove") == "lantern_bay" and tab.texts(css(".chart .time")) == ["23:00"]
}

test "a cove shows just the comforts that it has" {
  tab = open_tab("/")
  expect tab.count(css("[data-cove=curlew_bight] .ashore > *")) == 2
  expect tab.count(css("[data-cove=curlew_bight] :is([aria-label=shop], [aria-label=walk])")) == 2
}

fn open_in_wind(take given: Plan, readings: Str) -> BrowserTab {
  given.forecast = weather.parse(readings)
  open_tab("/#plan={given.to_code()}")
}

// Far Sands has 2.50 m of water at 22:00, and waves of 94 cm all night.
fn rough_night(draft: Draft) -> BrowserTab {
  var given = plan.example
  given.boat.draft = draft
  given.caution = Caution { margin: 0, wave_limit: 100 }
  given.tide.low = 0
  given.crew[2].wants = []
  open_in_wind(given, "18 ESE 25")
}

test "a cove where the keel would strike in the troughs is too shallow" {
  expect rejection_shown(rough_night(220), :far_sands) == [
    "21:00",
    "Too shallow",
    "The water is down to 2.62 m in this hour, and 2.50 m at the night's lowest. You need 2.97 m, of which 47 cm is for waves.",
  ]
}

test "a keel that has just 30 cm in the troughs passes, and one a centimetre deeper doesn't" {
  expect kept(rough_night(173)).has("Far Sands")
  expect rejection_shown(rough_night(174), :far_sands) == [
    "22:00",
    "Too shallow",
    "The water is down to 2.50 m in this hour. You need 2.51 m, of which 47 cm is for waves.",
  ]
}

test "in a flat calm, a depth rejection says nothing of waves" {
  expect rejection_shown(open_in_wind(plan.example, "18 SW 0"), :heron_creek) == [
    "20:00",
    "Too shallow",
    "The water is down to 1.67 m in this hour, and 1.10 m at the night's lowest. You need 2.40 m.",
  ]
}

test "waves bring the shallows nearer to a swinging boat" {
  var given = plan.example
  given.boat.draft = 150
  expect rejection_shown(open_in_wind(given, "18 SW 15"), :smugglers_hole) == [
    "22:00",
    "No room to swing",
    "The boat swings 45.8 m from its anchor, and the shallows begin at 44.9 m.",
  ]
}

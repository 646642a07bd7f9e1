import test_tabs { css, open_tab }
import ./allowances { Allowances }
import ./anchoring { Boat, Caution }
import ./page_helpers { enter, is_inside }
import ./plan
import ./weather

with test_tabs

test "the table has a row for each hour, and marks every check that fails" {
  tab = open_tab("/")
  tab.click("Hour by hour")
  tab.type("Cove", "Oyster Lagoon")
  expect tab.texts(css(".hour-table > p")) == [
    "At Oyster Lagoon you need 2.45 m of water at 21:00, carry 55 m of chain, and will put up with waves of 35 cm.",
  ]
  expect tab.count(css("tbody time")) == 14

  // The waves are 7, 8 and 9 cm in the hours that are too shallow, which have no room at all.
  expect tab.texts(css("tr:has(.out) time")) == ["21:00", "22:00", "23:00"]
  expect tab.texts(css(".out[data-check=depth]"))
    == ["2.45 m / 2.30 m", "2.45 m / 2.20 m", "2.46 m / 2.21 m"]
  expect tab.texts(css("tr:has(.now) td"))
    == ["21:00", "SW 16 kn", "2.45 m / 2.30 m", "22.7 m", "48.9 m / 0.0 m", "9 cm"]

  // The waves are 24 cm by then, and (1.70 + 0.30 + 0.12) × 1.2 is 2.544.
  tab.click("Show 06:00")
  expect tab.has_text(css(".hour-table > p"), "you need 2.55 m of water at 06:00")
}

test "the table follows a change to the stay" {
  tab = open_tab("/")
  tab.click("Hour by hour")
  tab.type("Arrive", "23:00")
  tab.type("Leave", "02:00")
  expect tab.texts(css("tbody time")) == ["23:00", "00:00", "01:00"]
}

test "an hour in which the tide lifts the anchor has no swing to show" {
  tab = open_tab("/")
  tab.click("Hour by hour")
  tab.type("Cove", "Priest's Deep")
  enter(tab, "Chain", "9")

  // The chain reaches 4.60 m of depth and 1 m of bow until the tide is over 3.40 m. That's so from
  // 03:32 to 06:18.
  expect tab.texts(css("tr:has(.out[data-check=swing]) time"))
    == ["03:00", "04:00", "05:00", "06:00"]
  expect tab.texts(css(".out[data-check=swing]")) == ["Adrift", "Adrift", "Adrift", "Adrift"]
}

// The second plan has the longest figures, and crosses in every column.
test "Hour by hour shows all its columns on a phone, without scrolling sideways" {
  set_time_limit(120s)
  var given = plan.example
  if each(false, true) {
    given.boat = Boat { draft: 400, chain: 140, length: 20 }
    given.caution = Caution { margin: 100, wave_limit: 10, allowances: Allowances { strength: 15 } }
    given.tide.high = 500
    given.forecast = weather.parse("18 WSW 50\n22 WNW 50\n02 NNE 50\n06 SSE 50")
  }

  tab = open_tab("/#plan={given.to_code()}")
  tab.click("Hour by hour")
  for width in [320, 360, 390, 1200, 1280] {
    tab.resize(width, 800)
    for cove in ["Priest's Deep", "Seal Haven"] {
      tab.type("Cove", cove)
      expect not tab.overflows_horizontally(css(".rows"))
      expect tab.count(css("th")) == 6 and is_inside(tab, ".rows :is(th, td)", ".stage")
    }
  }
}

import test_tabs { css, open_tab }

with test_tabs

test "the table has a row for each hour, and marks every check that fails" {
  tab = open_tab("/")
  tab.click("Hour by hour")
  tab.type("Cove", "Oyster Lagoon")
  expect tab.texts(css(".hour-table > p")) == [
    "At Oyster Lagoon you need 2.40 m of water, carry 55 m of chain, and will put up with waves of 35 cm.",
  ]
  expect tab.count(css("tbody time")) == 14

  // The tide is under 0.70 m from 21:43 to 23:42, and there's no room at all while it is.
  expect tab.texts(css("tr:has(.out) time")) == ["21:00", "22:00", "23:00"]
  expect tab.texts(css(".out[data-check=depth]")) == ["2.30 m", "2.20 m", "2.21 m"]
  expect tab.texts(css("tr:has(.now) td"))
    == ["21:00", "SW 16 kn", "2.30 m", "22.7 m", "48.9 m / 0.0 m", "9 cm"]
}

test "the table follows a change to the stay" {
  tab = open_tab("/")
  tab.click("Hour by hour")
  tab.type("Arrive", "23:00")
  tab.type("Leave", "02:00")
  expect tab.texts(css("tbody time")) == ["23:00", "00:00", "01:00"]
}

test "an hour in which the tide lifts the anchor has no swing to show" {
  tab = open_tab("/")
  tab.click("Hour by hour")
  tab.type("Cove", "Priest's Deep")
  tab.type("Chain", "9")
  tab.press("enter")

  // The chain reaches 4.60 m of depth and 1 m of bow until the tide is over 3.40 m. That's so from
  // 03:32 to 06:18.
  expect tab.texts(css("tr:has(.out[data-check=swing]) time"))
    == ["03:00", "04:00", "05:00", "06:00"]
  expect tab.texts(css(".out[data-check=swing]")) == ["Adrift", "Adrift", "Adrift", "Adrift"]
}

import test_tabs { css, open_tab, role }
import ./page_helpers { kept, pick_sample, type_forecast }

with test_tabs

test "two typed lines make a forecast for the whole night" {
  tab = open_tab("/")
  type_forecast(tab, "20 NE 10\n04 SE 18")
  expect tab.count(css("dialog")) == 0
  expect ["16:00", "00:00", "09:00"].map(hour => tab.value("Knots at {hour}")) == ["10", "14", "18"]
  expect tab.value("Wind direction at 00:00") == "e"
  expect kept(tab).has("Seal Haven")
  expect tab.texts(css("[data-cove=lantern_bay] .reason")) == ["Too exposed"]
}

test "a mistake keeps the dialog open and changes nothing, and a canceled draft is dropped" {
  tab = open_tab("/")
  type_forecast(tab, "01 N 5\n12 N 5")
  expect tab.texts(css("dialog .alert"))
    == ["Line 2 isn't tonight. The hours run from 16:00 to 09:00."]
  expect tab.value("Readings") == "01 N 5\n12 N 5"
  tab.click("Cancel")
  expect tab.value("Knots at 01:00") == "24"
  tab.click("Type a forecast")
  expect tab.value("Readings").starts_with("16:00 SSW 10 kn\n17:00 SSW 11 kn\n")
}

test "Undo brings back the forecast before the last sample, and leaves the rest of the plan" {
  tab = open_tab("/")
  pick_sample(tab, "Settled night")
  pick_sample(tab, "Rising gale")
  expect tab.value("Knots at 03:00") == "38"
  tab.type("Wave limit", "50")
  tab.click(role(:button, "Undo"))
  expect tab.value("Knots at 03:00") == "5" and tab.value("Wave limit") == "50"
}

test "a wind that blows straight in from the open sea rules a cove out" {
  tab = open_tab("/")
  type_forecast(tab, "18 SSE 13")
  expect tab.texts(css("[data-cove=port_ellery] :is(time, .reason, p)")) == [
    "18:00",
    "Too exposed",
    "SSE 13 kn over 20.0 km of open water raises waves of 49 cm, or 59 cm with the margin. Your limit is 35 cm.",
  ]

  // A point further round, the line dead upwind is short, so the average counts.
  type_forecast(tab, "18 S 13")
  expect tab.texts(css(".kept [data-cove=port_ellery] figcaption"))
    == ["Worst at 18:00: 25 cm waves in S 13 kn"]
}

test "a wind that goes right about is refused, and changes nothing" {
  text = each("06 N 15\n18 S 15", "18 S 15\n06 N 15")
  tab = open_tab("/")
  type_forecast(tab, text)
  expect tab.texts(css("dialog .alert")) == [
    "The wind goes right about from 18:00 to 06:00. Add a reading in between, to show which way it turns.",
  ]
  expect tab.value("Readings") == text
  tab.click("Cancel")
  expect tab.value("Knots at 01:00") == "24" and tab.is_disabled("Start over")
}

test "a reading in between says which way the wind turns, and neighbouring hours need none" {
  tab = open_tab("/")
  type_forecast(tab, "06 N 15\n18 S 15\n00 W 15")
  expect kept(tab).has("Lantern Bay")
  type_forecast(tab, "06 N 15\n18 S 15\n00 E 15")
  expect tab.texts(css("[data-cove=lantern_bay] :is(time, .reason)")) == ["21:00", "Too exposed"]
  type_forecast(tab, "18 S 15\n19 N 15")
  expect ["18:00", "19:00"].map(hour => tab.value("Wind direction at {hour}")) == ["s", "n"]

  // What the page writes out can be entered again.
  tab.click("Type a forecast")
  tab.click("Use this forecast")
  expect tab.count(css("dialog")) == 0
}

test "hours can be typed in four digits, and midnight as 24:00" {
  (tab, plain) = (open_tab("/"), open_tab("/", browser: "phone"))
  type_forecast(tab, "1800 SW 12\n24:00 W 18\n0600 NW 12")
  expect tab.texts(css("dialog .alert")) == []
  type_forecast(plain, "18 SW 12\n00 W 18\n06 NW 12")
  expect tab.stored(:local, "anchorage-plan") == plain.stored(:local, "anchorage-plan")
}

test "a time that won't do gets a message that's true of it" {
  form = "Line 1 should be an hour, a direction and knots, such as “18 SW 12”."
  (text, message) = each(
    ("2400 W 18\n00 W 18", "Line 2 repeats an earlier line's hour."),
    ("1200 SW 12", "Line 1 isn't tonight. The hours run from 16:00 to 09:00."),
    ("1830 SW 12", form),
    ("25 SW 12", form),
  )
  tab = open_tab("/")
  type_forecast(tab, text)
  expect tab.texts(css("dialog .alert")) == [message]
}

test "a forecast that's blank, or too strong, is told so" {
  (text, message) = each(
    (" ", "Give at least one line, such as “18 SW 12”."),
    ("18 SW 12\n22 SW 51", "Line 2 is over 50 knots, which is too much for this page."),
  )
  tab = open_tab("/")
  type_forecast(tab, text)
  expect tab.texts(css("dialog .alert")) == [message]
}

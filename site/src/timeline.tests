import test_tabs { BrowserTab, css, open_tab, wait }
import ./page_helpers { enter, is_inside }

with test_tabs

fn shown_hour(tab: BrowserTab) -> Text { tab.texts(css(".now .clock")).join("") }

test "the count of coves falls through the stay, to the number in the list" {
  tab = open_tab("/")
  expect tab.texts(css(".left")).join(" ") == "10 8 7 6 6 6 6 6 6 5 4 4 4 4"
  expect tab.texts(css(".left.fewer")).join(" ") == "10 8 7 6 5 4"
}

test "the bars and the curve are drawn from the forecast and the tide" {
  tab = open_tab("/")
  expect tab.value("Knots at 01:00") == "24" and tab.value("Wind direction at 01:00") == "w"
  expect tab.attribute(css(".speeds i:nth-of-type(10)"), "style") == "height: 48%;"
  expect tab.texts(css(".mark")) == ["Lowest 0.50 m", "Highest 3.80 m"]

  // High water is 30 minutes in, and 120 cm below the top. Low water is 372 minutes later.
  curve = tab.attribute(css(".tide polyline"), "points") else ""
  expect curve.contains(" 30,120 ") and curve.contains(" 400,450 ")
}

test "one hour of east wind rules out the cove that faces east, in that hour" {
  tab = open_tab("/")
  tab.type("Wind direction at 06:00", "E")
  expect tab.texts(css("[data-cove=lantern_bay] time")) == ["06:00"]
  enter(tab, "Knots at 06:00", "7")
  expect tab.texts(css("[data-cove=lantern_bay] figcaption"))
    == ["Worst at 06:00: 27 cm waves in E 7 kn"]
}

test "an hour can be picked only within the stay, and follows the stay if that shrinks" {
  tab = open_tab("/")
  expect tab.is_disabled("Show 17:00") and tab.is_disabled("Show 08:00")
  tab.click("Show 07:00")
  expect shown_hour(tab) == "07"
  tab.type("Leave", "03:00")
  expect shown_hour(tab) == "02"
}

test "the night plays to its end and stops, and then plays again from the start" {
  tab = open_tab("/")
  tab.click("Play the night")
  wait(1700ms)
  expect shown_hour(tab) == "20" and tab.count(css(".marker.out")) == 5
  wait(20s)
  expect shown_hour(tab) == "07"
  tab.click("Play the night")
  expect shown_hour(tab) == "18"
}

test "pausing, or picking an hour, stops the night where it is" {
  (button, hour) = each(("Pause", "19"), ("Show 02:00", "02"))
  tab = open_tab("/")
  tab.click("Play the night")
  wait(1s)
  tab.click(button)
  wait(5s)
  expect shown_hour(tab) == hour and tab.is_visible("Play the night")
}

test "each hour's arrow follows its own wind, and the tide's marks stand at their hours" {
  tab = open_tab("/")
  expect tab.attribute(css(".column:nth-of-type(10) .wind-arrow"), "transform") == "rotate(270)"

  // Low water is in the seventh hour of eighteen, and high water in the thirteenth.
  expect (tab.attribute(css(".mark:not(.high)"), "style") else "").starts_with("left: 36.1")
  expect (tab.attribute(css(".mark.high"), "style") else "").starts_with("left: 69.4")
}

test "on a desktop the timeline shows all its hours, without scrolling sideways" {
  set_time_limit(120s)
  tab = open_tab("/")
  for width in [800, 1200, 1280, 1366, 1376, 1920] {
    tab.resize(width, 720)
    expect not tab.overflows_horizontally(css("#hours"))
    expect tab.count(css(".column")) == 18 and is_inside(tab, ".column", "#hours")
  }
}

test "on a phone the timeline scrolls as the night plays, and keeps the hour in sight" {
  set_time_limit(120s)
  tab = open_tab("/")
  tab.resize(390, 800)
  expect tab.overflows_horizontally(css("#hours"))
  tab.click("Play the night")

  // Each hour shows for 800 ms, and this looks halfway through it.
  wait(400ms)
  for hour in "18 19 20 21 22 23 00 01 02 03 04 05 06 07".words() {
    expect shown_hour(tab) == hour
    (labels, column) = (tab.bounding_box(css(".labels")), tab.bounding_box(css(".column.now")))
    expect labels.x + labels.width <= column.x and is_inside(tab, ".column.now", "#hours")
    wait(800ms)
  }
}

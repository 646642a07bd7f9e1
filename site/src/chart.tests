import test_tabs { BoundingBox, css, open_tab }
import ./page_helpers { enter, open_allowing, type_forecast }

with test_tabs

test "on arrival the chart ticks the coves that pass, and crosses those that are out already" {
  tab = open_tab("/")
  expect tab.texts(css(".marker.good .name"))
    == ["Kettle Pool", "Curlew Bight", "Port Ellery", "Lantern Bay"]
  expect tab.texts(css(".marker.out .name")) == ["Monk's Bay", "Far Sands"]
  expect tab.texts(css(".marker .why")) == ["18:00 too exposed", "18:00 no walk"]
  expect tab.texts(css(".rose .reading")) == ["SSW 12 kn"]
}

test "choosing a rejection shows its cove in the hour that it fails" {
  tab = open_tab("/")
  tab.click("North Wick")
  expect tab.texts(css(".marker[aria-pressed=true] .name")) == ["North Wick"]
  expect tab.count(css(".marker.out")) == 8
  expect tab.texts(css(".rose .reading")) == ["NW 21 kn"]
  expect tab.attribute(css(".rose .wind-arrow"), "transform") == "rotate(315)"
  expect tab.attribute(css(".fan.rough:not(.faint)"), "data-fan") == "north_wick"
}

test "a fan reaches upwind from the anchor, as far as the first land" {
  tab = open_tab("/")
  tab.click("Curlew Bight")
  middle = tab.attribute(css("[data-fan=curlew_bight] polyline:nth-of-type(5)"), "points") else ""
  [anchor, end] = geometry.places(middle) else panic("a ray has two ends")

  // The wind is northwest, and that line runs up Heron Creek to its far bank, at 104,100.
  expect anchor == Cove.curlew_bight.anchor()
  expect end.x.is_near(104.0, 1.0) and end.y.is_near(100.0, 1.0)
}

test "a marker picks its cove by pointer or by key, and its route is drawn" {
  tab = open_tab("/")
  tab.click(css("[data-marker=oyster_lagoon] .dot"))
  expect tab.texts(css("li.chosen h3")) == ["Oyster Lagoon"]
  expect tab.attribute(css(".route"), "points") == "450,330 574,394 600,452"
  tab.press_in("Port Ellery: Good all night", "enter")
  expect tab.texts(css("li.chosen h3")) == ["Port Ellery"]
}

test "the scale bar is a nautical mile long, in units of ten metres" {
  tab = open_tab("/")
  expect (tab.attribute(css(".lettering path"), "d") else "").contains(" h185.2 ")
}

// From edge to edge, and zero if they touch.
fn gap(one: BoundingBox, other: BoundingBox) -> F64 {
  across = max(max(one.x - other.x - other.width, other.x - one.x - one.width), 0.0)
  down = max(max(one.y - other.y - other.height, other.y - one.y - one.height), 0.0)
  (across * across + down * down).sqrt()
}

test "on a phone, a rejected cove's name isn't beside another's tick" {
  set_time_limit(120s)
  (own, ticked) = each(("smugglers_hole", "lantern_bay"), ("seal_haven", "kettle_pool"))
  tab = open_tab("/")
  tab.resize(390, 800)
  name = tab.bounding_box(css("[data-marker={own}] .name"))
  dots = [own, ticked].map(cove => tab.bounding_box(css("[data-marker={cove}] .dot")))
  expect gap(name, dots[1]) >= max(2.0 * gap(name, dots[0]), 10.0)
}

fn is_within(part: BoundingBox, frame: BoundingBox) -> Bool {
  frame.x <= part.x
    and part.x + part.width <= frame.x + frame.width
    and frame.y <= part.y
    and part.y + part.height <= frame.y + frame.height
}

// A name is bold while its cove is in. In the second plan all twelve are out, with the longest
// reason under most of them.
test "at any width, each name is on the chart, covers nothing and is by far nearest its own marker" {
  set_time_limit(4m)
  tab = open_tab("/")
  if each(false, true) {
    enter(tab, "Chain", "5")
  } else {
    tab.click("Maya wants a walk")
    type_forecast(tab, "18 W 0")
  }

  expect tab.count(css(".marker.out")) is 0 | 12
  for pixels in [320, 360, 390, 576, 577, 704, 1024, 1199, 1200, 1280, 1440] {
    tab.resize(pixels, 800)
    chart = tab.bounding_box(css(".chart"))
    fittings = tab.bounding_boxes(css(".time, .rose, .sloop, .zoomable-buttons"))
    words = Cove.all.map(cove => tab.bounding_boxes(css("[data-marker={cove.name}] text")))

    // A marker's edge is its dot's, or its ring's when it's picked.
    for edge in [".dot", ".halo"] {
      markers = tab.bounding_boxes(css(".marker {edge}"))
      expect markers.size == 12
      for i, lines in words {
        own = gap(lines[0], markers[i])
        for j, marker in markers {
          expect lines.all(line => gap(line, marker) > 0.0)
          expect i == j or lines.all(line => gap(line, marker) >= 2.0 * own)
        }
      }
    }

    for i, lines in words {
      for line in lines {
        expect is_within(line, chart) and not fittings.any(it => it.overlaps(line))
        for j, others in words { expect i == j or not others.any(it => it.overlaps(line)) }
      }
    }
  }
}

test "a cove is drawn in its judged wind, while the timeline and the compass show the forecast" {
  fan = css("[data-fan=port_ellery] polygon")
  exact = open_tab("/", browser: "phone")
  in_forecast_wind = exact.attribute(fan, "points")
  exact.type("Wind direction at 18:00", "SSE")

  tab = open_allowing(direction: 2)
  tab.click("Port Ellery")
  expect tab.value("Wind direction at 18:00") == "ssw" and tab.value("Knots at 18:00") == "12"
  expect tab.texts(css(".rose .reading")) == ["SSW 12 kn"]
  expect tab.attribute(css(".rose .wind-arrow"), "transform") == "rotate(202.5)"
  for scene in ["Chart", "At anchor"] {
    tab.click(scene)
    expect tab.attribute(fan, "points") == exact.attribute(fan, "points")
    expect tab.attribute(fan, "points") != in_forecast_wind
  }

  expect tab.attribute(css(".lying"), "transform") == "rotate(157.5)"
}

test "a real pointer picks a cove on the chart, which can be zoomed under it" {
  set_time_limit(120s)
  tab = open_tab("/")

  // Asking about layout moves this test to Chromium.
  expect not tab.overflows_horizontally(css("html"))
  tab.click(css("[data-marker=north_wick] .dot"))
  expect tab.value("Cove") == "north_wick"
  tab.click("Zoom in")
  test_tabs.wait(1s)
  tab.click(css("[data-marker=kettle_pool] .dot"))
  expect tab.value("Cove") == "kettle_pool"
}

test "a flat calm has no wind streaks, and the compass still gives its point" {
  tab = open_tab("/")
  enter(tab, "Length", "5")
  expect tab.count(css(".breeze")) == 1
  type_forecast(tab, "18 W 0")
  expect tab.count(css(".breeze")) == 0 and tab.texts(css(".rose .reading")) == ["W 0 kn"]
}

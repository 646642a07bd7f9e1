import test_tabs { css, open_tab }
import ./page_helpers { enter, kept }

with test_tabs

test "a shallower draft lets the boat into the lagoon, to the centimetre" {
  // The lagoon has 2.20 m and 8 cm waves at low water, and (1.49 + 0.30 + 0.04) × 1.2 is 2.196.
  tab = open_tab("/")
  enter(tab, "Draft", "1.49")
  expect kept(tab).has("Oyster Lagoon")
  enter(tab, "Draft", "1.50")
  expect not kept(tab).has("Oyster Lagoon")
}

test "more chain lets the boat into the deep cove" {
  tab = open_tab("/")
  enter(tab, "Chain", "56")
  expect not kept(tab).has("Priest's Deep")
  enter(tab, "Chain", "57")
  expect kept(tab).has("Priest's Deep")
}

test "a longer boat swings wider" {
  tab = open_tab("/")
  enter(tab, "Length", "12")
  expect tab.has_text(css("[data-cove=smugglers_hole] p"), "swings 56.8 m")
}

test "sliding the margin up only takes coves away, until none is left" {
  tab = open_tab("/")
  tab.type("Safety margin", "0")
  var before = kept(tab)
  expect before.size == 7
  for margin in 5..=100 by 5 {
    tab.type("Safety margin", "{margin}")
    expect kept(tab).all(cove => before.has(cove))
    before = kept(tab)
  }

  expect tab.texts(css(".verdict strong")) == ["None of 12 coves"]
  expect tab.count(css(".nowhere")) == 1 and tab.count(css(".rejected time")) == 12
}

test "a lower wave limit rules out the liveliest cove" {
  tab = open_tab("/")
  tab.type("Wave limit", "20")
  expect kept(tab) == ["Kettle Pool", "Port Ellery", "Lantern Bay"]
}

test "leaving before the wind veers, or arriving after low water, saves a cove" {
  tab = open_tab("/")
  tab.type("Leave", "04:00")
  expect kept(tab).has("North Wick") and not kept(tab).has("Oyster Lagoon")
  tab.type("Arrive", "00:00")
  expect kept(tab).has("Oyster Lagoon")
  expect tab.has_text(css(".verdict"), "from 00:00 to 04:00")
}

test "a later tide moves a rejection, and a smaller one removes it" {
  tab = open_tab("/")
  tab.type("High water at", "150")
  expect tab.texts(css("[data-cove=oyster_lagoon] time")) == ["23:00"]
  tab.type("Low water", "8")
  tab.type("High water", "35")
  expect kept(tab).has("Oyster Lagoon") and kept(tab).has("Priest's Deep")
  expect tab.texts(css(".caption output")) == [
    "20%",
    "35 cm",
    "0 points either way",
    "0 kn more",
    "0 hours early or late",
    "18:30",
    "0.80 m to 3.50 m",
  ]
}

test "the keyboard can find out what the draft is" {
  tab = open_tab("/")
  tab.press_in("Chain", "shift+tab")
  test_tabs.wait(1s)
  expect tab.is_focused("Draft")
  expect tab.texts(test_tabs.role(:tooltip)) == ["How deep the keel reaches below the water"]
}

test "sliding an allowance up to its end only takes coves away" {
  (slider, most, shown) = each(
    ("Direction", 4, "4 points either way"),
    ("Strength", 15, "15 kn more"),
    ("Timing", 3, "3 hours early or late"),
  )
  tab = open_tab("/")
  expect tab.attribute(slider, "min") == "0" and tab.attribute(slider, "max") == "{most}"
  var before = kept(tab)
  for allowed in 1..=most {
    tab.type(slider, "{allowed}")
    expect kept(tab).all(cove => before.has(cove))
    before = kept(tab)
  }

  expect tab.attribute(slider, "aria-valuetext") == shown
}

test "two tabs keep each other's allowances" {
  (first, second) = (open_tab("/"), open_tab("/"))
  first.type("Direction", "2")
  second.type("Strength", "5")
  first.type("Timing", "1")
  second.type("Safety margin", "10")
  for tab in [first, second] {
    expect ["Direction", "Strength", "Timing", "Safety margin"].map(it => tab.value(it))
      == ["2", "5", "1", "10"]
  }
}

test "the fields, the margin and the wave limit end where README.md says" {
  tab = open_tab("/")
  for (control, least, most) in [
    ("Draft", "0.3", "4"),
    ("Chain", "5", "150"),
    ("Length", "5", "20"),
    ("Knots at 18:00", "0", "50"),
    ("Safety margin", "0", "100"),
    ("Wave limit", "10", "100"),
  ] {
    expect tab.attribute(control, "min") == least and tab.attribute(control, "max") == most
  }
}

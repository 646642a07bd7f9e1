// The page as a whole. What one view shows is tested beside that view.
import test_tabs { BrowserTab, css, open_tab, wait }
import ./coves
import ./page_helpers {
  all_vote, caption, card, chain_at_anchor, kept, marked, rejection_shown, scroll_to_middle,
  type_forecast,
}
import ./plan

with test_tabs

test "the night in README.md goes as it says, from the opening plan to an agreed cove" {
  tab = open_tab("/")
  expect tab.texts(css(".verdict")) == ["4 of 12 coves will do from 18:00 to 08:00"]
  tab.type("Draft", "1.9")
  type_forecast(tab, "18 SW 12\n01 W 20\n07 NW 14")
  expect tab.texts(css(".verdict strong")) == ["7 of 12 coves"]
  tab.click("Play the night")
  wait(20s)
  expect rejection_shown(tab, :heron_creek) == [
    "19:00",
    "Too shallow",
    "The water is down to 2.42 m in this hour, and 1.10 m at the night's lowest. You need 2.68 m, of which 3 cm is for waves.",
  ]

  tab.type("Direction", "2")
  expect tab.is_visible("2 points either way") and marked(tab) == ["Monk's Bay", "North Wick"]
  expect tab.texts(css("li:has(.if-right) .reason")) == ["Too exposed", "Too exposed"]
  expect kept(tab)[0] == "Kettle Pool"
  tab.click("Theo wants a pub")
  expect rejection_shown(tab, :kettle_pool)[2] == "Theo wants a pub on arrival."
  expect kept(tab) == ["Lantern Bay", "Port Ellery"]

  expect caption(tab, :lantern_bay)
    == "Worst at 01:00: 9 cm waves in NW 20 kn, from the forecast's W 20 kn at 01:00"
  expect card(tab, :lantern_bay)
    == ["Let out 40 m of chain", "Holds up to 10 kn over the forecast, on 50 m of chain"]
  expect tab.is_visible("Not agreed yet")
  all_vote(tab, "Lantern Bay")
  expect tab.texts(css(".agreement p > *"))
    == ["Agreed: Lantern Bay", "Anchor at 18:00 on 40 m of chain."]
}

test "no scene is wider than the screen, from a phone to a desktop" {
  set_time_limit(120s)
  tab = open_tab("/")
  for width in [360, 800, 1280] {
    tab.resize(width, 800)
    for scene in ["At anchor", "Hour by hour", "Chart"] {
      tab.click(scene)
      expect not tab.overflows_horizontally(css("html"))
    }
  }
}

test "whatever is pressed or typed, the page goes on, and every cove is in one list" {
  set_time_limit(120s)
  tab = open_tab("/")
  for _ in 0..5 {
    tab.run_random_steps(25)
    tab.visit("/")
    expect tab.count(css(".kept figcaption")) + tab.count(css(".rejected time")) == 12
  }
}

// The field takes 16 letters, and a link can bring more.
test "no name makes any column wider than its place, from a phone to a desktop" {
  set_time_limit(120s)
  letters = each(16, 100)
  var given = plan.example
  for edit friend in given.crew { friend.name = "W".repeat(letters) }
  tab = open_tab("/#plan={given.to_code()}")
  for width in [360, 800, 1280] {
    tab.resize(width, 800)
    for part in ["html", ".settings", ".results"] {
      expect not tab.overflows_horizontally(css(part))
    }
  }
}

test "every tip is on something that takes the focus, or is in the close-up's words" {
  set_time_limit(120s)
  tab = open_tab("/")
  for scene in ["Chart", "Hour by hour", "At anchor"] {
    tab.click(scene)
    expect tab.count(css("[data-tip]")) > 0
    expect tab.count(
      css("[data-tip]:not(button, input, [tabindex='0'], .ashore > *, .strip .hour)")
    ) == 0
  }

  // Those last two kinds give a cove's comforts, and its waves in an hour.
  tab.type("Cove", "Port Ellery")
  tab.click("Show 01:00")
  expect tab.attribute(css("[data-cove=port_ellery] .worst"), "data-tip") == "01:00: 10 cm"
  expect tab.has_text(css(".checks"), "waves of 10 cm")
  for cove in coves.Cove.all {
    tab.type("Cove", cove.title)
    expect tab.texts(css(".close-up .ashore > *")) == cove.comforts().map(it => "{it.label}")
  }
}

test "the agreement, At anchor and Hour by hour all have the boat on the next mark" {
  tab = open_tab("/")
  all_vote(tab, "Lantern Bay")
  expect tab.has_text(css(".agreement"), "Anchor at 18:00 on 50 m of chain.")
  expect chain_at_anchor(tab, "Lantern Bay") == "50 m of chain out"
  tab.click("Show 18:00")
  expect tab.texts(css("dd"))[1].contains("this hour takes 42.9 m of chain")
  expect tab.texts(css("dd"))[2].starts_with("The boat swings 59.6 m ")

  // A unit of the drawing is ten metres.
  radius = (tab.attribute(css("circle.swing"), "r") else "").to_float()
  expect radius is some(units) and units.is_near(5.96, 0.01)
  tab.click("Hour by hour")
  expect tab.texts(css("tr:has(.now) [data-check=chain]")) == ["42.9 m"]
  expect tab.texts(css("tr:has(.now) [data-check=swing]"))[0].starts_with("59.6 m /")
}

fn is_in_sight(tab: BrowserTab, target: Str) -> Bool {
  (masthead, part) = (tab.bounding_box(css(".masthead")), tab.bounding_box(target))
  masthead.y + masthead.height <= part.y and part.y + part.height <= 800.0
}

test "on a phone, a cove's name brings the chart into sight, and Boat and crew the draft" {
  set_time_limit(120s)
  tab = open_tab("/")
  tab.resize(390, 800)
  scroll_to_middle(tab, "North Wick")
  expect is_in_sight(tab, "North Wick") and not is_in_sight(tab, css(".chart"))
  tab.click("North Wick")
  wait(1s)
  expect is_in_sight(tab, css(".chart")) and tab.texts(css(".chart .time")) == ["04:00"]
  expect not is_in_sight(tab, "Draft")
  tab.click("Boat and crew")
  wait(1s)
  expect is_in_sight(tab, "Draft")
}

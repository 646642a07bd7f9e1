import test_tabs { BrowserTab, css, open_tab }
import ./page_helpers { all_vote, caption, kept, marked }

with test_tabs

fn standing(tab: BrowserTab) -> Text { tab.texts(css(".agreement strong")).join("") }

test "each friend's wishes narrow the list, and the rejection says whose they were" {
  tab = open_tab("/")
  tab.click("Theo wants a pub")
  expect kept(tab) == ["Port Ellery", "Lantern Bay"]
  expect tab.texts(css("[data-cove=kettle_pool] p")) == ["Theo wants a pub on arrival."]
  tab.type("How far Joss will sail", "Within 2.0 nm")
  expect kept(tab) == ["Port Ellery"]
  expect tab.texts(css("[data-cove=lantern_bay] :is(time, .reason, p)"))
    == ["18:00", "Too far", "It's 2.6 nm away, and Joss will sail 2.0 nm."]
  tab.click("Theo wants a pub")
  expect kept(tab) == ["Kettle Pool", "Port Ellery", "Curlew Bight"]
}

test "a friend who's renamed keeps their wishes, and one with no name gets a number" {
  tab = open_tab("/")
  tab.type("Friend 3's name", "Zoë ")
  expect tab.texts(css("[data-cove=far_sands] p")) == ["Zoë wants a walk on arrival."]
  tab.type("Friend 3's name", "")
  expect tab.texts(css("[data-cove=far_sands] p")) == ["Friend 3 wants a walk on arrival."]
}

test "it takes all four votes to agree, and one can be taken back" {
  tab = open_tab("/")
  all_vote(tab, "Lantern Bay")

  // The chain is 5 × (2.8 + 3.8 + 1.0) × 1.2, or 45.6 m, and the next mark is at 50 m.
  expect standing(tab) == "Agreed: Lantern Bay"
  expect tab.has_text(css(".agreement"), "Anchor at 18:00 on 50 m of chain.")
  tab.click("Maya votes for Lantern Bay")
  expect standing(tab) == "Not agreed yet"
}

test "a change in the forecast undoes an agreement, for as long as the cove fails" {
  tab = open_tab("/")
  all_vote(tab, "Lantern Bay")
  tab.type("Wind direction at 01:00", "E")
  expect standing(tab) == "Not agreed yet"
  tab.type("Wind direction at 01:00", "W")
  expect standing(tab) == "Agreed: Lantern Bay"
  tab.type("Safety margin", "100")
  expect standing(tab) == "Nothing to vote on"
}

test "of two coves that everyone would take, the calmer is agreed" {
  tab = open_tab("/")
  all_vote(tab, "Curlew Bight")
  all_vote(tab, "Port Ellery")
  expect standing(tab) == "Agreed: Port Ellery"
}

test "votes from two tabs add up" {
  (first, second) = (open_tab("/"), open_tab("/"))
  first.click("Ines votes for Kettle Pool")
  second.click("Theo votes for Kettle Pool")
  first.click("Maya votes for Kettle Pool")
  second.click("Joss votes for Kettle Pool")
  expect standing(first) == "Agreed: Kettle Pool"
}

test "just the wishes that have been made are lit" {
  tab = open_tab("/")
  tab.click("Ines wants showers")
  expect tab.texts(css(".friend [aria-pressed=true]")) == ["showers", "walk"]
}

test "the agreed cove follows the allowances, and the votes are kept" {
  tab = open_tab("/")
  for cove in ["Port Ellery", "Lantern Bay"] { all_vote(tab, cove) }
  expect standing(tab) == "Agreed: Port Ellery"
  tab.type("Direction", "1")
  expect standing(tab) == "Agreed: Lantern Bay"
  expect caption(tab, :lantern_bay).contains(": 10 cm waves")
  expect caption(tab, :port_ellery).contains(": 23 cm waves")
  tab.type("Direction", "4")
  expect marked(tab).has("Port Ellery") and marked(tab).has("Lantern Bay")
  expect tab.count(css(".agreed")) == 0
  tab.type("Direction", "0")
  expect standing(tab) == "Agreed: Port Ellery" and tab.count(css(".agreed")) == 1
}

test "four long first names can all vote on a phone, without scrolling sideways" {
  set_time_limit(120s)
  tab = open_tab("/")
  tab.resize(360, 800)
  for seat, name in ["Christopher", "Alexandra", "Maximilian", "Gwendolyn"] {
    tab.type("Friend {seat + 1}'s name", name)
  }

  expect not tab.overflows_horizontally(css("html"))
}

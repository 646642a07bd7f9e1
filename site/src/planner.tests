// Whatever replaces a plan, and whatever happens next, nothing that the crew entered is lost.
import json
import random
import test_tabs { BrowserTab, css, open_tab, role, wait }
import ./drawn { plan_with_a_choice }
import ./page_helpers { enter, pick_sample, type_forecast }
import ./weather

with test_tabs

type Step =
  | change_margin
  | open_link
  | pick_sample
  | type_forecast
  | start_over
  | undo
  | look_away
  | reload

fn plan_in(tab: BrowserTab) -> Plan {
  text = tab.stored(:local, "anchorage-plan") else return plan.example
  json.try_decode<Plan>(text) else panic("the saved plan can't be read")
}

// There are few choices for each step, so that the same link or sample often comes twice.
fn take_step(tab: BrowserTab, step: Step, choice: Int) {
  match step {
    :change_margin => tab.type("Safety margin", "{choice * 5}")
    :open_link => tab.visit("/#plan={plan_with_a_choice(choice).to_code()}")
    :pick_sample => pick_sample(tab, weather.Sample.all[choice].title)
    :type_forecast => type_forecast(tab, "18 E {choice}")
    :start_over => if tab.is_enabled("Start over") { tab.click("Start over") }
    :undo => if tab.is_visible(role(:button, "Undo")) { tab.click(role(:button, "Undo")) }
    :look_away => wait(11s)
    :reload => tab.reload()
  }
}

test "every plan that was replaced, from either of two tabs, can be brought back" {
  set_time_limit(4m)
  var rng = random.new(each(0..6))
  tabs = [open_tab("/"), open_tab("/")]
  var replaced = List<Plan>()
  for _ in 0..16 {
    tab = tabs[if rng.chance(0.8) { 0 } else { 1 }]
    step = Step.all[rng.below(Step.all.size)]
    before = plan_in(tab)
    take_step(tab, step, rng.below(3))
    if step != :change_margin and plan_in(tab) != before and before != plan.example {
      replaced.push(before)
    }
  }

  expect replaced.size >= 2
  tab = tabs[0]
  var found: List<Plan> = [plan_in(tab)]

  // A plan that's brought back leaves the end of the menu, so the next oldest is then the last.
  for _ in replaced {
    tab.click("Earlier plans")
    tab.click(css("[role=menuitem]:last-of-type"))
    found.push(plan_in(tab))
  }

  for lost in replaced { expect found.has(lost) }
}

test "whatever the page has saved, there's a warning just if it can't be read back" {
  set_time_limit(120s)
  tab = open_tab("/")
  tab.type("Safety margin", "45")
  tab.click("Start over")
  keys = tab.stored_keys(:local)
  expect keys.size >= 2
  for name in keys {
    text = tab.stored(:local, name) else panic("a key has no text")
    for (written, warnings) in [
      (text.first_bytes(text.size / 2), 1),
      (text.replace(`"draft":170`, `"draft":0`), 1),
      (text, 0),
    ] {
      tab.store(:local, name, written)
      tab.reload()
      expect tab.count(css(".toast[data-kind=error]")) == warnings
    }
  }
}

test "the plan outlasts a reload, and two tabs keep each other's changes" {
  (first, second) = (open_tab("/"), open_tab("/"))
  enter(first, "Chain", "70")
  first.type("Low water", "9")
  enter(second, "Length", "8")
  expect second.value("Low water") == "9"
  first.reload()
  expect (first.value("Chain"), first.value("Length")) == ("70", "8")
}

test "a damaged save gives the example, and says so" {
  tab = open_tab("/")
  enter(tab, "Chain", "70")
  text = tab.stored(:local, "anchorage-plan") else panic("nothing was saved")
  tab.store(:local, "anchorage-plan", text.replace(`"draft":170`, `"draft":-1`))
  tab.reload()
  expect tab.value("Chain") == "55"
  expect tab.is_visible("Your saved plan couldn't be read, so this is the example boat and night.")
}

test "earlier plans that were cut short say so, and leave the plan alone" {
  tab = open_tab("/")
  enter(tab, "Chain", "70")
  tab.store(:local, "anchorage-shelf", `{"items":[`)
  tab.reload()
  expect tab.is_visible("Your earlier plans couldn't be read.")
  expect tab.value("Chain") == "70" and tab.is_disabled("Earlier plans")
}

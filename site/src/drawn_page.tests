// The page is opened on drawn plans, and what it shows is compared with the plain reckoning.
import json
import test_tabs { BrowserTab, css, open_tab }
import ./allowances { Allowances }
import ./anchoring { Check }
import ./coves { Cove }
import ./drawn { plan_with_a_choice, plan_with_a_tight_cove, plan_with_allowances }
import ./page_helpers { enter, kept }
import ./plan { Plan }
import ./reckoning { Kept, Refused, reckon }
import ./tide

with test_tabs

fn open_with(given: Plan) -> BrowserTab {
  tab = open_tab("/")
  tab.store(:local, "anchorage-plan", json.encode(given))
  tab.reload()
  tab
}

fn time(hour: Int) -> Text { "{((16 + hour) % 24).zero_pad(2)}:00" }

fn expect_lists(tab: BrowserTab, given: Plan) {
  plain = reckon(given)
  expect tab.texts(css(".verdict")) == [
    "{plain.kept.size} of 12 coves will do from {time(given.stay.arrive)} to {time(given.stay.leave)}",
  ]
  expect kept(tab) == plain.kept.map(it => "{it.cove.title}")
  expect tab.texts(css(".rejected :is(time, h3, .reason)"))
    == plain.refused.flat_map(it => [time(it.hour), "{it.cove.title}", it.why])
}

fn chain_of(kept: Kept) -> Text {
  no_more = if kept.too_long_metres is none { "" } else { ", and no more" }
  "{kept.chain_metres} m of chain{no_more}"
}

fn let_out(kept: Kept) -> Text {
  why = kept.too_long_metres.map(it => ": there's no room to swing on {it} m") else ""
  "Let out {chain_of(kept)}{why}"
}

fn expect_agreement(tab: BrowserTab, given: Plan) {
  shown = tab.texts(css(".agreement strong"))
  if reckon(given).agreed(given) is some(best) {
    expect shown == ["Agreed: {best.cove.title}"]
    expect tab.has_text(
      css(".agreement"),
      "Anchor at {time(given.stay.arrive)} on {chain_of(best)}.",
    )
  } else {
    expect shown == ["Not agreed yet"]
  }
}

test "the lists, the chart and the timeline's count are those of the reckoning" {
  set_time_limit(120s)
  given = plan_with_a_choice(each(0..12))
  plain = reckon(given)
  tab = open_with(given)
  expect_lists(tab, given)
  expect tab.texts(css(".marker.good .name"))
    == Cove.all.filter(cove => plain.keeps(cove)).map(cove => "{cove.title}")
  expect tab.texts(css(".left")) == List.filled_by(given.stay.leave - given.stay.arrive, i => {
    "{12 - plain.refused.count(it => it.hour <= given.stay.arrive + i)}"
  })
}

test "each strip has its own cove's waves, with the worst hour picked out" {
  set_time_limit(120s)
  given = plan_with_a_choice(each(12..20))
  tab = open_with(given)
  for kept in reckon(given).kept {
    strip = "[data-cove={kept.cove.name}] .strip"
    blowing = given.forecast[kept.worst_hour]
    expect tab.texts(css("{strip} figcaption")) == [
      "Worst at {time(kept.worst_hour)}: {kept.worst_waves} cm waves in {blowing.from.label} {blowing.knots} kn",
    ]
    expect tab.texts(css("{strip} .worst")) == [time(kept.worst_hour).first_bytes(2)]
    expect tab.count(css("{strip} .hour")) == kept.waves.size
    for i, waves in kept.waves {
      hour = "{strip} .hour:nth-of-type({i + 1})"
      expect tab.attribute(css(hour), "data-tip") == "{time(given.stay.arrive + i)}: {waves} cm"
      expect tab.attribute(css("{hour} .bar"), "style")
        == "height: {waves * 100 / given.caution.wave_limit}%;"
    }
  }
}

test "with allowances, the marks, the cards and the table's winds are those of the reckoning" {
  set_time_limit(120s)
  given = plan_with_allowances(each(0..8))
  tab = open_with(given)
  expect_lists(tab, given)
  exact = reckon(given.with_allowances(Allowances {}))
  expect tab.texts(css("li:has(.if-right) h3"))
    == reckon(given).refused.filter(it => exact.keeps(it.cove)).map(it => "{it.cove.title}")
  tab.click("Hour by hour")
  for kept in reckon(given).kept {
    winds = List.filled_by(18, hour => reckoning.judged(given, kept.cove, hour))
    texts = winds.map(it => "{it.from.label} {it.knots} kn")
    (worst, source) = (kept.worst_hour, winds[kept.worst_hour].source)
    origin = if texts[worst] == given.forecast[worst].text() {
      ""
    } else {
      ", from the forecast's {given.forecast[source].text()} at {time(source)}"
    }

    expect tab.texts(css("[data-cove={kept.cove.name}] figcaption"))
      == ["Worst at {time(worst)}: {kept.worst_waves} cm waves in {texts[worst]}{origin}"]
    expect tab.texts(css("[data-cove={kept.cove.name}] .chain-out")) == [let_out(kept)]
    tab.type("Cove", kept.cove.title)
    expect tab.texts(css("tbody td:nth-child(2)")) == texts[given.stay.arrive..given.stay.leave]
  }
}

test "as votes are given and taken back, the best cove that has all four is agreed" {
  set_time_limit(120s)
  seed = each(20..28)
  var given = plan_with_a_choice(seed)
  tab = open_with(given)
  expect_agreement(tab, given)
  for turn, kept in reckon(given).kept {
    edit friend = given.crew[(seed + turn) % 4]
    button = "{friend.name} votes for {kept.cove.title}"
    had_voted = friend.votes.has(kept.cove)
    expect tab.attribute(button, "aria-pressed") == "{had_voted}"
    tab.click(button)
    if had_voted {
      friend.votes.retain(it => it != kept.cove)
    } else {
      friend.votes.push(kept.cove)
    }

    expect_agreement(tab, given)
  }

  // Voting never changes which coves pass.
  expect_lists(tab, given)
}

test "each length that's given says no more just if the reckoning can't swing on the longer one" {
  set_time_limit(120s)
  var given = plan_with_a_tight_cove(each(0..8))
  tight = reckon(given).kept.filter(it => it.too_long_metres is not none).map(it => it.cove)
  for edit friend in given.crew { friend.votes = copy tight }
  answers = List.filled_by(16, strength => {
    reckon(given.with_allowances(Allowances { ..given.caution.allowances, strength }))
  })

  tab = open_with(given)
  for strength in [given.caution.allowances.strength, 0] {
    given.caution.allowances.strength = strength
    tab.type("Strength", "{strength}")
    expect_agreement(tab, given)
    for kept in reckon(given).kept {
      windiest = answers.flat_map(it => it.kept).last_where(it => it.cove == kept.cove)
        else panic("it's kept")
      named = if chain_of(windiest) == chain_of(kept) { "" } else { ", on {chain_of(windiest)}" }
      lines = tab.texts(css("[data-cove={kept.cove.name}] .holding > *"))
      expect lines[0] == let_out(kept) and lines[1].ends_with("over the forecast{named}")
    }
  }
}

// A cove that's all right on arrival, and is refused later for this reason.
fn late_refusal(why: Str) -> (Plan, Refused) {
  for seed in 0..200 {
    given = plan_with_a_choice(seed)
    late = reckon(given).refused.first_where(it => it.why == why and it.hour > given.stay.arrive)
    if late is some(refused) { return (given, refused) }
  }

  panic("no drawn plan has such a cove")
}

// Here `passes` can stand for the rules, since alarms.stet proves that it's exact.
test "the chart, the close-up and the table mark just the checks that fail" {
  set_time_limit(120s)
  headlines: List<Text> = ["Too shallow", "Not enough chain", "No room to swing", "Too exposed"]
  why = each(headlines)
  (given, refused) = late_refusal(why)
  berth = given.berth(refused.cove)
  tab = open_with(given)
  tab.type("Cove", refused.cove.title)
  for hour in [refused.hour - 1, refused.hour] {
    tab.click("Show {time(hour)}")
    tab.click("Chart")
    for cove in Cove.all {
      expect (tab.count(css(".rough[data-fan={cove.name}]")) == 0)
        == given.berth(cove).passes(:shelter, hour)
    }

    tab.click("At anchor")
    failing = Check.all.filter(check => not berth.passes(check, hour))
    expect tab.texts(css(".out dt")) == failing.map(check => headlines[Int(check)])
    expect tab.texts(css(".out dt")).has(why) == (hour == refused.hour)
    for (check, mark) in [
      (Check.depth, ".note.end.out"),
      (Check.chain, ".note.out:not(.end)"),
      (Check.chain, ".chain.out"),
      (Check.swing, "circle.swing.out"),
      (Check.shelter, ".fan.rough"),
    ] {
      expect (tab.count(css(mark)) == 1) == failing.has(check)
    }
  }

  tab.click("Hour by hour")
  hours = List.filled_by(given.stay.leave - given.stay.arrive, i => given.stay.arrive + i)
  for check in Check.all {
    expect tab.texts(css("tr:has(.out[data-check={check.name}]) time"))
      == hours.filter(hour => not berth.passes(check, hour)).map(hour => time(hour))
  }
}

test "a plan that's entered field by field is the plan that's judged" {
  set_time_limit(120s)
  var given = plan_with_a_choice(each(28..32))

  // These sliders move in steps.
  given.caution.margin -= given.caution.margin % 5
  given.caution.wave_limit = given.caution.wave_limit.ceil_div(5) * 5
  given.tide.high_at -= given.tide.high_at % 5
  given.tide = tide.Tide {
    ..given.tide,
    low: given.tide.low / 10 * 10,
    high: given.tide.high / 10 * 10,
  }

  for edit friend in given.crew { friend.votes = [] }

  tab = open_tab("/")
  enter(tab, "Draft", "{given.boat.draft / 100}.{(given.boat.draft % 100).zero_pad(2)}")
  enter(tab, "Chain", "{given.boat.chain}")
  enter(tab, "Length", "{given.boat.length}")
  tab.type("Safety margin", "{given.caution.margin}")
  tab.type("Wave limit", "{given.caution.wave_limit}")
  tab.type("Arrive", time(given.stay.arrive))
  tab.type("Leave", time(given.stay.leave))
  tab.type("High water at", "{given.tide.high_at}")

  // One thumb can't pass the other, so this makes room first.
  tab.type("Low water", "0")
  tab.type("High water", "{given.tide.high / 10}")
  tab.type("Low water", "{given.tide.low / 10}")
  for hour, blowing in given.forecast {
    tab.type("Wind direction at {time(hour)}", blowing.from.label)
    enter(tab, "Knots at {time(hour)}", "{blowing.knots}")
  }

  tab.click("Maya wants a walk")
  for seat, friend in given.crew {
    tab.type("Friend {seat + 1}'s name", friend.name)
    tab.type(
      "How far {friend.name} will sail",
      "Within {friend.furthest / 10}.{friend.furthest % 10} nm",
    )
    for comfort in friend.wants { tab.click("{friend.name} wants {comfort.phrase}") }
  }

  expect tab.stored(:local, "anchorage-plan") == json.encode(given)
  expect_lists(tab, given)
}

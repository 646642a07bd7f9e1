// Puts figures and rejections into words.
import ./advice { Advice, Anchored, on_least_chain }
import ./anchoring { Berth, ChainOut, Check, Measure }
import ./clock { Hour }
import ./coves { Tenths }
import ./crew
import ./leeway { Miss, Spare }
import ./plan { Plan }
import ./shortlist { Reason, Rejection }
import ./wind { Fetch }

fn tenths(count: Int) -> Text { "{count / 10}.{count % 10}" }

pub fn metres(centimetres: Int) -> Text {
  "{centimetres / 100}.{(centimetres % 100).zero_pad(2)} m"
}

// The abbreviation is for nautical miles.
pub fn miles(distance: Tenths) -> Text { "{tenths(distance)} nm" }

fn whole_metres(chain: ChainOut) -> Text { "{chain / 100} m" }

// The side view's note gives the very length that the swing beside it is worked out on.
pub fn chain_out(anchored: Anchored) -> Text {
  claim any shown in 1..=150 {
    result == "{shown} m" and shown * 100 == anchored.advice.let_out
  }

  whole_metres(anchored.advice.let_out)
}

pub fn chain_advised(advice: Advice) -> Text {
  claim result
    == if advice.too_long is none {
      "{advice.let_out / 100} m of chain"
    } else {
      "{advice.let_out / 100} m of chain, and no more"
    }

  no_more = if advice.too_long is none { "" } else { ", and no more" }
  "{whole_metres(advice.let_out)} of chain{no_more}"
}

pub fn let_out(advice: Advice) -> Text {
  why = advice.too_long.map(it => ": there's no room to swing on {whole_metres(it)}") else ""
  "Let out {chain_advised(advice)}{why}"
}

pub fn wind_to_spare(spare: Spare) -> Text {
  or_more = if spare.knots == wind.max_strength { " or more" } else { "" }
  on_chain = spare.other_chain.map(chain => ", on {chain_advised(chain)}") else ""
  "Holds up to {spare.knots} kn{or_more} over the forecast{on_chain}"
}

pub fn open_water(fetch: Fetch) -> Text {
  if fetch < 1000 { "{fetch} m" } else { "{tenths((fetch + 50) / 100)} km" }
}

// A measure in tenths of its metres. Rounding never makes a miss look like a pass, or the reverse.
fn in_tenths(measure: Measure) -> Measure {
  claim result.is_met() == measure.is_met()
  claim measure.need <= result.need * 10 < measure.need + 10
  claim measure.have - 10 < result.have * 10 < measure.have + 10

  need = measure.need.ceil_div(10)
  have = measure.have.floor_div(10)
  Measure { need, have: if measure.is_met() { max(have, need) } else { have } }
}

pub data Figures { need: Text, have: Text }

pub fn figures(anchored: Anchored, check: Check, hour: Hour) -> Figures {
  exact = anchored.measure(check, hour)
  rough = in_tenths(exact)
  match check {
    :depth => Figures { need: metres(exact.need), have: metres(exact.have) }
    :chain => Figures { need: "{tenths(rough.need)} m", have: "{anchored.berth.boat.chain} m" }
    :swing => Figures { need: "{tenths(rough.need)} m", have: "{tenths(rough.have)} m" }
    :shelter => Figures { need: "{exact.need} cm", have: "{exact.have} cm" }
  }
}

// Where an hour's judged wind came from, to put after it. That's nothing if it's just as forecast.
pub fn origin(berth: Berth, hour: Hour) -> Text {
  (judged, forecast) = (berth.judged_winds[hour], berth.night.forecast[hour])
  if judged.from == forecast.from and judged.knots == forecast.knots { return "" }
  ", from the forecast's {berth.night.forecast[judged.source].text()} at {clock.hour_text(judged.source)}"
}

// An earlier plan's line in the menu. Two plans that differ only in other ways read alike.
pub fn summary(given: Plan) -> Text {
  votes = given.crew.sum(friend => friend.votes.size).with_noun("vote", "votes")
  strongest = given.forecast[given.night().windy_hour]
  "{metres(given.boat.draft)} draft, {given.caution.margin}% margin, {strongest.text()}, {votes}"
}

pub fn headline(reason: Reason) -> Text {
  match reason {
    :unwanted(:too_far(_)) => "Too far"
    :unwanted(:lacks(_, comfort)) => "No {comfort.label}"
    :unsafe(:depth) => "Too shallow"
    :unsafe(:chain) => "Not enough chain"
    :unsafe(:swing) => "No room to swing"
    :unsafe(:shelter) => "Too exposed"
  }
}

pub table praise(check: Check) -> Str {
  :depth   => "Deep enough"
  :chain   => "Enough chain"
  :swing   => "Room to swing"
  :shelter => "Sheltered"
}

pub fn outcome(rejection: Rejection?) -> Text {
  found = rejection else return "Good all night"
  "{headline(found.reason)} at {clock.hour_text(found.hour)}"
}

pub fn nearest_miss(given: Plan, miss: Miss?) -> Text {
  Miss { cove, margin } = miss else return "No cove passes even with no margin."
  smaller = if margin < given.caution.margin { ", and with a margin of {margin}%" } else { "" }
  "The nearest miss is {cove.title}. It passes only if the forecast is right{smaller}."
}

pub fn explanation(given: Plan, rejection: Rejection) -> Text {
  match rejection.reason {
    :unwanted(:too_far(seat)) => {
      limit = miles(given.crew[seat].furthest)
      "It's {miles(rejection.cove.distance())} away, and {crew.name_of(given.crew, seat)} will sail {limit}."
    }
    :unwanted(:lacks(seat, comfort)) =>
      "{crew.name_of(given.crew, seat)} wants {comfort.phrase} on arrival."
    :unsafe(check) => finding(on_least_chain(given.berth(rejection.cove)), check, rejection.hour)
  }
}

// What a check finds in some hour, whether or not it passes.
pub fn finding(anchored: Anchored, check: Check, hour: Hour) -> Text {
  match check {
    :depth => depth_finding(anchored, hour)
    :chain => chain_finding(anchored, hour)
    :swing => swing_finding(anchored, hour)
    :shelter => shelter_finding(anchored, hour)
  }
}

fn depth_finding(anchored: Anchored, hour: Hour) -> Text {
  berth = anchored.berth
  Figures { need, have } = figures(anchored, :depth, hour)
  lowest = figures(anchored, :depth, berth.night.low_hour).have
  at_lowest = if lowest == have { "" } else { ", and {lowest} at the night's lowest" }
  trough = berth.trough(hour)
  for_waves = if trough == 0 { "" } else { ", of which {trough} cm is for waves" }
  "The water is down to {have} in this hour{at_lowest}. You need {need}{for_waves}."
}

fn chain_finding(anchored: Anchored, hour: Hour) -> Text {
  berth = anchored.berth
  Figures { need, have } = figures(anchored, :chain, hour)
  most = figures(anchored, :chain, berth.night.high_hour).need
  at_highest = if most == need { "" } else { ", and {most} at the night's highest water" }
  is_as_forecast = berth.strongest_possible == berth.night.strongest_forecast()
  allowed = if is_as_forecast { "" } else { ", which includes an allowance" }
  set_for = "Set for {berth.strongest_possible} kn{allowed}"
  "{set_for}, this hour takes {need} of chain{at_highest}. You carry {have}."
}

fn swing_finding(anchored: Anchored, hour: Hour) -> Text {
  if anchored.is_adrift(hour) {
    return "The chain can't reach the bottom at this hour's highest water, so the boat would drift."
  }

  Figures { need, have } = figures(anchored, :swing, hour)
  "The boat swings {need} from its anchor, and the shallows begin at {have}."
}

fn shelter_finding(anchored: Anchored, hour: Hour) -> Text {
  berth = anchored.berth
  Figures { need, have } = figures(anchored, :shelter, hour)
  judged = berth.judged_winds[hour]
  source = origin(berth, hour)
  subject = if source.is_empty() { judged.text() } else { "{judged.text()}{source}," }
  fetch = open_water(berth.site.fetch(judged.from))
  waves = "{berth.waves(hour)} cm"
  with_margin = if waves == need { "" } else { ", or {need} with the margin" }
  "{subject} over {fetch} of open water raises waves of {waves}{with_margin}. Your limit is {have}."
}

expect in_tenths(Measure { need: 5412, have: 5411 }) == Measure { need: 542, have: 541 }
expect in_tenths(Measure { need: 5412, have: 5413 }) == Measure { need: 542, have: 542 }
expect metres(205) == "2.05 m"
expect [999, 1000, 4650].map(fetch => open_water(fetch)) == ["999 m", "1.0 km", "4.7 km"]

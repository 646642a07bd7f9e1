// The wind and the water in each hour of a stay. These are the same in every cove.
import ./clock { Hour, Stay, hour_count }
import ./tide { Height, Span, Tide }
import ./wind { Forecast, Knots }

pub type Night {
  pub readonly stay: Stay,
  pub readonly tide: Tide,
  pub readonly forecast: Forecast,

  // The lowest and highest water of each hour.
  pub readonly waters: List<Span>,

  // The hours of the stay that have its lowest water, its highest water and its strongest wind.
  pub readonly low_hour: Hour,
  pub readonly high_hour: Hour,
  pub readonly windy_hour: Hour,
} where waters.size == hour_count
  claim every hour in 0..hour_count { @waters[hour] == @tide.during(hour) }
  claim @stay.has(@low_hour) and @stay.has(@high_hour) and @stay.has(@windy_hour)
  claim every hour in @stay.arrive..@stay.leave {
    @waters[@low_hour].low <= @waters[hour].low
      and @waters[hour].high <= @waters[@high_hour].high
      and @forecast[hour].knots <= @forecast[@windy_hour].knots
  }

pub fn Night.new(stay: Stay, tide: Tide, forecast: Forecast) -> Night {
  claim result.stay == stay and result.tide == tide and result.forecast == forecast

  waters = List.filled_by(hour_count, hour => tide.during(hour))
  Night {
    stay,
    tide,
    forecast,
    waters,
    low_hour: peak_hour(stay, waters.map(water => -water.low)),
    high_hour: peak_hour(stay, waters.map(water => Int(water.high))),
    windy_hour: peak_hour(stay, forecast.map(blowing => Int(blowing.knots))),
  }
}

pub fn Night.lowest(self) -> Height { @waters[@low_hour].low }
pub fn Night.highest(self) -> Height { @waters[@high_hour].high }
pub fn Night.strongest_forecast(self) -> Knots { @forecast[@windy_hour].knots }

// The first hour of the stay that has the largest of these values, of which there's one an hour.
pub fn peak_hour(stay: Stay, values: [Int]) -> Hour {
  require values.size == hour_count
  claim stay.has(result)
  claim every hour in stay.arrive..stay.leave { values[hour] <= values[result] }
  claim every hour in stay.arrive..result { values[hour] < values[result] }

  var peak: Hour = stay.arrive
  for hour in stay.arrive..stay.leave {
    if values[hour] > values[peak] { peak = hour }
  }

  peak
}

// The page's clock. It covers one night, from 16:00 today to 10:00 tomorrow.

pub const hour_count = 18
const opening_hour = 16

// One of the night's hours, where 0 runs from 16:00 to 17:00.
pub type Hour = Int where 0 <= it < hour_count

// Minutes since 16:00.
pub type Minute = Int where 0 <= it <= hour_count * 60

// The boat arrives by midnight and leaves after it, so no stay is empty.
pub const last_arrival = 8
pub type Arrival = Int where 0 <= it <= last_arrival
pub type Departure = Int where last_arrival < it <= hour_count

// The boat is at anchor from the start of hour `arrive` to the start of hour `leave`.
pub data Stay { arrive: Arrival, leave: Departure }

pub fn Stay.has(self, hour: Int) -> Bool { @arrive <= hour < @leave }

// The stay's nearest hour to this one.
pub fn Stay.nearest(self, hour: Int) -> Hour { hour.clamp(@arrive, @leave - 1) }

// What a clock's hour hand says when this hour starts, from 0 to 23.
pub fn on_the_clock(hour: Int) -> Int { (opening_hour + hour) % 24 }

// The reverse of `on_the_clock`, or none if that time isn't in the night.
pub fn hour_at(clock_hour: Int) -> Hour? {
  if 0 <= clock_hour < 24 { Hour.of((clock_hour - opening_hour).floor_mod(24)) } else { none }
}

pub fn hour_text(hour: Int) -> Text { minute_text(hour * 60) }

pub fn minute_text(minute: Int) -> Text {
  "{on_the_clock(minute / 60).zero_pad(2)}:{(minute % 60).zero_pad(2)}"
}

expect hour_text(0) == "16:00"
expect hour_text(8) == "00:00"
expect hour_text(hour_count) == "10:00"
expect minute_text(545) == "01:05"

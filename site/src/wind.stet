// The winds. Each is a round of gusts that repeats exactly, so a pose that's missed comes again.
import json { Json }

// Time goes in whole ticks, so that the same dips give the same gown on any screen.
pub const ticks_per_second = 60
pub const ticks_per_gust = 170

// A gust takes over from the last one in this many ticks, and then blows steadily.
pub const ticks_to_turn = 100

// The forecast shows a gust from when it has half taken over.
pub const forecast_lag = 50

// Sway blows to the right, and lift fills the skirt from below. Each is 1 at its strongest.
pub table Gust | label: Str | sway: F64 | lift: F64 {
  lull         | "Lull"     | 0.0       | 0.0
  breath       | "Breath"   | 0.1       | 0.4
  updraft      | "Updraft"  | 0.0       | 1.0
  westerly     | "Westerly" | 1.0       | 0.12
  easterly     | "Easterly" | -1.0      | 0.12
  squall       | "Squall"   | 0.9       | 0.85
}

pub table Wind | title: Str  | gusts: List<Gust> {
  thermal      | "Thermal"   | [:breath, :updraft, :lull]
  crosswind    | "Crosswind" | [:breath, :westerly, :easterly]
  bellows      | "Bellows"   | [:lull, :updraft]
  mistral      | "Mistral"   | [:breath, :squall, :westerly, :lull]
  tempest      | "Tempest"   | [:lull, :squall, :easterly, :updraft]
}

pub Wind is Json

// The air at one instant. `phase` goes from 0 to 1 in each round.
pub data Air { sway: F64, lift: F64, phase: F64 }

// How many ticks one round takes.
pub fn Wind.period(self) -> Int { @gusts.size * ticks_per_gust }

pub fn Wind.gust_at(self, tick: Int) -> Gust { @gusts[tick.floor_mod(@period()) / ticks_per_gust] }

// The gust that the forecast shows as blowing.
pub fn Wind.forecast_at(self, tick: Int) -> Gust { @gust_at(tick - forecast_lag) }

pub fn Wind.air_at(self, tick: Int) -> Air {
  last = @gust_at(tick - ticks_per_gust)
  gust = @gust_at(tick)
  turned = ease(F64(min(tick.floor_mod(ticks_per_gust), ticks_to_turn)) / F64(ticks_to_turn))
  Air {
    sway: last.sway + (gust.sway - last.sway) * turned,
    lift: last.lift + (gust.lift - last.lift) * turned,
    phase: F64(tick.floor_mod(@period())) / F64(@period()),
  }
}

fn ease(t: F64) -> F64 { t * t * (3.0 - 2.0 * t) }

expect Wind.bellows.air_at(170 + 50).lift == 0.5
expect Wind.crosswind.air_at(2 * 170 + 120).sway == -1.0

test "a wind repeats exactly, and never jumps" (wind: Wind, tick: u16) {
  air = wind.air_at(tick)
  next = wind.air_at(Int(tick) + 1)
  expect wind.air_at(Int(tick) + wind.period()) == air
  expect next.sway.is_near(air.sway, 0.031) and next.lift.is_near(air.lift, 0.016)
}

// The orchard's year. Spring is by far the longest season, since that's when the bees work.
import ./field { Tick, ticks_per_second }

pub table Season | title: Str | from_second: Int | to_second: Int {
  spring         | "Spring"   | 0                | 50
  summer         | "Summer"   | 50               | 59
  autumn         | "Autumn"   | 59               | 84
  winter         | "Winter"   | 84               | 94
}

// The bees wait for the buds to open.
pub const bees_wake: Tick = 90

pub fn Season.start(self) -> Tick { @from_second * ticks_per_second }

pub fn Season.end(self) -> Tick { @to_second * ticks_per_second }

// By now the season looks like itself, and no longer like the one before.
pub fn Season.in_full_swing(self) -> Tick { @start() + 3 * ticks_per_second }

pub fn Season.at(now: Int) -> Season {
  claim if 0 <= now < Season.winter.end() {
    every season: Season { (result == season) == (season.start() <= now < season.end()) }
  }

  Season.all.first_where(season => now < season.end()) else :winter
}

expect Season.at(2999) == :spring and Season.at(3000) == :summer

// How many seasons of the year have passed, so that 2.5 is the middle of autumn.
pub fn passed(now: F32) -> F32 {
  season = Season.at(now.to_int_clamped())
  F32(Int(season)) + (now - F32(season.start())) / F32(season.end() - season.start())
}

expect passed(1500) == 0.5 and passed(4290) == 2.5

// Helpers for tests that play whole tides.
import random
import ../bed
import ../level { Level }
import ../river { Lane, Spot }
import ../tide { Tide }

pub fn new_tide(seed: u64, level: Level = :neap, home: Lane = 3, health: Size = 1000) -> Tide {
  var rng = random.new(seed)
  clams = bed.settle(edit rng)
  Tide.new(edit rng, level, clams, home, health)
}

// Cheats, by looking at the water.
pub fn foresees_foul_water(tide: Tide) -> Bool {
  home = tide.now.home
  [1, 2, 3, 4, 5].any(
    ahead => tide.now.river.at(Spot { ..home, column: home.column - ahead }) is :foul
  )
}

// Plays to the end, and asks `wants_shut` before each tick.
pub fn played(take tide: Tide, wants_shut: fn(Tide) -> Bool) -> Tide {
  while tide.outcome() is none {
    tide.make(if wants_shut(tide) { :close } else { :open })
    tide.step()
  }

  tide
}

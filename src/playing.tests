// Helpers for tests that play whole tides.
import random
import ./bed
import ./level { Level }
import ./river { Lane }
import ./tide { Tide }

pub fn new_tide(seed: u64, level: Level = :neap, home: Lane = 3, health: Size = 1000) -> Tide {
  var rng = random.new(seed)
  clams = bed.settle(edit rng)
  Tide.new(edit rng, level, clams, home, health)
}

// Plays to the end, and asks `wants_shut` before each tick.
pub fn played(take tide: Tide, wants_shut: fn(Tide) -> Bool) -> Tide {
  while tide.outcome() is none {
    tide.make(if wants_shut(tide) { :close } else { :open })
    tide.step()
  }

  tide
}

// What the water that's planned for a tide promises the player.
import ./level { Level }
import ./river { Lane, Strip }

// Grit is never more than two lanes wide.
pub spec fn is_grit_narrow(strips: [Strip]) -> Bool {
  every strip in strips {
    every a: Lane {
      every b: Lane {
        if strip[a] is :gritty and strip[b] is :gritty { a - b <= 1 }
      }
    }
  }
}

// Three lanes side by side are foul, and `home` is one of them.
spec fn is_wide_at(strip: Strip, home: Lane) -> Bool {
  any first in max(home - 2, 0)..=min(home, river.lanes - 3) {
    strip[first] is :foul and strip[first + 1] is :foul and strip[first + 2] is :foul
  }
}

// A patch's ends are ragged, so its full width may be a tick away.
pub spec fn is_foul_water_wide(strips: [Strip], home: Lane) -> Bool {
  every at, strip in strips {
    if strip[home] is :foul {
      is_wide_at(strip, home)
        or (at > 0 and is_wide_at(strips[at - 1], home))
        or (at + 1 < strips.size and is_wide_at(strips[at + 1], home))
    }
  }
}

pub spec fn is_foul(strips: [Strip], lane: Lane, at: Int) -> Bool {
  0 <= at < strips.size and strips[at][lane] is :foul
}

// This strip is foul, or one of the four before it is. A player who needs four ticks to close may
// have to miss a tick's food for each such strip.
pub spec fn is_risky(strips: [Strip], lane: Lane, at: Int) -> Bool {
  any near in at - 4..=at { is_foul(strips, lane, near) }
}

pub spec fn foul_before(strips: [Strip], lane: Lane, end: Int) -> Int {
  if end <= 0 {
    0
  } else {
    foul_before(strips, lane, end - 1) + Int(is_foul(strips, lane, end - 1))
  }
}

pub spec fn risky_before(strips: [Strip], lane: Lane, end: Int) -> Int {
  if end <= 0 {
    0
  } else {
    risky_before(strips, lane, end - 1) + Int(is_risky(strips, lane, end - 1))
  }
}

// Enough foul water reaches the player to matter, and there's enough to eat without risking any.
// Only the first 215 strips arrive before the tide ends, and four more come close.
pub spec fn is_balanced(strips: [Strip], level: Level, home: Lane) -> Bool {
  foul_before(strips, home, 215) >= 4 * level.hits
    and strips.size - risky_before(strips, home, 219) >= level.food_needed
}

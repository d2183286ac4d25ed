// What the water that's planned for a tide promises the player.
import ./river { Lane, Strip }

// Grit is never more than two lanes wide.
pub spec fn is_grit_narrow(strips: [Strip]) -> Bool {
  every strip in strips {
    every a: Lane {
      every b: Lane {
        if strip[a] is :gritty and strip[b] is :gritty { a - b <= 1 }
      }
    }
  }
}

// Three lanes side by side are foul, and `home` is one of them.
spec fn is_wide_at(strip: Strip, home: Lane) -> Bool {
  any first in max(home - 2, 0)..=min(home, river.lanes - 3) {
    strip[first] is :foul and strip[first + 1] is :foul and strip[first + 2] is :foul
  }
}

// A patch's ends are ragged, so its full width may be a tick away.
pub spec fn is_foul_water_wide(strips: [Strip], home: Lane) -> Bool {
  every at, strip in strips {
    if strip[home] is :foul {
      is_wide_at(strip, home)
        or (at > 0 and is_wide_at(strips[at - 1], home))
        or (at + 1 < strips.size and is_wide_at(strips[at + 1], home))
    }
  }
}

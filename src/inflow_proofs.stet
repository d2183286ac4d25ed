// Why each new patch keeps a plan fair.
part of inflow

spec fn is_clean_from(strips: [Strip], start: Int) -> Bool {
  every at, strip in strips {
    every lane: Lane { at < start or strip[lane] is :clean }
  }
}

// The band is full of this water from `start` to `end`, though a lane may miss its first or last
// tick. Nothing else has changed.
spec fn has_patch(
  before: [Strip],
  after: [Strip],
  start: Int,
  end: Int,
  band: Band,
  water: Water,
) -> Bool {
  after.size == before.size and every at in 0..after.size {
    every lane: Lane {
      if band.covers(lane) and start < at < end - 1 {
        after[at][lane] == water
      } else {
        after[at][lane] == before[at][lane]
          or (band.covers(lane) and start <= at < end and after[at][lane] == water)
      }
    }
  }
}

proof fn patch_keeps_widths(
  before: [Strip],
  after: [Strip],
  start: Int,
  end: Int,
  band: Band,
  water: Water,
  home: Lane,
) {
  require has_patch(before, after, start, end, band, water),
    0 <= start,
    start + 3 <= end <= after.size
  require is_clean_from(before, start), is_grit_narrow(before), is_foul_water_wide(before, home)
  require if water is :gritty { band.width() <= 2 }
  require if water is :foul and band.covers(home) { band.width() >= 3 }

  claim is_clean_from(after, end)
  claim is_grit_narrow(after)
  claim is_foul_water_wide(after, home)
}

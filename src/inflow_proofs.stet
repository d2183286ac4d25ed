// Why each new patch keeps a plan fair.
part of inflow

spec data Patch { start: Int, end: Int, band: Band, water: Water }

spec fn Patch.hits(self, home: Lane) -> Bool { @water is :foul and @band.covers(home) }

spec fn is_clean_from(strips: [Strip], start: Int) -> Bool {
  every at, strip in strips {
    every lane: Lane { at < start or strip[lane] is :clean }
  }
}

// The patch is full, though a lane may miss its first or last tick. Nothing else has changed.
spec fn has_patch(before: [Strip], after: [Strip], patch: Patch) -> Bool {
  after.size == before.size and every at in 0..after.size {
    every lane: Lane {
      if patch.band.covers(lane) and patch.start < at < patch.end - 1 {
        after[at][lane] == patch.water
      } else {
        after[at][lane] == before[at][lane]
          or (patch.band.covers(lane)
            and patch.start <= at < patch.end
            and after[at][lane] == patch.water)
      }
    }
  }
}

proof fn patch_keeps_widths(before: [Strip], after: [Strip], patch: Patch, home: Lane) {
  require has_patch(before, after, patch),
    0 <= patch.start and patch.start + 3 <= patch.end <= after.size
  require is_clean_from(before, patch.start),
    is_grit_narrow(before),
    is_foul_water_wide(before, home)
  require if patch.water is :gritty { patch.band.width() <= 2 }
  require if patch.hits(home) { patch.band.width() >= 3 }

  claim is_clean_from(after, patch.end)
  claim is_grit_narrow(after)
  claim is_foul_water_wide(after, home)
}

proof fn patch_adds_foul(before: [Strip], after: [Strip], patch: Patch, home: Lane, upto: Size) {
  require has_patch(before, after, patch),
    0 <= patch.start and patch.start + 3 <= patch.end <= after.size
  require is_clean_from(before, patch.start)

  spec added = if patch.hits(home) { max(min(upto, patch.end - 1) - patch.start - 1, 0) } else { 0 }
  claim foul_before(after, home, upto) >= foul_before(before, home, upto) + added

  if upto > 0 { patch_adds_foul(before, after, patch, home, upto - 1) }
}

proof fn patch_adds_risk(before: [Strip], after: [Strip], patch: Patch, home: Lane, upto: Size) {
  require has_patch(before, after, patch),
    0 <= patch.start and patch.start + 3 <= patch.end <= after.size

  spec added = if patch.hits(home) { max(min(upto, patch.end + 4) - patch.start, 0) } else { 0 }
  claim risky_before(after, home, upto) <= risky_before(before, home, upto) + added

  if upto > 0 { patch_adds_risk(before, after, patch, home, upto - 1) }
}

// Plans the water that enters the river during one tide.
import random { Rng }
import ./clam { Clam }
import ./fairness { foul_before, is_balanced, is_foul_water_wide, is_grit_narrow, risky_before }
import ./level { Level }
import ./river { Lane, Strip, Water }
import ./scene

part inflow_proofs

pub const tide_ticks = 250

// Anything that entered later wouldn't reach the player before the tide ends.
const patch_ticks = tide_ticks - scene.home_column

const min_patch_length = 6
const max_patch_length = 11

type PatchKind = hit | miss | grit

// Some lanes that lie side by side.
type Band { first: Lane, last: Lane }

spec fn Band.width(self) -> Int { @last - @first + 1 }

fn Band.covers(self, lane: Lane) -> Bool { @first <= lane <= @last }

// Returns the strip that enters at each tick. Each patch starts somewhere in a time slot of its
// own, so none hides another.
pub fn plan(edit rng: Rng, level: Level, clams: [Clam], home: Lane) -> List<Strip> {
  claim result.size == tide_ticks
  claim is_balanced(result, level, home)
  claim is_grit_narrow(result)
  claim is_foul_water_wide(result, home)

  var kinds = List.filled(level.hits, PatchKind.hit)
  kinds.grow_by(level.misses, :miss)
  kinds.grow_by(level.grit, :grit)
  prove kinds.count_of(:hit) == level.hits
  rng.shuffle(edit kinds)

  var strips = List.filled(tide_ticks, river.clean_strip)
  slot_ticks = patch_ticks / kinds.size
  for slot, kind in kinds {
    invariant is_clean_from(strips, slot * slot_ticks)
    invariant foul_before(strips, home, patch_ticks) >= 4 * kinds[..slot].count_of(:hit)
    invariant risky_before(strips, home, patch_ticks + 4)
      <= (max_patch_length + 4) * kinds[..slot].count_of(:hit)

    // Grit is narrower than foul water, so a lane that shuts all alone is suspect.
    (water, band) = match kind {
      :hit => (Water.foul, pick_band(edit rng, 3, 4, band => band.covers(home)))
      :miss => (Water.foul, pick_band(edit rng, 2, 3, band => not band.covers(home)))
      :grit => {
        target = jumpy_lane_near(edit rng, clams, home)
        (Water.gritty, pick_band(edit rng, 1, 2, band => band.covers(target)))
      }
    }

    length = rng.between(min_patch_length, max_patch_length)
    start = slot * slot_ticks + rng.between(0, slot_ticks - length)
    spec before = strips
    spec patch = Patch { start, end: start + length, band, water }
    pour(edit rng, edit strips[start..start + length], band, water)
    proof patch_keeps_widths(before, strips, patch, home)
    proof patch_adds_foul(before, strips, patch, home, patch_ticks)
    proof patch_adds_risk(before, strips, patch, home, patch_ticks + 4)
  }

  strips
}

fn pick_band(edit rng: Rng, min_width: Size, max_width: Size, suits: fn(Band) -> Bool) -> Band {
  claim min_width <= result.width() <= max_width and suits(result)

  var bands = List<Band>()
  for width in min_width..=max_width {
    invariant every band in bands { min_width <= band.width() <= max_width }

    for first in 0..=river.lanes - width { bands.push(Band { first, last: first + width - 1 }) }
  }

  rng.choice(bands.filter(suits)) else panic("the river is wide enough to hit or miss any lane")
}

// Grit is aimed, since a panic far from the player would fool nobody.
fn jumpy_lane_near(edit rng: Rng, clams: [Clam], home: Lane) -> Lane {
  var jumpy = clams.filter(one => one.temperament is :jumpy)
  jumpy.sort_by(one => (one.spot.lane - home).abs())
  target = rng.choice(jumpy.first_items(4)) else panic("every bed has jumpy clams")
  target.spot.lane
}

// Fills the band, leaving ragged ends.
fn pour(edit rng: Rng, edit strips: [Strip], band: Band, water: Water) {
  claim has_patch(old strips, strips, Patch { start: 0, end: strips.size, band, water })

  for lane in band.first..=band.last {
    invariant every at in 0..strips.size {
      every other: Lane {
        strips[at][other] == (old strips)[at][other]
          or (band.covers(other) and strips[at][other] == water)
      }
    }

    invariant every at in 1..strips.size - 1 {
      every done in band.first..lane { strips[at][done] == water }
    }

    first = rng.below(2)
    end = strips.size - rng.below(2)
    for at in first..end { strips[at][lane] = water }
  }
}

// Reads a tide's record to count how often each clam snapped shut, and in what water.
import ./clam { ClamId }
import ./river { Water }
import ./tide { Tide }

pub data Tally { foul: Size = 0, gritty: Size = 0, clean: Size = 0 }

// There's a tally for each clam, in the order of the bed.
pub type Tallies = [Tally; clam.count]

pub const none_yet: Tallies = [Tally {}; clam.count]

// At this tick the clam went from open to shut, with this water in its own cell.
spec fn is_snap(tide: Tide, id: ClamId, tick: Int, water: Water) -> Bool {
  1 <= tick <= tide.now.tick
    and tide.scene_at(tick - 1).clams.get(id) is some(before)
    and tide.scene_at(tick).clams.get(id) is some(after)
    and before.pose is :open
    and after.pose is not :open
    and tide.scene_at(tick).river.at(after.spot) == water
}

spec fn snaps_before(tide: Tide, id: ClamId, end: Int, water: Water) -> Int {
  range_list(1, end).count(tick => is_snap(tide, id, tick, water))
}

spec fn has_gained(before: Tally, tide: Tide, id: ClamId, after: Tally) -> Bool {
  end = tide.now.tick + 1
  after.foul == before.foul + snaps_before(tide, id, end, :foul)
    and after.gritty == before.gritty + snaps_before(tide, id, end, :gritty)
    and after.clean == before.clean + snaps_before(tide, id, end, :clean)
}

// Each clam has gained just its own snaps in this tide, up to and including the last tick.
pub spec fn has_added(before: Tallies, tide: Tide, after: Tallies) -> Bool {
  every id: ClamId { has_gained(before[id], tide, id, after[id]) }
}

// Returns the earlier tallies with this tide's snaps added.
pub fn added(earlier: Tallies, tide: Tide) -> Tallies {
  claim has_added(earlier, tide, result)

  var tallies = earlier
  for id in 0..clam.count {
    tallies[id].foul += count(tide, id, :foul)
    tallies[id].gritty += count(tide, id, :gritty)
    tallies[id].clean += count(tide, id, :clean)
  }

  tallies
}

// This goes by the shell and the water alone. A clam's alarm would give its starter's water.
fn count(tide: Tide, id: ClamId, water: Water) -> Size {
  claim result == snaps_before(tide, id, tide.now.tick + 1, water)

  var snaps: Size = 0
  for tick in 1..tide.now.tick + 1 {
    scene = tide.scene_at(tick)
    one = scene.clams[id]
    has_snapped = one.pose is :shut(_) and tide.scene_at(tick - 1).clams[id].pose is :open
    if has_snapped and scene.river.at(one.spot) == water { snaps += 1 }
  }

  snaps
}

// Reads a tide's record to count how often each clam snapped shut, and in what water.
import ./clam { ClamId }
import ./river { Water }
import ./tide { Tide }

pub data Tally { foul: Size = 0, gritty: Size = 0, clean: Size = 0 }

// There's a tally for each clam, in the order of the bed.
pub type Tallies = [Tally; clam.count]

pub const none_yet: Tallies = [Tally {}; clam.count]

// Returns the earlier tallies with this tide's snaps added.
pub fn added(earlier: Tallies, tide: Tide) -> Tallies {
  var tallies = earlier
  for id in 0..clam.count {
    tallies[id].foul += count(tide, id, :foul)
    tallies[id].gritty += count(tide, id, :gritty)
    tallies[id].clean += count(tide, id, :clean)
  }

  tallies
}

// This goes by the shell and the water alone. A clam's alarm would give its starter's water.
fn count(tide: Tide, id: ClamId, water: Water) -> Size {
  var snaps: Size = 0
  for tick in 1..tide.now.tick + 1 {
    scene = tide.scene_at(tick)
    one = scene.clams[id]
    has_snapped = one.pose is :shut(_) and tide.scene_at(tick - 1).clams[id].pose is :open
    if has_snapped and scene.river.at(one.spot) == water { snaps += 1 }
  }

  snaps
}

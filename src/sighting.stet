// What the player can make out through the murk. During a tide, the river is drawn from this alone.
import ./clam { ClamId, Pose, Tick }
import ./player { Shell }
import ./river { Spot }
import ./scene { Scene }

pub type Look = open | snapping | shut
pub data Neighbor { id: ClamId, spot: Spot, look: Look }

pub data Sighting { tick: Tick, neighbors: List<Neighbor>, home: Spot, shell: Shell }

// How long a snap stays lit, so that the eye can catch it.
const snap_ticks = 3

fn look_of(pose: Pose, now: Tick) -> Look {
  match pose {
    :open => :open
    :shut(closure) => if now - closure.since < snap_ticks { :snapping } else { :shut }
  }
}

pub fn Sighting.new(scene: Scene) -> Sighting {
  neighbors = scene.clams.map(one => Neighbor {
    id: one.id,
    spot: one.spot,
    look: look_of(one.pose, scene.tick),
  })

  Sighting { tick: scene.tick, neighbors, home: scene.home, shell: scene.player.shell }
}

spec fn shut_since(pose: Pose) -> Int? {
  if pose is :shut(closure) { closure.since } else { none }
}

// The scenes agree on the shells, whatever the water, the temperaments and the alarms.
pub spec fn has_same_shells(a: Scene, b: Scene) -> Bool {
  a.tick == b.tick
    and a.home == b.home
    and a.player.shell == b.player.shell
    and a.clams.size == b.clams.size
    and every index, one in a.clams {
      one.id == b.clams[index].id
        and one.spot == b.clams[index].spot
        and shut_since(one.pose) == shut_since(b.clams[index].pose)
    }
}

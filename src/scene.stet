// Everything in the river at one tick, and how it moves on to the next.
import ./clam { Clam, Tick }
import ./player { Move, Player }
import ./river { Lane, River, Spot, Strip, Water }

// The player sits downstream of the whole bed.
pub const home_column = 35

pub type Scene {
  pub readonly tick: Tick,
  pub readonly river: River,
  pub readonly clams: List<Clam>,
  pub readonly home: Spot,
  pub readonly player: Player,
}

// A tide opens on a clean river, with no alarm and nothing swallowed yet.
pub spec fn is_opening(scene: Scene) -> Bool {
  scene.tick == 0
    and scene.player.food == 0
    and scene.player.harm == 0
    and clam.are_open(scene.clams)
    and every spot: Spot { scene.river.at(spot) == :clean }
}

pub fn Scene.new(take clams: List<Clam>, home_lane: Lane) -> Scene {
  proved require clam.are_open(clams)
  claim is_opening(result)

  home = Spot { column: home_column, lane: home_lane }
  Scene { tick: 0, river: River.new(), clams, home, player: Player.new() }
}

pub fn Scene.home_water(self) -> Water { @river.at(@home) }

// The move has changed the player's shell, and nothing else.
pub spec fn has_made(before: Scene, move: Move, after: Scene) -> Bool {
  player.has_made(before.player, move, after.player)
    and identical(after, Scene { ..before, player: after.player })
}

pub fn Scene.make(edit self, move: Move) {
  claim has_made(old self, move, self)

  @player.make(move)
}

// Each clam has stayed as and where it was, and has met only its own water and its neighbors.
spec fn has_bed_reacted(before: Scene, after: Scene) -> Bool {
  after.clams.size == before.clams.size and every index, one in before.clams {
    pose = after.clams[index].pose
    water = after.river.at(one.spot)
    after.clams[index] == Clam { ..one, pose }
      and clam.has_reacted(one, water, before.clams, after.tick, pose)
      and clam.blames_fairly(one, water, before.clams, after.tick, pose)
  }
}

// The water, the neighbors and the score in `after` are one tick on from `before`, by the rules.
pub spec fn follows(before: Scene, entering: Strip, after: Scene) -> Bool {
  after.tick == before.tick + 1
    and after.home == before.home
    and river.has_drifted(before.river, after.river)
    and has_bed_reacted(before, after)
    and player.has_fed(before.player, after.river.at(after.home), after.player)
    and every lane: Lane { after.river.at(Spot { column: 0, lane }) == entering[lane] }
}

// The water moves first, and then every clam meets what has reached it.
pub fn Scene.step(edit self, entering: Strip) {
  claim follows(old self, entering, self)
  claim player.has_kept_closing(old @player, @player)

  // Harm never comes out of nowhere: a tick before, that foul water was just upstream.
  claim if @player.harm != old @player.harm and @home.column > 0 {
    (old @river).at(Spot { ..@home, column: @home.column - 1 }) == :foul
  }

  // No clam shuts in clean water while all of the neighbors that it can see are open.
  claim every index, one in old @clams {
    if one.pose is :open and @clams[index].pose is :shut(_) and @river.at(one.spot) is :clean {
      any other in old @clams { one.can_see(other.spot) and other.pose is :shut(_) }
    }
  }

  @tick += 1
  @river.flow(entering)
  @clams =
    @clams.map(one => Clam { ..one, pose: one.next_pose(@river.at(one.spot), @clams, @tick) })
  @player.spend_tick(@home_water())
}

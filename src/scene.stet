// Everything in the river at one tick, and how it moves on to the next.
import ./clam { Clam, Tick }
import ./player { Move, Player }
import ./river { Lane, River, Spot, Strip, Water }

// The player sits downstream of the whole bed.
pub const home_column = 35

pub type Scene {
  pub readonly tick: Tick,
  pub readonly river: River,
  pub readonly clams: List<Clam>,
  pub readonly home: Spot,
  pub readonly player: Player,
}

pub fn Scene.new(take clams: List<Clam>, home_lane: Lane) -> Scene {
  claim every spot: Spot { result.river.at(spot) == :clean }

  home = Spot { column: home_column, lane: home_lane }
  Scene { tick: 0, river: River.new(), clams, home, player: Player.new() }
}

pub fn Scene.home_water(self) -> Water { @river.at(@home) }

pub fn Scene.make(edit self, move: Move) { @player.make(move) }

// The water moves first, and then every clam meets what has reached it.
pub fn Scene.step(edit self, entering: Strip) {
  claim @tick == old @tick + 1 and @home == old @home
  claim river.has_drifted(old @river, @river)
  claim player.has_fed(old @player, @river.at(@home), @player)
  claim @clams.size == (old @clams).size
  claim every index, one in old @clams {
    @clams[index] == Clam { ..one, pose: one.next_pose(@river.at(one.spot), old @clams, @tick) }
  }

  // Harm never comes out of nowhere: a tick before, that foul water was just upstream.
  claim if @player.harm != old @player.harm and @home.column > 0 {
    (old @river).at(Spot { ..@home, column: @home.column - 1 }) == :foul
  }

  // No clam shuts in clean water while all of the neighbors that it can see are open.
  claim every index, one in old @clams {
    if one.pose is :open and @clams[index].pose is :shut(_) and @river.at(one.spot) is :clean {
      any other in old @clams { one.can_see(other.spot) and other.pose is :shut(_) }
    }
  }

  @tick += 1
  @river.flow(entering)
  @clams =
    @clams.map(one => Clam { ..one, pose: one.next_pose(@river.at(one.spot), @clams, @tick) })
  @player.spend_tick(@home_water())
}

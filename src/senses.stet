// All that the player may know while a tide runs or waits. Its screens are drawn from this alone,
// and so is the notebook.
import ./clam { ClamId }
import ./game { Game }
import ./level { Level }
import ./sighting { Sighting }
import ./snaps { Tallies }

pub data Senses {
  sighting: Sighting,
  known_jumpy: List<ClamId>,
  tallies: Tallies,
  level: Level,
  ticks_left: Int,
  food: Size,
  has_eaten_enough: Bool,
  health: Size,
  is_hurting: Bool,
}

pub fn Senses.new(state: Game) -> Senses {
  tide = state.tide
  Senses {
    sighting: Sighting.new(tide.now),
    known_jumpy: state.known_jumpy,
    tallies: state.tallies,
    level: tide.level,
    ticks_left: tide.ticks_left(),
    food: tide.now.player.food,
    has_eaten_enough: tide.has_eaten_enough(),
    health: tide.health(),
    is_hurting: tide.was_harmed_at(tide.now.tick),
  }
}

// The games agree on the shells, on what earlier replays have shown and on what the player has
// swallowed. Their seeds, temperaments and alarms may differ, and so may all of the other water.
pub spec fn are_alike(a: Game, b: Game) -> Bool {
  sighting.has_same_shells(a.tide.now, b.tide.now)
    and a.known_jumpy == b.known_jumpy
    and a.tallies == b.tallies
    and a.tide.level == b.tide.level
    and a.tide.now.player.food == b.tide.now.player.food
    and a.tide.health() == b.tide.health()
    and a.tide.was_harmed_at(a.tide.now.tick) == b.tide.was_harmed_at(b.tide.now.tick)
}

pub proof fn nothing_else_is_sensed(a: Game, b: Game) {
  require are_alike(a, b)

  claim Senses.new(a) == Senses.new(b)
}

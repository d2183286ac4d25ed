// Helpers for tests that play a tide, a game or the app by a strategy. A strategy is a function,
// `wants_shut`, that's asked before each tick.
import random
import ../app { App }
import ../bed
import ../game { Game }
import ../level { Level }
import ../player { Move }
import ../river { Lane, Spot }
import ../tide { Tide }

pub fn new_tide(seed: u64, level: Level = :neap, home: Lane = 3, health: Size = 1000) -> Tide {
  var rng = random.new(seed)
  clams = bed.settle(edit rng)
  Tide.new(edit rng, level, clams, home, health)
}

// A strategy that cheats, by looking at the water.
pub fn foresees_foul_water(tide: Tide) -> Bool {
  home = tide.now.home
  [1, 2, 3, 4, 5].any(
    ahead => tide.now.river.at(Spot { ..home, column: home.column - ahead }) is :foul
  )
}

pub fn move_for(wants_shut: Bool) -> Move {
  if wants_shut { :close } else { :open }
}

// Plays a tide that isn't part of a game to its end.
pub fn played(take tide: Tide, wants_shut: fn(Tide) -> Bool) -> Tide {
  while tide.outcome() is none {
    tide.make(move_for(wants_shut(tide)))
    tide.step()
  }

  tide
}

pub fn play_tick(edit game: Game, wants_shut: fn(Tide) -> Bool) {
  game.make(move_for(wants_shut(game.tide)))
  game.step()
}

pub fn play_tide(edit game: Game, wants_shut: fn(Tide) -> Bool) {
  while game.tide.outcome() is none { play_tick(edit game, wants_shut) }
}

// Plays a new game until it ends, or its `last` tide does.
pub fn play(seed: u64, wants_shut: fn(Tide) -> Bool, last: Level = :storm) -> Game {
  var game = Game.new(seed)
  loop {
    play_tide(edit game, wants_shut)
    if game.ending() is not none or game.tide.level == last { return game }
    game.begin_next_tide()
  }
}

pub fn press_arrow(edit state: App, wants_shut: Bool) {
  state.press(if wants_shut { :down } else { :up })
}

// Plays one tick of a running tide, or presses Enter on any other screen.
pub fn play_on(edit state: App, wants_shut: fn(Tide) -> Bool) {
  if state.screen is not :feeding { return state.press(:enter) }
  press_arrow(edit state, wants_shut(state.game.tide))
  state.tick()
}

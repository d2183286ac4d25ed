import ./level { Level }
import ./test_helpers/playing { foresees_foul_water, move_for, play, play_tick, play_tide }

// Shuts whenever a clam in the player's own lane is shut.
fn follows_the_crowd(tide: Tide) -> Bool {
  tide.now.clams.any(one => one.spot.lane == tide.now.home.lane and one.pose is :shut(_))
}

// Looks back at the water that's now `ahead` ticks from the player. Were this lane's clams, apart
// from the copycats, all shut as it passed them?
fn has_shut_lane(tide: Tide, lane: Int, ahead: Int) -> Bool {
  witnesses = tide.now.clams.filter(one => one.spot.lane == lane and one.temperament != :copycat)
  not witnesses.is_empty() and witnesses.all(one => {
    passed_at = tide.now.tick + ahead - (tide.now.home.column - one.spot.column)
    if passed_at > tide.now.tick { return true }  // This one hasn't met it yet.
    passed_at >= 0 and tide.scene_at(passed_at).clams[one.id].pose is :shut(_)
  })
}

// Knows who the copycats are, but sees only shells. It shuts for water that has shut three lanes
// side by side.
fn reads_the_bed(tide: Tide) -> Bool {
  home = tide.now.home.lane
  for ahead in 1..=5 {
    if not has_shut_lane(tide, home, ahead) { continue }
    for first in home - 2..=home {
      // A patch's front is ragged, so the other lanes get a tick longer.
      if [0, 1, 2].all(offset => has_shut_lane(tide, first + offset, ahead + 1)) { return true }
    }
  }

  false
}

test "a clam that could see the water would never be harmed or go hungry" {
  game = play(u64(each(0..20)), foresees_foul_water)
  expect game.ending() == :survived and game.tide.level == :storm
  expect game.tide.health() == full_health
}

test "the neighbors' shells are warning enough to survive unharmed" {
  game = play(u64(each(0..20)), reads_the_bed)
  expect game.ending() == :survived and game.tide.health() == full_health
}

test "the shells are warning enough on generated rivers too" (seed: u64) {
  game = play(seed, reads_the_bed)
  expect game.ending() == :survived and game.tide.health() == full_health
}

// Their proofs cover only the calls that return.
test "the proved strategies play to the end" (seed: u64) {
  expect foresight_wins_unharmed(seed)
  expect staying_shut_loses(Game.new(seed)) and staying_open_loses(seed)
}

// It sits out every panic, and it reopens when the neighbors do, before the patch has passed it.
test "following the crowd loses" {
  expect play(u64(each(0..20)), follows_the_crowd).ending() != :survived
}

test "never closing ends in poison, and every tick until then is counted" (seed: u64) {
  game = play(seed, _ => false)
  expect game.ending() == :poisoned
  expect game.total_food() + full_health == 250 * Int(game.tide.level) + game.tide.now.tick
}

test "the next tide has the same bed, a new lane, and what the last one left" {
  var game = Game.new(7)
  while game.tide.outcome() is none { game.step() }
  before = game
  expect before.known_jumpy.is_empty()

  game.begin_next_tide()
  expect game.tide.level == :morning and game.tide.now.tick == 0
  expect game.tide.now.clams == before.tide.scene_at(0).clams
  expect game.tide.now.home != before.tide.now.home
  expect game.tide.health() == before.tide.health() and game.total_food() == before.total_food()
  expect Set.of(game.known_jumpy)
    == Set.of(false_alarms.find(before.tide).map(alarm => alarm.starter))
}

test "a tide's snaps are added just once, at the tick that ends it" (seed: u64, is_careful: Bool) {
  var game = Game.new(seed), expected = snaps.none_yet
  while game.ending() is none {
    if game.tide.outcome() is not none { game.begin_next_tide() }
    expect game.tallies == expected
    play_tick(edit game, so_far => is_careful and foresees_foul_water(so_far))
    if game.tide.outcome() is not none { expected = snaps.added(expected, game.tide) }
  }

  expect game.tallies == expected and game.another().tallies == snaps.none_yet
}

// The player stays open until this many of the tide's ticks have run.
fn open_until(take game: Game, tick: Int) -> Game {
  while game.tide.now.tick < tick { game.step() }
  game
}

test "sitting out takes in four more ticks of water, good or foul, if the shell was open" {
  for tick in 127..250 {
    var game = open_until(Game.new(3), tick)
    stayed_open = open_until(game, min(tick + 4, 250)).tide.now.player
    game.sit_out()
    player = game.tide.now.player
    expect (player.food, player.harm) == (stayed_open.food, stayed_open.harm)
    expect game.tide.outcome() == :fed and game.tide.now.tick == 250
  }
}

test "sitting out is too late for foul water that's nearer than the shell can close" {
  // A player who never closes on this river is poisoned at tick 173 of the second tide.
  var game = open_until(Game.new(3), 250)
  game.begin_next_tide()
  (tick, ending, last_tick) = each((168, none, 250), (169, some(Ending.poisoned), 173))
  game = open_until(game, tick)
  game.sit_out()
  expect game.ending() == ending and game.tide.now.tick == last_tick
}

test "sitting out every tide starves nobody, and leaves all the water and neighbors as they were" (
  seed: u64,
) {
  var sat = Game.new(seed), played = Game.new(seed)
  for level in Level.all {
    play_tide(edit played, foresees_foul_water)
    while sat.tide.outcome() is none {
      sat.make(move_for(foresees_foul_water(sat.tide)))
      if sat.tide.has_eaten_enough() { sat.sit_out() } else { sat.step() }
    }

    expect sat.tide.outcome() == :fed and sat.tide.now.home == played.tide.now.home
    expect sat.tallies == played.tallies and sat.known_jumpy == played.known_jumpy
    for tick in 0..=250 {
      expect sat.tide.scene_at(tick).river == played.tide.scene_at(tick).river
      expect sat.tide.scene_at(tick).clams == played.tide.scene_at(tick).clams
    }

    if level is not :storm {
      sat.begin_next_tide()
      played.begin_next_tide()
    }
  }

  expect sat.ending() == :survived and sat.another().seed == played.another().seed
}

import ./test_helpers/playing { new_tide, played }
import ./river { Spot }

test "staying shut starves" (seed: u64, level: Level) {
  tide = played(new_tide(seed, level), _ => true)
  expect tide.outcome() == :starved and tide.now.tick == 250
  expect (tide.now.player.food, tide.now.player.harm) == (4, 0)
  expect tide.missed_food() == 246 - tide.inflow.count(strip => strip[3] is :foul)
}

test "staying open takes in every tick of the water in the player's lane" (seed: u64, home: Lane) {
  tide = played(new_tide(seed, :storm, home), _ => false)
  foul_ticks = tide.inflow.count(strip => strip[home] is :foul)
  expect (tide.now.player.food, tide.now.player.harm) == (250 - foul_ticks, foul_ticks)
  expect tide.outcome() == :fed
}

test "the tide stops as soon as health runs out" (seed: u64) {
  tide = played(new_tide(seed, health: 5), _ => false)
  expect tide.outcome() == :poisoned and tide.now.player.harm == 5
  expect tide.now.home_water() is :foul and tide.ticks_left() > 0
}

test "exactly the food that's needed is enough" {
  // Seed 1 has clean water for the four ticks that the shell takes to close.
  (food, outcome) = each((119, Outcome.starved), (120, Outcome.fed))
  tide = played(new_tide(1), so_far => so_far.now.player.food >= food - 4)
  expect tide.now.player.food == food and tide.outcome() == outcome
}

test "all of the water in the record came in at the upstream edge" {
  tide = played(new_tide(each(1, 2, 3), :storm), _ => false)
  for tick in 0..=250 {
    for column in 0..river.length {
      entered = if column < tick { tide.inflow[tick - column - 1] } else { river.clean_strip }
      for lane, water in entered {
        expect tide.scene_at(tick).river.at(Spot { column, lane }) == water
      }
    }
  }
}

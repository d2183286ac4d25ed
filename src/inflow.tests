import ./bed

test "every tide brings foul water to the player, and leaves enough to eat" (
  seed: u64,
  level: Level,
  home: Lane,
) {
  var rng = random.new(seed)
  clams = bed.settle(edit rng)
  strips = plan(edit rng, level, clams, home)
  foul_ticks = strips.count(strip => strip[home] is :foul)
  expect strips.size == tide_ticks
  expect foul_ticks >= 4 * level.hits
  expect tide_ticks - foul_ticks >= level.food_needed
  expect strips.any(strip => strip.has(:gritty))
  expect strips.last_items(scene.home_column).all(strip => strip == river.clean_strip)
}

import ./notebook { no_guesses }
import ./test_helpers/playing { new_tide, played }
import ./test_helpers/reading { as_shown, cells_of, text_at }

test "every clam is drawn whole, with its initial" (seed: u64, home: river.Lane) {
  text = murky(Sighting.new(new_tide(seed, home: home).now), [], no_guesses, false).text()
  for id in 0..clam.count { expect text.count("▂▂▃{bed.initial(id)}▆") == 1 }
  expect text.lines()[2 + 2 * home].contains("▂▂▃YOU▆")
}

test "only the clams that are known to be jumpy are marked" {
  text = murky(Sighting.new(new_tide(1).now), [2], no_guesses, false).text()
  expect text.contains("▂▂▃C▆!") and text.count("!") == 1
}

test "each guess is beside its own clam and after its mark, and hides no shell" (
  seed: u64,
  home: river.Lane,
  known_jumpy: List<ClamId>,
  guesses: Guesses,
) {
  text = murky(Sighting.new(new_tide(seed, home: home).now), known_jumpy, guesses, false).text()
  for id, guess in guesses {
    mark = if known_jumpy.has(id) { "!" } else { "" }
    expect text.contains("▂▂▃{bed.initial(id)}▆{mark}{signs.of_guess(guess)}")
  }

  expect text.count("+") + text.count("?") + text.count("=")
    == guesses.count(guess => guess is not none)
  expect text.contains("▂▂▃YOU▆")
}

test "all through a tide, the shells show and the water doesn't" {
  tide = played(new_tide(1, :storm), _ => true)
  for tick in 4..=250 {
    scene = tide.scene_at(tick)
    text = murky(Sighting.new(scene), [], no_guesses, false).text()
    expect text.contains("▄▆█YOU▆") and not text.contains("▒") and not text.contains(":")
    for one in scene.clams {
      expect text.contains("▄▆█{bed.initial(one.id)}▆") == (one.pose is :shut(_))
    }
  }
}

test "the replay shows the water that was in each cell, wherever no clam hides it" {
  tide = played(new_tide(1, :storm), _ => false)
  for tick in 0..=250 by 5 {
    scene = tide.scene_at(tick)
    rows = revealed(scene, false).text().lines().map(line => line.pad_end(width).char_list())
    shells = scene.clams.map(one => one.spot) + [scene.home]
    for column in 0..river.length {
      for lane in 0..river.lanes {
        if shells.any(spot => spot.lane == lane and (spot.column - column).abs() <= 2) { continue }
        drawn = rows[1 + 2 * lane][2 * column]
        water = scene.river.at(Spot { column, lane })
        expect (drawn == '▒') == (water is :foul) and (drawn == ':') == (water is :gritty)
      }
    }
  }
}

fn empty_river(tick: clam.Tick, home: river.Lane) -> Frame {
  spot = Spot { column: scene.home_column, lane: home }
  murky(Sighting { tick, neighbors: [], home: spot, shell: :open }, [], no_guesses, false)
}

test "the flecks move as the water does, one cell each tick" (tick: u8) {
  before = cells_of(empty_river(tick, 3))
  after = cells_of(empty_river(Int(tick) + 1, 3))
  for row in 1..height - 1 {
    expect text_at(after, 2, row, 60) == text_at(before, 0, row, 60)
  }

  expect before.any(row => row[..60].any(cell => cell.char == '~'))
}

test "the lighter lane is the player's" {
  home = each(0..river.lanes)
  for y, row in cells_of(empty_river(0, home))[1..height - 1] {
    lane_color = if y / 2 == home { palette.home_lane } else { palette.murk }
    expect row[..60].all(cell => cell.style.background == lane_color)
  }
}

fn in_16_colors(frame: Frame, char: Char) -> Style {
  cells = cells_of(frame).flat_map(row => row)
  cell = cells.first_where(one => one.char == char) else panic("it isn't in the picture")
  as_shown(cell.style, :ansi16)
}

test "with 16 colors, the flecks can be seen" {
  style = in_16_colors(empty_river(0, 3), '~')
  expect style.color != style.background
}

test "with 16 colors, the replay's foul water doesn't look like its grit" {
  frame = revealed(played(new_tide(1, :storm), _ => false).scene_at(55), false)
  expect in_16_colors(frame, '▒').background != in_16_colors(frame, ':').background
}

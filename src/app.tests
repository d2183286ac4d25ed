import ./test_helpers/playing { press_arrow }

// Presses the earlier buttons, each with a tick after it if asked, and goes on to a running tide.
fn feeding_after(seed: u64, earlier: [(Button, Bool)]) -> App {
  var state = App.new(seed)
  for (button, has_tick) in earlier {
    state.press(button)
    if has_tick { state.tick() }
  }

  if state.notebook.is_open() { state.press(:notebook) }
  while state.screen is not :feeding {
    state.press(if state.screen is :game_over(_) { :new_river } else { :enter })
  }

  state
}

const whole_tide = List.filled(250, Gap { has_tick: true })

// The proof covers only the calls that return.
test "holding Space protects, whatever was pressed before" (
  seed: u64,
  earlier: List<(Button, Bool)>,
  gaps: List<Gap>,
) {
  state = feeding_after(seed, earlier)
  expect holding_space_protects(state, gaps + whole_tide)
}

test "holding Space protects on the next river, after it has starved the player" {
  state = feeding_after(251, List.filled(251, (Button.space, true)))
  expect state.game.seed != 251 and holding_space_protects(state, whole_tide)
}

test "sitting out is just closing and waiting, from any shell, whether or not it's paused" (
  seed: u64,
  moves: List<(Bool, u8)>,
  is_paused: Bool,
) {
  var sat = feeding_after(seed, [])
  while sat.screen is :feeding and sat.game.tide.now.player.food < 120 { sat.tick() }
  for (wants_shut, ticks) in moves {
    if sat.game.tide.ticks_left() <= 5 { break }
    press_arrow(edit sat, wants_shut)
    for _ in 0..ticks % 6 { sat.tick() }
  }

  var waited = copy sat
  waited.press(:down)
  while waited.screen is :feeding { waited.tick() }

  if is_paused { sat.press(:pause) }
  sat.press(:sit_out)
  expect sat.screen is :results(_) and sat.screen == waited.screen
  expect sat.game.tide == waited.game.tide and sat.game.tallies == waited.game.tallies
}

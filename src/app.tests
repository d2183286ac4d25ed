// Presses the earlier buttons, each with a tick after it if asked, and goes on to a running tide.
fn feeding_after(seed: u64, earlier: [(Button, Bool)]) -> App {
  var state = App.new(seed)
  for (button, has_tick) in earlier {
    state.press(button)
    if has_tick { state.tick() }
  }

  if state.notebook.is_open() { state.press(:notebook) }
  while state.screen is not :feeding {
    state.press(if state.screen is :game_over(_) { :new_river } else { :enter })
  }

  state
}

// The proof covers only the calls that return.
test "holding Space protects, whatever was pressed before" (
  seed: u64,
  earlier: List<(Button, Bool)>,
  ticks_between: List<Bool>,
) {
  state = feeding_after(seed, earlier)
  expect holding_space_protects(state, ticks_between + List.filled(250, true))
}

test "holding Space protects on the next river, after it has starved the player" {
  state = feeding_after(251, List.filled(251, (Button.space, true)))
  expect state.game.seed != 251 and holding_space_protects(state, List.filled(250, true))
}

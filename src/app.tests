// The proof covers only the calls that return.
test "holding Space protects, whatever was pressed before" (
  seed: u64,
  earlier: List<(Button, Bool)>,
  ticks_between: List<Bool>,
) {
  var state = App.new(seed)
  for (button, has_tick) in earlier {
    state.press(button)
    if has_tick { state.tick() }
  }

  if state.notebook.is_open() { state.press(:notebook) }
  while state.screen is not :feeding { state.press(:enter) }
  expect holding_space_protects(state, ticks_between + List.filled(250, true))
}

// A proof that holding Space protects the player. Only tests call this function.
part of app

// Space goes down at any moment of a tide, and then repeats with at most one tick between repeats.
// Returns true if no repeat opens the shell, and it's shut from the fifth tick on. That's one more
// than closing takes, since the first press may open a shell that was already shut.
pub fn holding_space_protects(take state: App, ticks_between: [Bool]) -> Bool {
  proved require state.screen is :feeding
  claim result

  state.press(:space)
  var ticks = 0
  for has_tick in ticks_between {
    invariant state.screen is :feeding and state.last_space == state.game.tide.now.tick

    // An open shell is one that the first press has just opened.
    invariant if state.game.tide.now.player.shell is :open { ticks == 0 }
    invariant player.ticks_from_shut(state.game.tide.now.player.shell) <= max(5 - ticks, 0)

    if has_tick {
      state.tick()
      ticks += 1
    }

    if state.screen is not :feeding { break }
    must_be_shut = ticks >= 5 or state.game.tide.now.player.shell is :shut
    state.press(:space)
    if must_be_shut and state.game.tide.now.player.shell is not :shut { return false }
  }

  true
}

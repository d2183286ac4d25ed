// A proof that holding Space protects the player. Only tests call this function.
part of app

// What comes between two repeats. A terminal that's too small pauses the tide, as `p` does.
pub data Gap { has_tick: Bool, has_pause: Bool = false }

// Space goes down at any moment of a tide, and then repeats with at most one tick between repeats.
// Returns true if no repeat opens the shell, and it's shut from the fifth tick on. That's one more
// than closing takes, since the first press may open a shell that was already shut.
pub fn holding_space_protects(take state: App, gaps: [Gap]) -> Bool {
  proved require state.screen is :feeding
  claim result

  state.press(:space)
  var ticks = 0
  for gap in gaps {
    invariant state.screen is :feeding and state.last_space == state.game.tide.now.tick

    // An open shell is one that the first press has just opened.
    invariant if state.game.tide.now.player.shell is :open { ticks == 0 }
    invariant player.ticks_from_shut(state.game.tide.now.player.shell) <= max(5 - ticks, 0)

    if gap.has_tick {
      state.tick()
      ticks += 1
    }

    if state.screen is not :feeding { break }
    must_be_shut = ticks >= 5 or state.game.tide.now.player.shell is :shut

    // One repeat resumes the tide. The clock starts afresh, so the next comes before any tick.
    if gap.has_pause {
      state.press(:pause)
      state.press(:space)
    }

    state.press(:space)
    if must_be_shut and state.game.tide.now.player.shell is not :shut { return false }
  }

  true
}

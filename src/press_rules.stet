// The rules that `App.press` claims, by subject and in the order that it lists them. Each compares
// the app before a button with the app after it. None of this runs, and it states its own numbers,
// so that a slip in the code's can't change the rule too.
part of app

// ---- The game as a whole

// A key moves the shell, sits out a tide, begins one once the last has ended, or leaves the game
// alone.
spec fn changes_the_game_only_as_asked(before: App, button: Button, after: App) -> Bool {
  if before.screen is :feeding and move_for(button, before) is some(move) {
    tide.has_made(before.game.tide, move, after.game.tide)
  } else if sits_out(button, before) {
    tide.has_sat_out(before.game.tide, after.game.tide)
  } else if before.screen is :replay(_) | :game_over(_) and after.screen is :waiting {
    after.game.tide.is_unplayed()
  } else {
    identical(after.game, before.game)
  }
}

// Any button in a tide, even sitting out, leaves the river as it's planned, now and later.
spec fn keeps_the_river(before: App, after: App) -> Bool {
  if before.screen is :waiting | :feeding { game.is_same_river(before.game, after.game) }
}

// A new mark or a pause during a tide could give the water away.
spec fn gives_no_water_away(before: App, button: Button, after: App) -> Bool {
  if sits_out(button, before) {
    after.game.known_jumpy == before.game.known_jumpy
  } else if before.screen is :feeding {
    after.game.known_jumpy == before.game.known_jumpy
      and after.screen == if button is :pause | :notebook { Screen.waiting } else { Screen.feeding }
  }
}

// ---- The shell and Space

// Space opens a shut shell only once this many ticks have run since the last Space.
const ticks_between_spaces = 2

// Closing takes this many ticks.
const ticks_to_close = 4

// The keys that README.md lists for the shell.
spec fn move_for(button: Button, state: App) -> Move? {
  now = state.game.tide.now
  is_too_soon = state.last_space is some(last) and now.tick < last + ticks_between_spaces
  match (button, now.player.shell) {
    (:up, _) => :open
    (:space, :shut) if not is_too_soon => :open
    (:down, _) | (:space, _) => :close
    else => none
  }
}

// However soon it follows another, Space starts to close an open shell.
spec fn space_closes_an_open_shell(before: App, button: Button, after: App) -> Bool {
  if before.screen is :feeding and button is :space and before.game.tide.now.player.shell is :open {
    after.game.tide.now.player.shell == :closing(ticks_to_close)
  }
}

// Every Space during a tide counts as the last one, and so does one that begins or resumes it, but
// none from before that.
spec fn remembers_the_last_space(before: App, button: Button, after: App) -> Bool {
  if after.screen is :feeding {
    if button is :space {
      after.last_space == after.game.tide.now.tick
    } else if before.screen is not :feeding {
      after.last_space is none
    } else {
      after.last_space == before.last_space
    }
  }
}

// ---- Sitting out

// s works in a tide that's running or paused, once its food has been eaten, but not in the
// notebook.
spec fn sits_out(button: Button, state: App) -> Bool {
  button is :sit_out
    and state.screen is :waiting | :feeding
    and not state.notebook.is_open()
    and state.game.tide.now.player.food >= state.game.tide.level.food_needed
}

// s goes straight to the results, or does nothing at all.
spec fn sitting_out_shows_the_results(before: App, button: Button, after: App) -> Bool {
  if sits_out(button, before) {
    after.screen is :results(playback) and playback.tick == 0 and playback.is_playing
  } else if button is :sit_out {
    identical(after, before)
  }
}

// No button starves the player, not even s.
spec fn never_starves(before: App, after: App) -> Bool {
  if after.game.tide.outcome() == :starved { before.game.tide.outcome() == :starved }
}

spec fn sitting_out_shut_is_safe(before: App, button: Button, after: App) -> Bool {
  if sits_out(button, before) and before.game.tide.now.player.shell is :shut {
    after.game.tide.outcome() == :fed and after.game.tide.health() == before.game.tide.health()
  }
}

// ---- A new river

// n works on a game's last screen.
spec fn starts_new_river(button: Button, state: App) -> Bool {
  button is :new_river and state.screen is :game_over(_)
}

// Only asking for a new river leaves the last screen. That button does nothing anywhere else, so it
// can't have been meant for an earlier screen.
spec fn only_n_leaves_the_last_screen(before: App, button: Button, after: App) -> Bool {
  if starts_new_river(button, before) {
    after.screen is :waiting and after.game.tide.level is :neap
  } else if before.screen is :game_over(_) or button is :new_river {
    identical(after, before)
  }
}

// The last screen has given its river away, so no button leads from there to the same one.
spec fn never_deals_the_same_river(before: App, after: App) -> Bool {
  if before.screen is :game_over(_) and after.screen is not :game_over(_) {
    after.game.seed != before.game.seed
  }
}

// ---- The score, the marks and the counts

// No button removes a mark, until a new river starts them and the score from nothing. The score
// gains just what a closing shell eats as the player sits out.
spec fn keeps_the_score_and_marks(before: App, button: Button, after: App) -> Bool {
  if starts_new_river(button, before) {
    after.game.total_food() == 0 and after.game.known_jumpy.is_empty()
  } else {
    eaten = after.game.tide.now.player.food - before.game.tide.now.player.food
    after.game.total_food()
        == before.game.total_food() + (if sits_out(button, before) { eaten } else { 0 })
      and every id in before.game.known_jumpy { after.game.known_jumpy.has(id) }
  }
}

// Sitting out counts the whole tide's snaps. No other button changes a count, until a new river
// starts them all from nothing.
spec fn keeps_the_counts(before: App, button: Button, after: App) -> Bool {
  if starts_new_river(button, before) {
    every tally in after.game.tallies { tally.foul + tally.gritty + tally.clean == 0 }
  } else if sits_out(button, before) {
    snaps.has_added(before.game.tallies, after.game.tide, after.game.tallies)
  } else {
    after.game.tallies == before.game.tallies
  }
}

// ---- The notebook

spec fn notebook_leaves_the_game_alone(before: App, button: Button, after: App) -> Bool {
  if before.notebook.is_open() or button is :notebook | :guess(_) | :rub_out {
    identical(after.game, before.game)
  }
}

// Only Tab opens or closes it, and it pauses what was running.
spec fn only_tab_opens_the_notebook(before: App, button: Button, after: App) -> Bool {
  if before.notebook.is_open() {
    after.notebook.is_open() == (button is not :notebook) and after.screen == before.screen
  } else if button is :notebook and before.screen is not :title | :game_over(_) {
    after.notebook.is_open() and is_paused(before.screen, after.screen)
  } else {
    not after.notebook.is_open()
  }
}

// It's the same screen at the same tick, and stopped if it was running.
spec fn is_paused(before: Screen, after: Screen) -> Bool {
  match before {
    :feeding => after is :waiting
    :replay(playing) =>
      after is :replay(paused) and paused.tick == playing.tick and not paused.is_playing
    else => after == before
  }
}

spec fn notebook_keys_do_nothing_elsewhere(before: App, button: Button, after: App) -> Bool {
  if not before.notebook.is_open()
      and not after.notebook.is_open()
      and button is :notebook | :guess(_) | :rub_out {
    identical(after, before)
  }
}

// Only the picked clam's guess changes, and only as it's asked to, until a new river clears all.
spec fn changes_only_the_picked_guess(before: App, button: Button, after: App) -> Bool {
  every id: ClamId {
    is_picked = before.notebook.picked is some(place) and place.id() == id
    match button {
      :guess(kind) if is_picked => after.notebook.guesses[id] == kind
      :rub_out if is_picked => after.notebook.guesses[id] is none
      _ if starts_new_river(button, before) => after.notebook.guesses[id] is none
      else => after.notebook.guesses[id] == before.notebook.guesses[id]
    }
  }
}

// The pick starts on the last clam of the player's lane, and each arrow moves it one step.
spec fn pick_follows_the_arrows(before: App, button: Button, after: App) -> Bool {
  if after.notebook.picked is some(to) {
    if before.notebook.picked is some(from) {
      has_moved(from, button, to)
    } else {
      to.lane == after.game.tide.now.home.lane and to.index == last_place_in(to.lane)
    }
  }
}

// The seven lanes count from 0, at the top of the page.
const bottom_lane = 6

// The index of the clam that's furthest downstream. The lanes hold three and four clams by turns.
spec fn last_place_in(lane: Int) -> Int {
  if lane is 1 | 3 | 5 { 3 } else { 2 }
}

// Nothing wraps around.
spec fn has_moved(from: Place, button: Button, to: Place) -> Bool {
  last_place = last_place_in(to.lane)
  match button {
    :left => to.lane == from.lane and to.index == max(from.index - 1, 0)
    :right => to.lane == from.lane and to.index == min(from.index + 1, last_place)
    :up => to.lane == max(from.lane - 1, 0) and to.index == min(from.index, last_place)
    :down => to.lane == min(from.lane + 1, bottom_lane) and to.index == min(from.index, last_place)
    else => to == from
  }
}

// Which screen the player is on, and what they can do there. Nothing here knows about the terminal.
import ./bed { Place }
import ./clam { ClamId, Temperament, Tick }
import ./false_alarms
import ./game { Ending, Game }
import ./notebook { Notebook }
import ./player { Move }
import ./replay { Replay }
import ./snaps
import ./tide { Tide }

part holding

pub type Screen = title | waiting | feeding | results(Replay) | replay(Replay) | game_over(Ending)

pub type App {
  pub readonly game: Game,

  // While the notebook is open, this is the screen that closing it returns to.
  pub readonly screen: Screen,
  pub readonly notebook: Notebook = Notebook.new(),

  // When Space was last pressed, counting from the key that began or resumed the tide.
  last_space: Tick? = none,
}
  claim suits(@screen, @game.tide)
  claim if @screen is :results(playback) | :replay(playback) {
    playback.alarms == false_alarms.find(@game.tide)
  }

  // Nothing is running behind the notebook.
  claim if @notebook.is_open() { is_at_rest(@screen) }

spec fn is_at_rest(screen: Screen) -> Bool {
  screen is :waiting | :results(_) or (screen is :replay(playback) and not playback.is_playing)
}

// Only a running tide is played. Only a finished one is revealed, and by its own replay.
spec fn suits(screen: Screen, current: Tide) -> Bool {
  match screen {
    :title | :waiting | :feeding => current.outcome() is none
    :results(playback) | :replay(playback) =>
      current.outcome() is not none and playback.last_tick == current.now.tick
    :game_over(_) => current.outcome() is not none
  }
}

// What each of these means depends on the screen.
pub type Button =
  | space
  | enter
  | up
  | down
  | left
  | right
  | pause
  | sit_out
  | new_river
  | notebook
  | guess(Temperament)
  | rub_out

pub const tick_time = 200ms
const replay_tick_time = 100ms
const seek_ticks = 5

// A terminal can't tell a held key from fast taps, so Space counts as held until this many ticks
// have run without it.
const release_ticks = 2

pub fn App.new(seed: u64) -> App { App { game: Game.new(seed), screen: :title } }

// The keys that README.md lists for the shell.
spec fn move_for(button: Button, state: App) -> Move? {
  now = state.game.tide.now
  is_too_soon = state.last_space is some(last) and now.tick < last + 2
  match (button, now.player.shell) {
    (:up, _) => :open
    (:space, :shut) if not is_too_soon => :open
    (:down, _) | (:space, _) => :close
    else => none
  }
}

// s works in a tide that's running or paused, once its food has been eaten, but not in the
// notebook.
spec fn sits_out(button: Button, state: App) -> Bool {
  button is :sit_out
    and state.screen is :waiting | :feeding
    and not state.notebook.is_open()
    and state.game.tide.now.player.food >= state.game.tide.level.food_needed
}

// It's the same screen at the same tick, and stopped if it was running.
spec fn is_paused(before: Screen, after: Screen) -> Bool {
  match before {
    :feeding => after is :waiting
    :replay(playing) =>
      after is :replay(paused) and paused.tick == playing.tick and not paused.is_playing
    else => after == before
  }
}

spec fn last_index(lane: Int) -> Int {
  if lane is 1 | 3 | 5 { 3 } else { 2 }
}

// Nothing wraps around.
spec fn has_moved(from: Place, button: Button, to: Place) -> Bool {
  match button {
    :left => to.lane == from.lane and to.index == max(from.index - 1, 0)
    :right => to.lane == from.lane and to.index == min(from.index + 1, last_index(to.lane))
    :up => to.lane == max(from.lane - 1, 0) and to.index == min(from.index, last_index(to.lane))
    :down => to.lane == min(from.lane + 1, 6) and to.index == min(from.index, last_index(to.lane))
    else => to == from
  }
}

pub fn App.press(edit self, button: Button) {
  // A key moves the shell, sits out a tide, begins one once the last has ended, or leaves the game
  // alone.
  claim if (old @screen) is :feeding and move_for(button, old self) is some(move) {
    tide.has_made(old @game.tide, move, @game.tide)
  } else if sits_out(button, old self) {
    tide.has_sat_out(old @game.tide, @game.tide)
  } else if (old @screen) is :replay(_) | :game_over(_) and @screen is :waiting {
    @game.tide.is_unplayed()
  } else {
    identical(@game, old @game)
  }

  // s goes straight to the results, or does nothing at all.
  claim if sits_out(button, old self) {
    @screen is :results(playback) and playback.tick == 0 and playback.is_playing
  } else if button is :sit_out {
    identical(self, old self)
  }

  // No button starves the player, and sitting out can't harm one who's already shut.
  claim if @game.tide.outcome() == :starved { (old @game.tide).outcome() == :starved }
  claim if sits_out(button, old self) and (old @game.tide.now.player.shell) is :shut {
    @game.tide.outcome() == :fed and @game.tide.health() == (old @game.tide).health()
  }

  // Sitting out, like any button in a tide, leaves the river as it's planned, now and later.
  claim if (old @screen) is :waiting | :feeding { game.is_same_river(old @game, @game) }

  // Only asking for a new river leaves a game's last screen. That button does nothing anywhere
  // else, so it can't have been meant for an earlier screen.
  claim if (old @screen) is :game_over(_) and button is :new_river {
    @screen is :waiting and @game.tide.level is :neap
  } else if (old @screen) is :game_over(_) or button is :new_river {
    identical(self, old self)
  }

  // The last screen has given its river away, so no button leads from there to the same one.
  claim if (old @screen) is :game_over(_) and @screen is not :game_over(_) {
    @game.seed != old @game.seed
  }

  // No button removes a mark, until a new river starts them and the score from nothing. The score
  // gains just what a closing shell eats as the player sits out.
  claim if (old @screen) is :game_over(_) and button is :new_river {
    @game.total_food() == 0 and @game.known_jumpy.is_empty()
  } else {
    eaten = @game.tide.now.player.food - old @game.tide.now.player.food
    @game.total_food()
        == (old @game).total_food() + (if sits_out(button, old self) { eaten } else { 0 })
      and every id in old @game.known_jumpy { @game.known_jumpy.has(id) }
  }

  // However soon it follows another, Space starts to close an open shell.
  claim if (old @screen) is :feeding
      and button is :space
      and (old @game.tide.now.player.shell) is :open {
    @game.tide.now.player.shell == :closing(4)
  }

  // Every Space during a tide counts as the last one, and so does one that begins or resumes it,
  // but none from before that.
  claim if @screen is :feeding {
    if button is :space {
      @last_space == @game.tide.now.tick
    } else if (old @screen) is not :feeding {
      @last_space is none
    } else {
      @last_space == old @last_space
    }
  }

  // A new mark or a pause during a tide could give the water away.
  claim if sits_out(button, old self) {
    @game.known_jumpy == old @game.known_jumpy
  } else if (old @screen) is :feeding {
    @game.known_jumpy == old @game.known_jumpy
      and @screen == if button is :pause | :notebook { Screen.waiting } else { Screen.feeding }
  }

  // Sitting out counts the whole tide's snaps. No other button changes a count, until a new river
  // starts them all from nothing.
  claim if (old @screen) is :game_over(_) and button is :new_river {
    every tally in @game.tallies { tally.foul + tally.gritty + tally.clean == 0 }
  } else if sits_out(button, old self) {
    snaps.has_added(old @game.tallies, @game.tide, @game.tallies)
  } else {
    @game.tallies == old @game.tallies
  }

  // Using the notebook changes nothing in the game.
  claim if (old @notebook).is_open() or button is :notebook | :guess(_) | :rub_out {
    identical(@game, old @game)
  }

  // Only Tab opens or closes it, and it pauses what was running.
  claim if (old @notebook).is_open() {
    @notebook.is_open() == (button is not :notebook) and @screen == old @screen
  } else if button is :notebook and (old @screen) is not :title | :game_over(_) {
    @notebook.is_open() and is_paused(old @screen, @screen)
  } else {
    not @notebook.is_open()
  }

  // Elsewhere, the notebook's buttons do nothing.
  claim if not (old @notebook).is_open()
      and not @notebook.is_open()
      and button is :notebook | :guess(_) | :rub_out {
    identical(self, old self)
  }

  // Only the picked clam's guess changes, and only as it's asked to, until a new river clears all.
  claim every id: ClamId {
    is_picked = (old @notebook.picked) is some(place) and place.id() == id
    match button {
      :guess(kind) if is_picked => @notebook.guesses[id] == kind
      :rub_out if is_picked => @notebook.guesses[id] is none
      :new_river if (old @screen) is :game_over(_) => @notebook.guesses[id] is none
      else => @notebook.guesses[id] == (old @notebook.guesses)[id]
    }
  }

  // It opens on the last clam of the player's lane, and each arrow moves the pick one step.
  claim if @notebook.picked is some(to) {
    if (old @notebook.picked) is some(from) {
      has_moved(from, button, to)
    } else {
      to.lane == @game.tide.now.home.lane and to.index == last_index(to.lane)
    }
  }

  if @notebook.is_open() { return @press_in_notebook(button) }
  if button is :notebook { return @open_notebook() }
  if button is :sit_out { return @sit_out() }
  match @screen {
    :title => if button is :enter | :space { @screen = :waiting }
    :waiting => if button is :enter | :space | :pause {
      @screen = :feeding
      @last_space = if button is :space { @game.tide.now.tick } else { none }
    }
    :feeding => @press_while_feeding(button)

    // Space does nothing here, since it may have been meant for the shell as the tide ended.
    :results(playback) => if button is :enter { @screen = :replay(playback) }
    :replay(_) => @press_in_replay(button)

    // Enter does nothing here, since it may have been meant for the results or the replay.
    :game_over(_) => if button is :new_river {
      self = App { game: @game.another(), screen: :waiting }
    }
  }
}

fn App.press_while_feeding(edit self, button: Button) {
  proved require @screen is :feeding

  match button {
    :space => {
      wants_open = @game.tide.now.player.shell is :shut and not @is_space_held()
      @game.make(if wants_open { :open } else { :close })
      @last_space = @game.tide.now.tick
    }
    :down => @game.make(:close)
    :up => @game.make(:open)
    :pause => @screen = :waiting
    :enter | :left | :right | :sit_out | :new_river | :notebook | :guess(_) | :rub_out => {}
  }
}

fn App.is_space_held(self) -> Bool {
  @last_space is some(last) and @game.tide.now.tick - last < release_ticks
}

fn App.sit_out(edit self) {
  proved require not @notebook.is_open()

  if @screen is :waiting | :feeding and @game.tide.has_eaten_enough() {
    @game.sit_out()
    @screen = :results(Replay.new(@game.tide))
  }
}

fn App.press_in_replay(edit self, button: Button) {
  proved require not @notebook.is_open()

  :replay(playback) = edit @screen else panic("the replay is on the screen")
  match button {
    :space | :pause => playback.play_or_pause()
    :left => playback.seek(-seek_ticks)
    :right => playback.seek(seek_ticks)
    :up => playback.go_to_previous_alarm()
    :down => playback.go_to_next_alarm()
    :enter => @leave_replay()
    :sit_out | :new_river | :notebook | :guess(_) | :rub_out => {}
  }
}

fn App.leave_replay(edit self) {
  proved require not @notebook.is_open()

  if @game.ending() is some(ending) {
    @screen = :game_over(ending)
  } else {
    @game.begin_next_tide()
    @screen = :waiting
  }
}

fn App.open_notebook(edit self) {
  match edit @screen {
    :title | :game_over(_) => return
    :feeding => @screen = :waiting
    :replay(playback) => playback.pause()

    // The results' replay hasn't begun, and still plays when it does.
    :waiting | :results(_) => {}
  }

  @notebook.open(@game.tide.now.home.lane)
}

fn App.press_in_notebook(edit self, button: Button) {
  match button {
    :notebook => @notebook.close()
    :left => @notebook.move_along(-1)
    :right => @notebook.move_along(1)
    :up => @notebook.move_across(-1)
    :down => @notebook.move_across(1)
    :guess(kind) => @notebook.write(kind)
    :rub_out => @notebook.write(none)
    :space | :enter | :pause | :sit_out | :new_river => {}
  }
}

// Returns how often to call `tick`, or none if nothing is moving.
pub fn App.tick_period(self) -> Duration? {
  claim if @screen is :feeding { result == 200ms }

  match @screen {
    :feeding => tick_time
    :replay(playback) if playback.is_playing => replay_tick_time
    else => none
  }
}

pub fn App.tick(edit self) {
  claim if (old @screen) is :feeding {
    tide.has_stepped(old @game.tide, @game.tide)
  } else {
    identical(@game, old @game)
  }

  claim @last_space == old @last_space
  claim game.is_same_river(old @game, @game)

  // The score gains just what the player eats.
  claim @game.total_food() - (old @game).total_food()
    == @game.tide.now.player.food - old @game.tide.now.player.food

  // The clock neither marks a clam nor changes the screen until the tide has ended.
  claim @game.known_jumpy == old @game.known_jumpy
  claim if @game.tide.outcome() is none { @screen == old @screen }

  // Nor does it ever take the score off the screen.
  claim if (old @screen) is :game_over(_) { @screen == old @screen }

  // A tide's snaps are counted by the tick that ends it, and by no other.
  claim if (old @screen) is :feeding and @screen is :results(_) {
    snaps.has_added(old @game.tallies, @game.tide, @game.tallies)
  } else {
    @game.tallies == old @game.tallies
  }

  claim if (old @screen) is :feeding {
    (@screen is :results(_)) == (@game.tide.outcome() is not none)
  }

  // The clock never touches the notebook, and moves nothing while that's open.
  claim @notebook == old @notebook
  claim if @notebook.is_open() { identical(self, old self) }

  if @notebook.is_open() { return }
  if edit @screen is :replay(playback) { return playback.seek(1) }
  if @screen is :feeding {
    @game.step()
    if @game.tide.outcome() is not none { @screen = :results(Replay.new(@game.tide)) }
  }
}

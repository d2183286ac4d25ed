// Which screen the player is on, and what they can do there. Nothing here knows about the terminal.
import ./bed { Place }
import ./clam { ClamId, Temperament, Tick }
import ./false_alarms
import ./game { Ending, Game }
import ./notebook { Notebook }
import ./player { Move }
import ./replay { Replay }
import ./snaps
import ./tide { Tide }

part holding, press_rules

pub type Screen =
  | title

  // The tide is standing still, because it either hasn't begun or is paused. The same keys start it
  // in both cases, and its screen says "Paused." only once a tick has run.
  | waiting
  | feeding
  | results(Replay)
  | replay(Replay)
  | game_over(Ending)

pub type App {
  pub readonly game: Game,

  // While the notebook is open, this is the screen that closing it returns to.
  pub readonly screen: Screen,
  pub readonly notebook: Notebook = Notebook.new(),

  // When Space was last pressed, counting from the key that began or resumed the tide.
  last_space: Tick? = none,
}
  claim suits(@screen, @game.tide)
  claim if @screen is :results(playback) | :replay(playback) {
    playback.alarms == false_alarms.find(@game.tide)
  }

  // Nothing is running behind the notebook.
  claim if @notebook.is_open() { is_at_rest(@screen) }

spec fn is_at_rest(screen: Screen) -> Bool {
  screen is :waiting | :results(_) or (screen is :replay(playback) and not playback.is_playing)
}

// Only a running tide is played. Only a finished one is revealed, and by its own replay.
spec fn suits(screen: Screen, current: Tide) -> Bool {
  match screen {
    :title | :waiting | :feeding => current.outcome() is none
    :results(playback) | :replay(playback) =>
      current.outcome() is not none and playback.last_tick == current.now.tick
    :game_over(_) => current.outcome() is not none
  }
}

// What each of these means depends on the screen.
pub type Button =
  | space
  | enter
  | up
  | down
  | left
  | right
  | pause
  | sit_out
  | new_river
  | notebook
  | guess(Temperament)
  | rub_out

pub const tick_time = 200ms
const replay_tick_time = 100ms
const seek_ticks = 5

// A terminal can't tell a held key from fast taps, so Space counts as held until this many ticks
// have run without it.
const release_ticks = 2

pub fn App.new(seed: u64) -> App { App { game: Game.new(seed), screen: :title } }

// press_rules.stet spells out each of these claims, under the same headings.
pub fn App.press(edit self, button: Button) {
  // The game as a whole
  claim changes_the_game_only_as_asked(old self, button, self)
  claim keeps_the_river(old self, self)
  claim gives_no_water_away(old self, button, self)

  // The shell and Space
  claim space_closes_an_open_shell(old self, button, self)
  claim remembers_the_last_space(old self, button, self)

  // Sitting out
  claim sitting_out_shows_the_results(old self, button, self)
  claim never_starves(old self, self)
  claim sitting_out_shut_is_safe(old self, button, self)

  // A new river
  claim only_n_leaves_the_last_screen(old self, button, self)
  claim never_deals_the_same_river(old self, self)

  // The score, the marks and the counts
  claim keeps_the_score_and_marks(old self, button, self)
  claim keeps_the_counts(old self, button, self)

  // The notebook
  claim notebook_leaves_the_game_alone(old self, button, self)
  claim only_tab_opens_the_notebook(old self, button, self)
  claim notebook_keys_do_nothing_elsewhere(old self, button, self)
  claim changes_only_the_picked_guess(old self, button, self)
  claim pick_follows_the_arrows(old self, button, self)

  if @notebook.is_open() { return @press_in_notebook(button) }
  if button is :notebook { return @open_notebook() }
  if button is :sit_out { return @sit_out() }
  match @screen {
    :title => if button is :enter | :space { @screen = :waiting }
    :waiting => if button is :enter | :space | :pause {
      @screen = :feeding
      @last_space = if button is :space { @game.tide.now.tick } else { none }
    }
    :feeding => @press_while_feeding(button)

    // Space does nothing here, since it may have been meant for the shell as the tide ended.
    :results(playback) => if button is :enter { @screen = :replay(playback) }
    :replay(_) => @press_in_replay(button)

    // Enter does nothing here, since it may have been meant for the results or the replay.
    :game_over(_) => if button is :new_river {
      self = App { game: @game.another(), screen: :waiting }
    }
  }
}

fn App.press_while_feeding(edit self, button: Button) {
  proved require @screen is :feeding

  match button {
    :space => {
      wants_open = @game.tide.now.player.shell is :shut and not @is_space_held()
      @game.make(if wants_open { :open } else { :close })
      @last_space = @game.tide.now.tick
    }
    :down => @game.make(:close)
    :up => @game.make(:open)
    :pause => @screen = :waiting
    :enter | :left | :right | :sit_out | :new_river | :notebook | :guess(_) | :rub_out => {}
  }
}

fn App.is_space_held(self) -> Bool {
  @last_space is some(last) and @game.tide.now.tick - last < release_ticks
}

fn App.sit_out(edit self) {
  proved require not @notebook.is_open()

  if @screen is :waiting | :feeding and @game.tide.has_eaten_enough() {
    @game.sit_out()
    @screen = :results(Replay.new(@game.tide))
  }
}

fn App.press_in_replay(edit self, button: Button) {
  proved require not @notebook.is_open()

  :replay(playback) = edit @screen else panic("the replay is on the screen")
  match button {
    :space | :pause => playback.play_or_pause()
    :left => playback.seek(-seek_ticks)
    :right => playback.seek(seek_ticks)
    :up => playback.go_to_previous_alarm()
    :down => playback.go_to_next_alarm()
    :enter => @leave_replay()
    :sit_out | :new_river | :notebook | :guess(_) | :rub_out => {}
  }
}

fn App.leave_replay(edit self) {
  proved require not @notebook.is_open()

  if @game.ending() is some(ending) {
    @screen = :game_over(ending)
  } else {
    @game.begin_next_tide()
    @screen = :waiting
  }
}

fn App.open_notebook(edit self) {
  match edit @screen {
    :title | :game_over(_) => return
    :feeding => @screen = :waiting
    :replay(playback) => playback.pause()

    // The results' replay hasn't begun, and still plays when it does.
    :waiting | :results(_) => {}
  }

  @notebook.open(@game.tide.now.home.lane)
}

fn App.press_in_notebook(edit self, button: Button) {
  match button {
    :notebook => @notebook.close()
    :left => @notebook.move_along(-1)
    :right => @notebook.move_along(1)
    :up => @notebook.move_across(-1)
    :down => @notebook.move_across(1)
    :guess(kind) => @notebook.write(kind)
    :rub_out => @notebook.write(none)
    :space | :enter | :pause | :sit_out | :new_river => {}
  }
}

// Returns how often to call `tick`, or none if nothing is moving.
pub fn App.tick_period(self) -> Duration? {
  claim if @screen is :feeding { result == 200ms }

  match @screen {
    :feeding => tick_time
    :replay(playback) if playback.is_playing => replay_tick_time
    else => none
  }
}

pub fn App.tick(edit self) {
  claim if (old @screen) is :feeding {
    tide.has_stepped(old @game.tide, @game.tide)
  } else {
    identical(@game, old @game)
  }

  claim @last_space == old @last_space
  claim game.is_same_river(old @game, @game)

  // The score gains just what the player eats.
  claim @game.total_food() - (old @game).total_food()
    == @game.tide.now.player.food - old @game.tide.now.player.food

  // The clock neither marks a clam nor changes the screen until the tide has ended.
  claim @game.known_jumpy == old @game.known_jumpy
  claim if @game.tide.outcome() is none { @screen == old @screen }

  // Nor does it ever take the score off the screen.
  claim if (old @screen) is :game_over(_) { @screen == old @screen }

  // A tide's snaps are counted by the tick that ends it, and by no other.
  claim if (old @screen) is :feeding and @screen is :results(_) {
    snaps.has_added(old @game.tallies, @game.tide, @game.tallies)
  } else {
    @game.tallies == old @game.tallies
  }

  claim if (old @screen) is :feeding {
    (@screen is :results(_)) == (@game.tide.outcome() is not none)
  }

  // The clock never touches the notebook, and moves nothing while that's open.
  claim @notebook == old @notebook
  claim if @notebook.is_open() { identical(self, old self) }

  if @notebook.is_open() { return }
  if edit @screen is :replay(playback) { return playback.seek(1) }
  if @screen is :feeding {
    @game.step()
    if @game.tide.outcome() is not none { @screen = :results(Replay.new(@game.tide)) }
  }
}

// Connects the keys and the clock to the app, and shows the page for its screen.
import extra/term_ui as ui
import extra/tui
import ./app { App, Button }
import ./feeding_view
import ./notebook_view
import ./page { Page }
import ./replay_view
import ./results_view
import ./senses { Senses }
import ./title_view

const buttons: List<(tui.Key, Button)> = [
  (:char(' '), :space),
  (:enter, :enter),
  (:up, :up),
  (:down, :down),
  (:left, :left),
  (:right, :right),
  (:char('p'), :pause),
  (:char('s'), :sit_out),
  (:char('n'), :new_river),
  (:tab, :notebook),
  (:char('r'), :guess(:reliable)),
  (:char('j'), :guess(:jumpy)),
  (:char('c'), :guess(:copycat)),
  (:char('x'), :rub_out),
]

// This runs again after every key or timer, so the state may change only inside a handler, or in a
// way that's harmless to repeat.
pub fn show(edit state: App, size: (Int, Int), is_caught_up: Bool) {
  has_room = fits_the_page(size)
  read_keys(edit state, has_room)
  if has_room {
    run_the_clock(edit state, is_caught_up)
    draw_page(state)
  } else {
    pause_the_tide(edit state)
    ask_for_room()
  }
}

// The size comes from `show`'s caller, since `ui.with_size` would still give the old one to a key
// or a tick that came with a resize.
fn fits_the_page(size: (Int, Int)) -> Bool {
  (columns, rows) = size
  columns >= page.width and rows >= page.height
}

fn read_keys(edit state: App, has_room: Bool) {
  if is_pressed(:char('q')) { ui.quit() }

  // A key is offered only if the last frame asked for it, so this asks even if there's no room.
  for (key, button) in buttons {
    if is_pressed(key) and has_room { state.press(button) }
  }
}

// A letter counts in either case, so that Caps Lock changes nothing.
fn is_pressed(key: tui.Key) -> Bool {
  ui.is_pressed(key)
    or (key is :char(letter) and letter is 'a'..='z' and ui.is_pressed(:char(letter.upper_ascii())))
}

// The clock keeps its beat, but the river misses any that comes while the terminal is behind.
fn run_the_clock(edit state: App, is_caught_up: Bool) {
  if state.tick_period() is some(period) and ui.every("tick", period) and is_caught_up {
    state.tick()
  }
}

fn pause_the_tide(edit state: App) {
  if state.screen is :feeding { state.press(:pause) }
}

fn ask_for_room() {
  ui.text(
    "The river needs {page.width} columns and {page.height} rows, and waits until it has them. Press q to quit."
  )
}

fn draw_page(state: App) {
  ui.canvas((edit frame) => page_for(state).center_on(edit frame))
}

pub fn page_for(state: App) -> Page {
  guesses = state.notebook.guesses
  if state.notebook.picked is some(picked) {
    return notebook_view.show(Senses.new(state.game), guesses, picked)
  }

  match state.screen {
    :title => title_view.show()
    :waiting => feeding_view.waiting(Senses.new(state.game), guesses)
    :feeding => feeding_view.feeding(Senses.new(state.game), guesses)
    :results(playback) => results_view.tide_results(state.game.tide, playback.alarms)
    :replay(playback) => replay_view.show(state.game.tide, playback)
    :game_over(ending) => results_view.game_results(state.game, guesses, ending)
  }
}

// Until a tide ends, the water can't change a character or a color of the page, except by shutting
// a shell or by being swallowed.
pub proof fn hides_the_water(a: App, b: App) {
  require a.screen == b.screen and a.notebook == b.notebook and a.game.tide.outcome() is none
  require senses.are_alike(a.game, b.game)

  claim if page_for(a) returns one and page_for(b) returns other { identical(one, other) }

  // App's claim rules out the screens that reveal a tide.
  prove a.screen is :title | :waiting | :feeding

  senses.nothing_else_is_sensed(a.game, b.game)
}

// The notebook shows nothing but the finished tides' counts and marks, the player's own guesses and
// pick, and which tide and lane they're in. The water, shells and temperaments may all differ.
pub proof fn notebook_knows_no_more(a: App, b: App) {
  require a.notebook == b.notebook and a.notebook.is_open()
  require a.game.tallies == b.game.tallies and a.game.known_jumpy == b.game.known_jumpy
  require a.game.tide.level == b.game.tide.level and a.game.tide.now.home == b.game.tide.now.home

  claim if page_for(a) returns one and page_for(b) returns other { identical(one, other) }
}

// Plays the game by its keys, with no terminal, and reads its screen.
import extra/term_ui as ui
import extra/tui
import ../app { App }
import ../bed
import ../clam
import ../view
import ./keys { repeats_a_second }

pub data Sitting { state: App, session: ui.Session, size: (Int, Int) }

pub fn Sitting.new(seed: u64 = 1) -> Sitting { Sitting.of(App.new(seed), (80, 24)) }

// Takes up a game where it is, on a fresh terminal of this size.
pub fn Sitting.of(take state: App, size: (Int, Int)) -> Sitting {
  var sitting = Sitting { state, session: ui.Session.new(size), size }
  _ = sitting.frame()
  sitting
}

// The first tide has just begun.
pub fn Sitting.feeding(seed: u64 = 1) -> Sitting {
  var sitting = Sitting.new(seed)
  sitting.press("\r\r")
  sitting
}

// The player stayed open all through the first tide, and its replay has just begun.
pub fn Sitting.replaying() -> Sitting {
  var sitting = Sitting.feeding()
  sitting.wait(250)
  sitting.press("\r")
  sitting
}

pub fn Sitting.press(edit self, keys: Str) {
  @session.send_keys(keys)
  _ = @frame()
}

pub fn Sitting.wait(edit self, ticks: Int) {
  for _ in 0..ticks {
    @session.advance(200ms)
    _ = @frame()
  }
}

// Lets the tide run until this many of its ticks have, and then presses the keys.
pub fn Sitting.press_after(edit self, tick: Int, keys: Str) {
  @wait(tick - @state.game.tide.now.tick)
  @press(keys)
}

// A tick that falls due between two repeats reaches the game together with the second.
pub fn Sitting.hold(edit self, key: Str, repeats: Int = 1) {
  for _ in 0..repeats {
    @press(key)
    @session.advance(1s / repeats_a_second)
  }
}

pub fn Sitting.resize(edit self, size: (Int, Int)) {
  @size = size
  @session.resize(size)
}

pub fn Sitting.frame(edit self) -> tui.Frame {
  @session.render((edit provider) => with ui.View = edit provider {
    view.show(edit @state, @size, is_caught_up: true)
  })
}

pub fn Sitting.shows(edit self, text: Str) -> Bool { @frame().text().contains(text) }

pub fn Sitting.key_line(edit self) -> Text { "{@frame().text().lines()[23].trim()}" }

// The name, with its signs, that the notebook has in brackets.
pub fn Sitting.picked(edit self) -> Text {
  (_, rest) = @frame().text().cut('[')
  "{(rest else panic("no clam is picked")).cut(']').0}"
}

const brackets = ascii_set("[]")

// Reads the notebook lane by lane, as in "Dot! ▒3 :1 ~0".
pub fn Sitting.entries(edit self) -> List<Text> {
  expect @shows("Notebook")
  @frame().text().lines()[2..16].chunks(2).list().flat_map(rows => {
    titles = rows[0].words().filter(word => word != "YOU").map(word => word.trim_chars(brackets))
    counts = rows[1].words().list().chunks(3).map(signs => signs.join(" "))
    expect titles.size == counts.size
    List.filled_by(titles.size, index => "{titles[index]} {counts[index]}")
  })
}

pub fn Sitting.has_entries(edit self, wanted: [Str]) -> Bool {
  entries = @entries()
  wanted.all(entry => entries.has(entry))
}

pub const blank_entries = List.filled_by(clam.count, id => "{bed.name(id)} ▒0 :0 ~0")

// A fake terminal that takes its output late, and ways to play the real game on it.
import tasks
import extra/tui
import ../app { App }
import ../main { run_on_screen }
import ./keys { repeats_a_second }

with main

// Times count from the start of the test.
pub data Freeze { from: Duration, until: Duration }

// A piece of output, and when the game offered it and the terminal had taken it all.
pub data Drawing { offered: Duration, taken: Duration, bytes: List<u8> }

pub shared port Drawings = Record { add, all }
pub type Record { drawings: List<Drawing> = [] }

pub fn Record.new() -> Record { Record {} }

fn Record.add(edit self, take drawing: Drawing) { @drawings.push(drawing) }

fn Record.all(self) -> List<Drawing> { @drawings }

// It has no buffer. It keeps up unless it's frozen or has a rate, in bytes a second.
pub data SlowOutput { start: MonotonicTime, freezes: List<Freeze>, rate: Int? }

pub SlowOutput is Stdout {
  fn write(self, _data: [u8]) {}

  fn flush(self) -> Stdout.flush { :done }

  fn write_unbuffered(self, data: [u8], _more_ms: Int) -> Stdout.write_unbuffered {
    offered = Clock.monotonic() - @start
    var taken = offered
    if @rate is some(rate) { taken = taken + Duration.from_ms(data.size * 1000 / rate) }
    for freeze in @freezes {
      if freeze.from <= taken < freeze.until { taken = freeze.until }
    }

    if taken > offered and tasks.sleep(taken - offered) is not :woke { return :canceled }
    Drawings.add(Drawing { offered, taken, bytes: data })
    :done
  }
}

// What the terminal showed at that time.
pub fn screen_at(time: Duration) -> Text {
  var pane = tui.Pane.new(80, 24, 0)
  for drawing in Drawings.all() {
    if drawing.taken <= time { _ = pane.push(drawing.bytes) }
  }

  pane.frame(0).text()
}

// Just after this many ticks, if the terminal has kept up. The tide begins at one second.
pub fn after_tick(tick: Int) -> Duration { 1010ms + 200ms * tick }

pub fn freeze(from: Duration, length: Duration) -> Freeze { Freeze { from, until: from + length } }

pub fn resize(time: Duration, rows: Int) {
  Terminal.after(time, 80, rows)
  Signals.after(time, :winch)
}

pub fn hold(key: Str, from: Duration, until: Duration) {
  repeats = (until - from).ms() * repeats_a_second / 1000
  for repeat in 0..repeats { Stdin.after(from + 1s * repeat / repeats_a_second, key) }
}

// Plays the first tide of seed 3 with the keys that have been scheduled, and quits at `end`.
pub fn play_until(end: Duration, freezes: [Freeze] = [], rate: Int? = none) -> App {
  run_as_written()
  Stdin.after(1s, "\r\r")
  Stdin.after(end + 10ms, "q")
  var app = App.new(3)
  with Stdout = SlowOutput { start: Clock.monotonic(), freezes, rate } {
    expect run_on_screen(edit app) is :quit
  }

  app
}

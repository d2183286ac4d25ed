// A fake terminal that takes its output late, for tests that run the real main.
import tasks
import extra/tui

// Times count from the start of the test.
pub data Freeze { from: Duration, until: Duration }

// A piece of output, and when the game offered it and the terminal had taken it all.
pub data Drawing { offered: Duration, taken: Duration, bytes: List<u8> }

pub shared port Drawings = Record { add, all }
pub type Record { drawings: List<Drawing> = [] }

pub fn Record.new() -> Record { Record {} }

fn Record.add(edit self, take drawing: Drawing) { @drawings.push(drawing) }

fn Record.all(self) -> List<Drawing> { @drawings }

// It has no buffer. It keeps up unless it's frozen or has a rate, in bytes a second.
pub data SlowOutput { start: MonotonicTime, freezes: List<Freeze>, rate: Int? }

pub SlowOutput is Stdout {
  fn write(self, _data: [u8]) {}

  fn flush(self) -> Stdout.flush { :done }

  fn write_unbuffered(self, data: [u8], _more_ms: Int) -> Stdout.write_unbuffered {
    offered = Clock.monotonic() - @start
    var taken = offered
    if @rate is some(rate) { taken = taken + Duration.from_ms(data.size * 1000 / rate) }
    for freeze in @freezes {
      if freeze.from <= taken < freeze.until { taken = freeze.until }
    }

    if taken > offered and tasks.sleep(taken - offered) is not :woke { return :canceled }
    Drawings.add(Drawing { offered, taken, bytes: data })
    :done
  }
}

// What the terminal showed at that time.
pub fn screen_at(time: Duration) -> Text {
  var pane = tui.Pane.new(80, 24, 0)
  for drawing in Drawings.all() {
    if drawing.taken <= time { _ = pane.push(drawing.bytes) }
  }

  pane.frame(0).text()
}

// Lets the river wait for a terminal that's slow to take what's drawn.
//
// While a draw waits, extra/term_ui reads neither keys nor resizes, but its timers go on. So
// `Listener` saves what the player does meanwhile and hands it over in order, and
// `Backlog.is_caught_up` says whether a beat of the clock may move the river.
import colors { ColorSupport }
import screen_io { ScreenIo }
import tasks

pub shared port Backlog = Saved {
  is_caught_up,
  size,
  fall_behind,
  add_keys,
  add_resize,
  hand_over,
  take_repaint,
}

type Input = byte(u8) | resize((Int, Int))

// `behind` has the terminal's size as of the inputs that have been handed over.
type Pace = keeping_up | behind((Int, Int)) | caught_up(MonotonicTime)

pub type Saved {
  pace: Pace = :keeping_up,
  inputs: Deque<Input> = Deque(),
  last_key: MonotonicTime? = none,
  needs_repaint: Bool = false,
}

pub fn Saved.new() -> Saved { Saved {} }

// A beat that fell due during a wait comes as soon as that's over. It's dropped too, or the next
// could follow it so closely that a held Space would seem to have been let go.
const settling_time = 10ms

// extra/term_ui reads Esc and a key that follows within this time as Alt and that key.
const alt_time = 50ms
const escape: u8 = 0x1b

fn Saved.is_caught_up(self) -> Bool {
  match @pace {
    :keeping_up => true
    :behind(_) => false
    :caught_up(since) => Clock.monotonic() - since >= settling_time
  }
}

fn Saved.size(self) -> (Int, Int)? {
  if @pace is :behind(size) { size } else { none }
}

fn Saved.fall_behind(edit self, size: (Int, Int)) {
  if @pace is not :behind(_) { @pace = :behind(size) }
}

fn Saved.add_keys(edit self, bytes: [u8]) {
  // Esc does nothing by itself, and handed over with a later key, it would swallow that.
  now = Clock.monotonic()
  if @inputs.last() == Input.byte(escape) and @last_key is some(then) and now - then > alt_time {
    _ = @inputs.pop_back()
  }

  for byte in bytes { @inputs.push_back(:byte(byte)) }
  @last_key = now
}

fn Saved.add_resize(edit self, size: (Int, Int)) { @inputs.push_back(:resize(size)) }

// Hands over the next resize, for which there are no bytes, or else the keys before it. Returns
// none once nothing is left.
fn Saved.hand_over(edit self, max_bytes: Size) -> List<u8>? {
  if @inputs.is_empty() {
    if @pace is :behind(_) { @pace = :caught_up(Clock.monotonic()) }
    return none
  }

  var bytes = List<u8>()
  if @inputs[0] is :resize(size) {
    (@pace, @needs_repaint) = (:behind(size), true)
    _ = @inputs.pop_front()
    return bytes
  }

  while bytes.size < max_bytes and @inputs.first() is some(:byte(byte)) {
    bytes.push(byte)
    _ = @inputs.pop_front()
  }

  bytes
}

fn Saved.take_repaint(edit self) -> Bool { replace(edit @needs_repaint, false) }

// Stands between extra/term_ui and the ScreenIo that surrounds it.
pub data Listener {}

pub Listener is ScreenIo {
  fn size(self) -> (Int, Int) { Backlog.size() else ScreenIo.size() }

  fn draw(self, text: Str) -> ScreenIo.draw { tasks.race(() => ScreenIo.draw(text), listen).0 }

  // The library calls this only once it has handled all that it was given before.
  fn read(self, max_bytes: Size) -> ScreenIo.read {
    if Backlog.hand_over(max_bytes) is some(bytes) {
      :bytes(bytes)
    } else {
      ScreenIo.read(max_bytes)
    }
  }

  fn wait_for_resize(self) -> ScreenIo.wait_for_resize {
    if Backlog.take_repaint() { return :resized }
    match ScreenIo.wait_for_resize() {
      :resized => {
        // A new resize takes its turn behind what's still being handed over.
        if Backlog.size() is not none { Backlog.add_resize(ScreenIo.size()) }
        :resized
      }
      other => other
    }
  }

  fn palette(self) -> ColorSupport { ScreenIo.palette() }

  fn is_full_screen(self) -> Bool { ScreenIo.is_full_screen() }

  fn hold(self) { ScreenIo.hold() }

  fn release(self) { ScreenIo.release() }

  fn write(self, text: Str) { ScreenIo.write(text) }

  fn suspend(self) -> ScreenIo.suspend { ScreenIo.suspend() }
}

// Saves keys and resizes until it's canceled. A terminal that keeps up cancels it in its sleep.
fn listen() {
  if tasks.sleep(1ms) is not :woke { return }
  while not tasks.is_canceled() {
    Backlog.fall_behind(ScreenIo.size())
    (resize, keys) = tasks.race(() => ScreenIo.wait_for_resize(), () => ScreenIo.read(4096))
    if resize is :resized { Backlog.add_resize(ScreenIo.size()) }
    if keys is :bytes(bytes) { Backlog.add_keys(bytes) }

    // The library finds this out for itself, after the draw.
    if keys is :closed { _ = tasks.sleep(forever) }
  }
}

// Lets the river wait for a terminal that's slow to take what's drawn.
//
// While a draw waits, extra/term_ui reads neither keys nor resizes, but its timers go on. So two
// things are added, which `main.run_on_screen` puts in place:
// - `Listener` stands between the library and the terminal. It saves what the player does during a
//   draw, and afterward hands that to the library, in order.
// - `Backlog` is where it's saved. That's a port, so that the view can ask it whether the river may
//   move, and `BacklogState` is the value behind the port.
import screen_io { ScreenIo }
import tasks

pub shared port Backlog = BacklogState {
  is_caught_up,
  is_behind,
  size_while_behind,
  fall_behind,
  add_keys,
  add_resize,
  hand_over,
  take_pending_resize,
}

// Columns and rows.
type TerminalSize = (Int, Int)

type Input = byte(u8) | resize(TerminalSize)

// The game is `behind` from when a draw has to wait until all that was saved has been handed over.
type Pace = keeping_up | behind(TerminalSize) | caught_up(since: MonotonicTime)

type Handover = keys(List<u8>) | resize | nothing_left

pub type BacklogState {
  pace: Pace = :keeping_up,
  inputs: Deque<Input> = Deque(),
  last_key_time: MonotonicTime? = none,

  // A resize has been handed over, and the library hasn't yet been told to redraw for it.
  has_pending_resize: Bool = false,
}

pub fn BacklogState.new() -> BacklogState { BacklogState {} }

// A beat that fell due during a wait comes as soon as that's over. It's dropped too, or the next
// could follow it so closely that a held Space would seem to have been let go.
const settling_time = 10ms

// Whether a beat of the clock may move the river.
fn BacklogState.is_caught_up(self) -> Bool {
  match @pace {
    :keeping_up => true
    :behind(_) => false
    :caught_up(since) => Clock.monotonic() - since >= settling_time
  }
}

fn BacklogState.is_behind(self) -> Bool { @pace is :behind(_) }

// The terminal's size as of the inputs that have been handed over, so that each key goes by the
// size at which it was pressed.
fn BacklogState.size_while_behind(self) -> TerminalSize? {
  if @pace is :behind(size) { size } else { none }
}

fn BacklogState.fall_behind(edit self, size: TerminalSize) {
  if not @is_behind() { @pace = :behind(size) }
}

fn BacklogState.add_keys(edit self, bytes: [u8]) {
  now = Clock.monotonic()
  @drop_lone_escape(now)
  for byte in bytes { @inputs.push_back(:byte(byte)) }
  @last_key_time = now
}

// extra/term_ui reads Esc and a key that follows within this time as Alt and that key.
const alt_time = 50ms
const escape: u8 = 0x1b

// Esc does nothing by itself, but handed over together with a later key, it would swallow that.
fn BacklogState.drop_lone_escape(edit self, now: MonotonicTime) {
  is_too_late_for_alt = @last_key_time is some(then) and now - then > alt_time
  if @inputs.last() == Input.byte(escape) and is_too_late_for_alt { _ = @inputs.pop_back() }
}

fn BacklogState.add_resize(edit self, size: TerminalSize) { @inputs.push_back(:resize(size)) }

// Hands over the next resize, or else the keys before it. Finding nothing left ends the lag.
fn BacklogState.hand_over(edit self, max_bytes: Size) -> Handover {
  match @inputs.first() {
    some(:byte(_)) => :keys(@take_keys(max_bytes))
    some(:resize(size)) => {
      _ = @inputs.pop_front()
      (@pace, @has_pending_resize) = (:behind(size), true)
      :resize
    }
    none => {
      if @is_behind() { @pace = :caught_up(Clock.monotonic()) }
      :nothing_left
    }
  }
}

fn BacklogState.take_keys(edit self, max_bytes: Size) -> List<u8> {
  var bytes = List<u8>()
  while bytes.size < max_bytes and @inputs.first() is some(:byte(byte)) {
    bytes.push(byte)
    _ = @inputs.pop_front()
  }

  bytes
}

// Returns true once, after `hand_over` has returned a resize.
fn BacklogState.take_pending_resize(edit self) -> Bool { replace(edit @has_pending_resize, false) }

// The library's ScreenIo. Inside these methods, `ScreenIo` is the terminal's own.
pub data Listener {}

pub Listener is ScreenIo {
  forward palette, is_full_screen, hold, release, write, suspend

  fn size(self) -> TerminalSize { Backlog.size_while_behind() else ScreenIo.size() }

  fn draw(self, text: Str) -> ScreenIo.draw { tasks.race(() => ScreenIo.draw(text), listen).0 }

  // The library calls this only once it has handled all that it was given before.
  fn read(self, max_bytes: Size) -> ScreenIo.read {
    match Backlog.hand_over(max_bytes) {
      :keys(bytes) => :bytes(bytes)

      // A read can't report a resize. So it ends with no keys, and `wait_for_resize` reports it.
      :resize => :bytes([])
      :nothing_left => ScreenIo.read(max_bytes)
    }
  }

  fn wait_for_resize(self) -> ScreenIo.wait_for_resize {
    if Backlog.take_pending_resize() { return :resized }
    match ScreenIo.wait_for_resize() {
      :resized => {
        // A new resize takes its turn behind what's still being handed over.
        if Backlog.is_behind() { Backlog.add_resize(ScreenIo.size()) }
        :resized
      }
      other => other
    }
  }
}

// A draw that's done within this time hasn't lagged.
const prompt_draw_time = 1ms

// Keys beyond this many bytes are left for the next read.
const bytes_per_read = 4096

// Saves keys and resizes until the draw that it races is done, which cancels it.
fn listen() {
  if tasks.sleep(prompt_draw_time) is not :woke { return }
  while not tasks.is_canceled() {
    Backlog.fall_behind(ScreenIo.size())
    (resize, keys) =
      tasks.race(() => ScreenIo.wait_for_resize(), () => ScreenIo.read(bytes_per_read))
    if resize is :resized { Backlog.add_resize(ScreenIo.size()) }
    if keys is :bytes(bytes) { Backlog.add_keys(bytes) }

    // The library finds this out for itself, after the draw.
    if keys is :closed { _ = tasks.sleep(forever) }
  }
}

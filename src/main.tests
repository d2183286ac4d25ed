// These tests run the real main on a fake terminal. Time is simulated, so waiting takes no time.
import sim
import sockets { FakeSignals }
import system { FakeEnv, FakeLog, FakeStdin, FakeStdout }
import unix { FakeTerminal }
import extra/tui
import ./test_helpers/keys { down, up }
import ./test_helpers/slow_terminal { Drawings, Freeze, SlowOutput, screen_at }

with Drawings = slow_terminal.Record.new(),
  Env = FakeEnv.new(),
  Log = FakeLog.new(),
  Signals = FakeSignals.new(),
  Stdin = FakeStdin { input: [], stays_open: true },
  Stdout, Console = FakeStdout.new(),
  Terminal = FakeTerminal.new()

test "q quits, and the terminal is put back" {
  // If the q were lost, the program would rightly keep running.
  run_as_written()
  Stdin.after(1s, "\r")
  Stdin.after(2s, "q")
  expect main() == 0 and Terminal.mode is :normal
  expect Stdout.out.contains("LAST CLAM OPEN")
}

test "Ctrl-C isn't a success" {
  run_as_written()
  Stdin.after(1s, "\x03")
  expect main() == 130
}

test "the terminal is put back after SIGTERM" {
  run_as_written()  // If the signal were lost, the program would rightly keep running.
  Signals.after(1s, :term)
  _ = main()
  expect Terminal.mode is :normal and Signals.exit_signal == :term
}

test "it says so if there's no terminal" {
  Terminal.attached = false
  expect main() == 1 and Log.lines.any(line => line.contains("can't use the terminal"))
}

test "--seed chooses the river" with Env = FakeEnv { vars: Map(), arguments: ["--seed", "4242"] } {
  run_as_written()
  Stdin.after(1s, "\r\r ")
  Stdin.after(60s, "\r\r")
  Stdin.after(61s, "q")
  expect main() == 0 and Stdout.out.contains("4242")
}

test "the first hint is the same with or without color" {
  has_color = each(true, false)
  vars: Map<Text, Text> =
    Map.of_pairs([("TERM", "xterm-256color"), ("NO_COLOR", if has_color { "" } else { "1" })])
  with Env = FakeEnv { vars } {
    run_as_written()
    Stdin.after(1s, "\r")
    Stdin.after(2s, "q")
    expect main() == 0
  }

  expect Stdout.out.contains("48;5;") == has_color
  expect Stdout.out.contains("The water in your own lane is coming to you. Watch who shuts in it.")
}

// Just after this many ticks, if the terminal has kept up. The tide begins at one second.
fn after_tick(tick: Int) -> Duration { 1010ms + 200ms * tick }

fn freeze(from: Duration, length: Duration) -> Freeze { Freeze { from, until: from + length } }

// Plays the first tide of seed 3 with the keys that have been scheduled, and quits at `end`.
fn play_until(end: Duration, freezes: [Freeze] = [], rate: Int? = none) -> App {
  run_as_written()
  Stdin.after(1s, "\r\r")
  Stdin.after(end + 10ms, "q")
  var app = App.new(3)
  with Stdout = SlowOutput { start: Clock.monotonic(), freezes, rate } {
    expect run_on_screen(edit app) is :quit
  }

  app
}

// Space repeats 30 times a second.
fn hold_space(from: Duration, until: Duration) {
  for repeat in 0..(until - from).ms() * 30 / 1000 { Stdin.after(from + 1s * repeat / 30, " ") }
}

fn shows_at(time: Duration, texts: [Str]) -> Bool {
  shown = screen_at(time)
  texts.all(text => shown.contains(text))
}

fn food_at(time: Duration) -> Int {
  screen_at(time).lines()[19].words().list()[2].to_int() else panic("the food isn't shown")
}

test "a key that's pressed in a freeze takes effect before the river moves again" {
  (key, status, food) =
    each((" ", "Shut tight", " 41 of"), (down, "Shut tight", " 41 of"), ("p", "Paused.", " 37 of"))
  Stdin.after(after_tick(36) + 900ms, key)
  end = after_tick(36) + 6s
  _ = play_until(end, [freeze(after_tick(36), 3s)])
  expect shows_at(end, [status, food, "40 of 40"])
}

test "the river waits through a long freeze, and then goes on by itself at the usual pace" {
  _ = play_until(62s, [freeze(after_tick(20), 10s)])
  thaw = after_tick(20) + 10s
  expect shows_at(thaw + 500ms, ["Open and feeding", "40 of 40"])

  // Half a second holds two or three ticks.
  expect food_at(thaw) == 21 and food_at(thaw + 500ms) is 23 | 24
  expect food_at(thaw + 2500ms) == food_at(thaw + 500ms) + 10
  expect shows_at(62s, ["Food   232,", "Harm   18,"])
}

test "a held Space keeps the shell shut through a freeze" {
  length = each(1s, 3s)
  end = after_tick(61) + length
  hold_space(after_tick(30), end)
  app = play_until(end, [freeze(after_tick(30) + 2800ms, length)])
  expect app.game.tide.now.tick >= 60
  expect shows_at(end, ["Shut tight", " 34 of 120", "40 of 40"])
}

test "a held Space keeps the shell shut all tide on a terminal that's always slow" {
  set_time_limit(120s)  // It handles some 3,000 repeats.
  hold_space(1010ms, 110s)
  _ = play_until(110s, rate: each(25_000, 20_000))
  expect shows_at(110s, ["Food   4,", "Harm   0,"])
}

test "a tide takes 50 seconds on a terminal that keeps up, whatever key is held" {
  set_time_limit(120s)  // It handles some 1,500 repeats.
  (key, rate) = each((" ", none), (down, some(100_000)))
  for repeat in 0..1500 { Stdin.after(1010ms + 1s * repeat / 30, key) }
  _ = play_until(52s, rate: rate)
  expect shows_at(50_950ms, ["1s left"]) and shows_at(51_100ms, ["Food   4,"])
}

test "a key that's drawn just before a tick doesn't hold the tick back" {
  sim.set_max_delay(0ms)  // A terminal that keeps up takes a drawing with no wait at all.
  for tick in 1..=30 {
    Stdin.after(1s + 200ms * tick - 2ms, if tick % 5 == 0 { up } else { down })
  }

  expect play_until(after_tick(30)).game.tide.now.tick == 30
}

test "an Esc in a freeze doesn't swallow a later Space" {
  Stdin.after(after_tick(36) + 500ms, "\x1b")
  Stdin.after(after_tick(36) + 900ms, " ")
  end = after_tick(36) + 6s
  _ = play_until(end, [freeze(after_tick(36), 3s)])
  expect shows_at(end, ["Shut tight", " 41 of", "40 of 40"])
}

test "a signal ends the game while the terminal is frozen" {
  Signals.after(after_tick(10), :term)
  run_as_written()
  Stdin.after(1s, "\r\r")
  start = Clock.monotonic()
  with Stdout = SlowOutput { start, freezes: [freeze(after_tick(5), 60s)], rate: none } {
    _ = main()
  }

  expect Clock.monotonic() - start < 4s
  expect Terminal.mode is :normal and Signals.exit_signal == :term
}

fn resize(time: Duration, rows: Int) {
  Terminal.after(time, 80, rows)
  Signals.after(time, :winch)
}

test "a key or a tick that comes together with a resize goes by the new size" {
  sim.set_max_delay(0ms)
  resize(1600ms, 23)
  resize(2s, 24)
  Stdin.after(2s, "\r")
  app = play_until(2100ms)
  expect app.game.tide.now.tick == 2 and app.screen is :feeding
}

type Action = space | close | open | pause | enter | shrink | restore | freeze(u8)

table key_for(action: Action) -> Str {
  :space => " "
  :close => down
  :open  => up
  :pause => "p"
  :enter => "\r"
  else   => ""
}

// The game as it would be if each action took effect at once, and the river moved only when told.
type Model { app: App, rows: Int = 24 }

fn Model.act(edit self, action: Action) {
  if action is :shrink { @rows = 23 }
  if action is :restore { @rows = 24 }
  _ = @screen(key_for(action))
}

fn Model.screen(edit self, keys: Str = "") -> Text {
  var session = ui.Session.new((80, @rows))
  _ = @render(edit session)
  session.send_keys(keys)
  @render(edit session).text()
}

fn Model.render(edit self, edit session: ui.Session) -> tui.Frame {
  session.render((edit provider) => with ui.View = edit provider {
    view.show(edit @app, (80, @rows), is_caught_up: true)
  })
}

// The model ticks whenever the game has drawn what the model's next tick would. So the two end
// alike only if every tick was drawn, and came after all that the player had done by then, in
// order.
fn modeled(take actions: Deque<(Duration, Action)>, margin: Duration) -> App {
  var model = Model { app: App.new(3) }, pane = tui.Pane.new(80, 24, 0), last_tick = 1s
  _ = model.screen("\r\r")
  for drawing in Drawings.all() {
    while actions.first() is some((at, action)) and at + margin <= drawing.offered {
      model.act(action)
      _ = actions.pop_front()
    }

    _ = pane.push(drawing.bytes)
    var ticked = copy model
    ticked.app.tick()
    if model.app.screen is :feeding and ticked.screen() == pane.frame(0).text() {
      expect drawing.offered - last_tick >= 200ms  // It never catches up.
      (model, last_tick) = (ticked, drawing.offered)
    }
  }

  for (_, action) in actions { model.act(action) }
  model.app
}

type Steps = List<(u8, Action)> where it.size <= 12
type Rate = Int where 10_000 <= it <= 100_000

test "however the terminal lags, all that the player has done counts before the river moves" (
  steps: Steps,
  rate: Rate?,
) {
  set_time_limit(120s)
  sim.set_max_delay(0ms)  // A tick is timed by its drawing, so that has to be offered at once.
  var time = 1s, actions = Deque<(Duration, Action)>(), freezes = List<Freeze>()
  for (delay, action) in steps + [(u8(0), Action.restore)] {
    time = time + 3ms * (1 + Int(delay))
    actions.push_back((time, action))
    match action {
      :freeze(length) => freezes.push(freeze(time, 5ms * Int(length)))
      :shrink => resize(time, 23)
      :restore => resize(time, 24)
      else => Stdin.after(time, key_for(action))
    }
  }

  played = play_until(time + 2s, freezes, rate)

  // What comes in the same millisecond as a tick may count before it or after it.
  expect [0ms, 1ms].any(margin => {
    expected = modeled(actions, margin)
    played.screen == expected.screen and played.game.tide == expected.game.tide
  })
}

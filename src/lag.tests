// The game on a terminal that freezes or is slow. lag_model.tests tries generated lags.
import sim
import system { FakeEnv }
import ./main
import ./test_helpers/keys { down, up }
import ./test_helpers/slow_terminal {
  Drawings, Freeze, SlowOutput, after_tick, freeze, hold, play_until, resize, screen_at,
}

with main
with Drawings = slow_terminal.Record.new()

fn shows_at(time: Duration, texts: [Str]) -> Bool {
  shown = screen_at(time)
  texts.all(text => shown.contains(text))
}

fn food_at(time: Duration) -> Int {
  screen_at(time).lines()[19].words().list()[2].to_int() else panic("the food isn't shown")
}

test "a key that's pressed in a freeze takes effect before the river moves again" {
  (key, status, food) =
    each((" ", "Shut tight", " 41 of"), (down, "Shut tight", " 41 of"), ("p", "Paused.", " 37 of"))
  Stdin.after(after_tick(36) + 900ms, key)
  end = after_tick(36) + 6s
  _ = play_until(end, [freeze(after_tick(36), 3s)])
  expect shows_at(end, [status, food, "40 of 40"])
}

test "an Esc in a freeze doesn't swallow a later Space" {
  Stdin.after(after_tick(36) + 500ms, "\x1b")
  Stdin.after(after_tick(36) + 900ms, " ")
  end = after_tick(36) + 6s
  _ = play_until(end, [freeze(after_tick(36), 3s)])
  expect shows_at(end, ["Shut tight", " 41 of", "40 of 40"])
}

test "the river waits through a long freeze, and then goes on by itself at the usual pace" {
  _ = play_until(62s, [freeze(after_tick(20), 10s)])
  thaw = after_tick(20) + 10s
  expect shows_at(thaw + 500ms, ["Open and feeding", "40 of 40"])

  // Half a second holds two or three ticks.
  expect food_at(thaw) == 21 and food_at(thaw + 500ms) is 23 | 24
  expect food_at(thaw + 2500ms) == food_at(thaw + 500ms) + 10
  expect shows_at(62s, ["Food   232,", "Harm   18,"])
}

// How far the replay has got, in milliseconds. It has to be playing.
fn replayed_at(time: Duration) -> Int {
  (_, rest) = screen_at(time).cut_text("Replay at ")
  seconds = (rest else panic("no replay is playing")).cut('s').0
  100 * (seconds.replace(".", "").to_int() else panic("the replay's time isn't shown"))
}

test "a replay waits for a terminal that's frozen or too small, and then goes on by itself" {
  Stdin.after(after_tick(127), "s\r")
  stop = after_tick(127) + 2010ms
  var freezes = List<Freeze>()
  if each(true, false) {
    freezes.push(freeze(stop, 5s))
  } else {
    resize(stop, 23)
    resize(stop + 5s, 24)
  }

  _ = play_until(stop + 7s, freezes)
  expect replayed_at(stop - 1ms) == 4000
  soon_after = replayed_at(stop + 5500ms)
  expect 4000 < soon_after <= 6000
  expect 1800 <= replayed_at(stop + 6500ms) - soon_after <= 2200
}

test "a held Space keeps the shell shut through a freeze" {
  length = each(1s, 3s)
  end = after_tick(61) + length
  hold(" ", after_tick(30), end)
  app = play_until(end, [freeze(after_tick(30) + 2800ms, length)])
  expect app.game.tide.now.tick >= 60
  expect shows_at(end, ["Shut tight", " 34 of 120", "40 of 40"])
}

test "a held Space keeps the shell shut all tide on a terminal that's always slow" {
  set_time_limit(120s)  // It handles some 3,000 repeats.
  hold(" ", 1010ms, 110s)
  _ = play_until(110s, rate: each(25_000, 20_000))
  expect shows_at(110s, ["Food   4,", "Harm   0,"])
}

test "a tide takes 50 seconds on a terminal that keeps up, whatever key is held" {
  set_time_limit(120s)  // It handles some 1,500 repeats.
  (key, rate) = each((" ", none), (down, some(100_000)))
  hold(key, 1010ms, 51_010ms)
  _ = play_until(52s, rate: rate)
  expect shows_at(50_950ms, ["1s left"]) and shows_at(51_100ms, ["Food   4,"])
}

test "a key that's drawn just before a tick doesn't hold the tick back" {
  sim.set_max_delay(0ms)  // A terminal that keeps up takes a drawing with no wait at all.
  for tick in 1..=30 {
    Stdin.after(1s + 200ms * tick - 2ms, if tick % 5 == 0 { up } else { down })
  }

  expect play_until(after_tick(30)).game.tide.now.tick == 30
}

test "a key or a tick that comes together with a resize goes by the new size" {
  sim.set_max_delay(0ms)
  resize(1600ms, 23)
  resize(2s, 24)
  Stdin.after(2s, "\r")
  app = play_until(2100ms)
  expect app.game.tide.now.tick == 2 and app.screen is :feeding
}

test "a q in a freeze quits once the terminal takes output again" {
  run_as_written()
  Stdin.after(1s, "\r\r")
  Stdin.after(after_tick(20) + 1s, "q")
  start = Clock.monotonic()
  with Env = FakeEnv { vars: Map(), arguments: ["--seed", "3"] },
      Stdout = SlowOutput { start, freezes: [freeze(after_tick(20), 3s)], rate: none } {
    expect main.main() == 0
  }

  expect after_tick(20) + 3s <= Clock.monotonic() - start < after_tick(20) + 3200ms
}

test "a signal ends the game while the terminal is frozen" {
  Signals.after(after_tick(10), :term)
  run_as_written()
  Stdin.after(1s, "\r\r")
  start = Clock.monotonic()
  with Stdout = SlowOutput { start, freezes: [freeze(after_tick(5), 60s)], rate: none } {
    _ = main.main()
  }

  expect Clock.monotonic() - start < 4s
  expect Terminal.mode is :normal and Signals.exit_signal == :term
}

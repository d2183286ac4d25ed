// Compares the game on a terminal that lags in any way with a model that never does.
import sim
import extra/tui
import ./app { App }
import ./main
import ./test_helpers/keys { down, up }
import ./test_helpers/sitting { Sitting }
import ./test_helpers/slow_terminal { Drawings, Freeze, freeze, play_until, resize }

with main
with Drawings = slow_terminal.Record.new()

type Action = space | close | open | pause | enter | shrink | restore | freeze(u8)

table key_for(action: Action) -> Str {
  :space => " "
  :close => down
  :open  => up
  :pause => "p"
  :enter => "\r"
  else   => ""
}

// The game as it would be if each action took effect at once, and the river moved only when told.
type Model { app: App, rows: Int = 24 }

fn Model.act(edit self, action: Action) {
  if action is :shrink { @rows = 23 }
  if action is :restore { @rows = 24 }
  _ = @screen(key_for(action))
}

// Each call has a fresh sitting, whose clock never beats.
fn Model.screen(edit self, keys: Str = "") -> Text {
  var sitting = Sitting.of(@app, (80, @rows))
  sitting.session.send_keys(keys)
  shown = sitting.frame().text()
  @app = sitting.state
  shown
}

// The model ticks whenever the game has drawn what the model's next tick would. So the two end
// alike only if every tick was drawn, and came after all that the player had done by then, in
// order.
fn modeled(take actions: Deque<(Duration, Action)>, margin: Duration) -> App {
  var model = Model { app: App.new(3) }, pane = tui.Pane.new(80, 24, 0), last_tick = 1s
  _ = model.screen("\r\r")
  for drawing in Drawings.all() {
    while actions.first() is some((at, action)) and at + margin <= drawing.offered {
      model.act(action)
      _ = actions.pop_front()
    }

    _ = pane.push(drawing.bytes)
    var ticked = copy model
    ticked.app.tick()
    if model.app.screen is :feeding and ticked.screen() == pane.frame(0).text() {
      expect drawing.offered - last_tick >= 200ms  // It never catches up.
      (model, last_tick) = (ticked, drawing.offered)
    }
  }

  for (_, action) in actions { model.act(action) }
  model.app
}

type Steps = List<(u8, Action)> where it.size <= 12

type Rate = Int where 10_000 <= it <= 100_000

test "however the terminal lags, all that the player has done counts before the river moves" (
  steps: Steps,
  rate: Rate?,
) {
  set_time_limit(120s)
  sim.set_max_delay(0ms)  // A tick is timed by its drawing, so that has to be offered at once.
  var time = 1s, actions = Deque<(Duration, Action)>(), freezes = List<Freeze>()
  for (delay, action) in steps + [(u8(0), Action.restore)] {
    time = time + 3ms * (1 + Int(delay))
    actions.push_back((time, action))
    match action {
      :freeze(length) => freezes.push(freeze(time, 5ms * Int(length)))
      :shrink => resize(time, 23)
      :restore => resize(time, 24)
      else => Stdin.after(time, key_for(action))
    }
  }

  played = play_until(time + 2s, freezes, rate)

  // What comes in the same millisecond as a tick may count before it or after it.
  expect [0ms, 1ms].any(margin => {
    expected = modeled(actions, margin)
    played.screen == expected.screen and played.game.tide == expected.game.tide
  })
}

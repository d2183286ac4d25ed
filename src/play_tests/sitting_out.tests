// Sitting out the rest of a tide with s.
import ../app { App, Button }
import ../test_helpers/keys { down, tab, up }
import ../test_helpers/reading { marked_on }
import ../test_helpers/sitting { Sitting }
import ../view { page_for }

// s isn't listed, and pressing it changes neither the screen nor the tide.
fn Sitting.ignores_s(edit self) -> Bool {
  if @shows("sit out") { return false }
  (shown, now, screen) = (@frame().runs(), @state.game.tide.now, @state.screen)
  @press("s")
  @frame().runs() == shown and @state.game.tide.now == now and @state.screen == screen
}

// The player is shut after tick 130 of the first tide, with just the food that it needs.
fn Sitting.just_fed() -> Sitting {
  var sitting = Sitting.feeding(3)
  sitting.press_after(123, down)
  sitting.wait(7)
  expect sitting.shows("Shut tight") and sitting.shows("120, and that's enough")
  sitting
}

test "s does nothing before a tide, or in one until the player has eaten enough" {
  var sitting = Sitting.new(3)
  expect sitting.ignores_s()
  sitting.press("\r")
  expect sitting.ignores_s()
  sitting.press("\r")
  sitting.wait(100)
  expect sitting.shows("Open and feeding") and sitting.shows(" 93 of 120") and sitting.ignores_s()
  sitting.press("p")
  expect sitting.shows("Paused.") and sitting.ignores_s()
  sitting.press("p")
  sitting.wait(150)
  expect sitting.shows("Food   232,") and sitting.shows("Harm   18,")
}

test "one food short is too little to sit out on" {
  var sitting = Sitting.feeding(3)
  sitting.press_after(122, down)
  sitting.wait(8)
  expect sitting.shows("Shut tight") and sitting.shows("119 of 120") and sitting.ignores_s()
  sitting.press(up)
  sitting.wait(1)
  expect sitting.shows("120, and that's enough")
  expect sitting.key_line() == "Space close   p pause   s sit out   Tab notebook   q quit"
  sitting.press("s")
  expect sitting.shows("you've eaten enough")
}

test "s shows the whole tide's results at once, running or paused, but not from the notebook" {
  var sitting = Sitting.just_fed()
  if each(false, true) {
    sitting.press(tab)
    expect sitting.ignores_s()
    sitting.press(tab)
    expect sitting.shows("Paused.")
    expect sitting.key_line() == "Enter resume   s sit out   Tab notebook   q quit"
  }

  sitting.press("s")
  expect sitting.shows("The tide goes out, and you've eaten enough.")
  expect sitting.shows("Food   120,") and sitting.shows("Harm   7, which leaves 33 health")
  expect sitting.shows("Missed 112 food")
  expect sitting.frame().text().count("started") == 4 and sitting.shows("Mo     started 3 false")
  for name in ["Ada", "Dot", "Opal"] { expect sitting.shows("{name.pad_end(6)} started 1 false") }
}

test "the notebook and the replay cover the part that was sat out" {
  var sitting = Sitting.just_fed()
  sitting.press("s")
  expect sitting.ignores_s()
  sitting.press(tab)
  expect sitting.has_entries(["Dot ▒3 :1 ~0", "Gus ▒0 :0 ~6", "Mo ▒3 :3 ~0"])

  sitting.press("{tab}\r")
  expect sitting.ignores_s()
  sitting.press(down.repeat(6))
  expect sitting.shows("Replay paused at 38.4s")
  expect sitting.shows("38.4s  Mo started a false alarm") and sitting.shows("MO!")
  sitting.press(" ")
  sitting.wait(58)
  expect sitting.shows("Replay paused at 50.0s") and sitting.ignores_s()

  // Each mark is four ticks, so the 32nd is the one with tick 128.
  marks = sitting.frame().text().lines()[19].words().list()[1].char_list()
  expect marks[30] == '■' and marks[31..] == List.filled(32, Char('_'))
  tide = sitting.state.game.tide
  expect tide.was_fed_at(127)
  for tick in 128..=250 { expect tide.scene_at(tick).player.shell is :shut }
}

test "the game goes on as usual from a tide that was sat out, and each tide has its own need" {
  var sitting = Sitting.just_fed()
  sitting.press("s\r\r")
  expect sitting.shows(" 0 of 135 needed") and sitting.shows("33 of 40") and sitting.ignores_s()
  expect marked_on(sitting.state) == "ADMO"
  sitting.press("\r")
  expect sitting.shows("Open and feeding")
  sitting.wait(125)
  expect sitting.shows("125 of 135 needed") and sitting.ignores_s()
  sitting.press_after(138, down)
  sitting.press_after(145, "s")
  expect sitting.shows("Food   135,") and sitting.shows("Harm   7, which leaves 26 health")
  expect sitting.shows("Missed 90 food")
  sitting.press(tab)
  expect sitting.has_entries(["Bo ▒4 :0 ~0", "Dot! ▒8 :1 ~0", "Opal! ▒1 :5 ~0"])

  sitting.press("{tab}\r\r\r{down}")
  for _ in 0..250 {
    expect sitting.state.screen is :feeding and sitting.ignores_s()
    sitting.wait(1)
  }

  expect sitting.shows("You have starved") and sitting.shows("Food   4,") and sitting.ignores_s()
  sitting.press("\r\r")
  expect sitting.shows("You ate 259 food in all.") and sitting.ignores_s()
}

test "s can't hurry the shell, so foul water that's too near still poisons" {
  var sitting = Sitting.feeding(3)
  sitting.wait(250)
  sitting.press("\r\r\r")
  sitting.press_after(169, each("s", "ps", "{down}s"))
  expect sitting.shows("You have been poisoned") and sitting.shows("Food   151,")
  expect sitting.ignores_s()
  sitting.press("\r\r")
  expect sitting.shows("You ate 383 food in all.") and sitting.ignores_s()
}

test "s is listed just when it works, whatever is pressed and when" (
  seed: u64,
  steps: List<(Button, u8)>,
) {
  var state = App.new(seed)
  for (button, ticks) in [(Button.enter, u8(0)), (Button.enter, u8(120))] + steps {
    state.press(button)
    for _ in 0..ticks { state.tick() }
    var pressed = copy state
    pressed.press(:sit_out)
    expect page_for(state).frame.text().contains("s sit out") == (pressed.screen != state.screen)
  }
}

import colors { ColorSupport }
import ./game { Ending }
import ./palette
import ./test_helpers/keys { down, left, right, tab, up }
import ./test_helpers/playing { foresees_foul_water }
import ./test_helpers/reading { as_shown, marked_on }
import ./test_helpers/sitting { Sitting, blank_entries }

fn words_on(state: App) -> List<Text> {
  page_for(state).frame.text().lower_ascii().words().map(word => "{word}")
}

fn with_notebook(take state: App) -> App {
  state.press(:notebook)
  state
}

const a_guess: List<Button> = [:notebook, :guess(:jumpy), :notebook]

// `hides_the_water` stops at the page, so this checks that nothing is added on the way out.
test "all through a tide, paused or not, the terminal shows the page and none of the water's colors" {
  water_colors = [palette.foul, palette.foul_depths, palette.grit, palette.grit_depths]
  var sitting = Sitting.feeding()
  sitting.press(each(up, down))
  while sitting.state.screen is :feeding {
    for _ in ["pause", "resume"] {
      sitting.session.send_keys("p")
      rows = sitting.frame().runs()
      expect rows == page_for(sitting.state).frame.runs()
      for row in rows {
        expect not row.any(
          run => water_colors.has(run.style.color) or water_colors.has(run.style.background)
        )
      }
    }

    sitting.wait(1)
  }

  expect sitting.state.game.tide.now.tick == 250
}

test "every screen can be drawn, whatever is pressed and when" (
  seed: u64,
  steps: List<(Button, u8)>,
) {
  var state = App.new(seed)
  for (button, ticks) in steps {
    state.press(button)
    for _ in 0..ticks { state.tick() }
    expect page_for(state).frame.text().contains("q quit")
  }
}

test "no character of a whole game fades into its background, however few colors the terminal has" {
  var state = App.new(1), styles = Set<tui.Style>()
  loop {
    for row in page_for(state).frame.runs() + page_for(with_notebook(state)).frame.runs() {
      for run in row {
        if not run.text.is_blank() { styles.add(run.style) }
      }
    }

    if state.screen is :game_over(_) { break }
    if state.screen is :waiting {
      for button in a_guess { state.press(button) }
    }

    if state.tick_period() is none { state.press(:enter) } else { state.tick() }
  }

  for support in [ColorSupport.ansi16, :ansi256, :true_color] {
    for style in styles {
      shown = as_shown(style, support)
      expect shown.color != shown.background
    }
  }
}

// A terminal with no colors shows the same words, so they mustn't rely on one.
test "no screen of a game that's won, starved or poisoned names a color or a shade" {
  ending = each(Ending.all)
  var state = App.new(1), words = Set<Text>()
  loop {
    words.extend(words_on(state))
    if state.screen is :game_over(reached) {
      expect reached == ending
      break
    }

    if state.screen is not :feeding {
      words.extend(words_on(with_notebook(state)))
      state.press(:enter)
      continue
    }

    state.press(:pause)
    words.extend(words_on(state))
    state.press(:pause)
    wants_shut = match ending {
      :survived => foresees_foul_water(state.game.tide)
      :starved => true
      :poisoned => false
    }

    state.press(if wants_shut { :down } else { :up })
    state.tick()
  }

  shades = "color colour shade tint highlight light dark bright dim pale bold faint"
  colors = "black white gray grey red orange yellow green cyan blue purple magenta pink brown"
  for stem in "{shades} {colors}".words() {
    expect words.keys().filter(word => word.starts_with(stem)) == []
  }
}

// s isn't listed, and pressing it changes neither the screen nor the tide.
fn Sitting.ignores_s(edit self) -> Bool {
  if @shows("sit out") { return false }
  (shown, now, screen) = (@frame().runs(), @state.game.tide.now, @state.screen)
  @press("s")
  @frame().runs() == shown and @state.game.tide.now == now and @state.screen == screen
}

// The player is shut after tick 130 of the first tide, with just the food that it needs.
fn Sitting.just_fed() -> Sitting {
  var sitting = Sitting.feeding(3)
  sitting.press_after(123, down)
  sitting.wait(7)
  expect sitting.shows("Shut tight") and sitting.shows("120, and that's enough")
  sitting
}

test "s does nothing before a tide, or in one until the player has eaten enough" {
  var sitting = Sitting.new(3)
  expect sitting.ignores_s()
  sitting.press("\r")
  expect sitting.ignores_s()
  sitting.press("\r")
  sitting.wait(100)
  expect sitting.shows("Open and feeding") and sitting.shows(" 93 of 120") and sitting.ignores_s()
  sitting.press("p")
  expect sitting.shows("Paused.") and sitting.ignores_s()
  sitting.press("p")
  sitting.wait(150)
  expect sitting.shows("Food   232,") and sitting.shows("Harm   18,")
}

test "one food short is too little to sit out on" {
  var sitting = Sitting.feeding(3)
  sitting.press_after(122, down)
  sitting.wait(8)
  expect sitting.shows("Shut tight") and sitting.shows("119 of 120") and sitting.ignores_s()
  sitting.press(up)
  sitting.wait(1)
  expect sitting.shows("120, and that's enough")
  expect sitting.key_line() == "Space close   p pause   s sit out   Tab notebook   q quit"
  sitting.press("s")
  expect sitting.shows("you've eaten enough")
}

test "s shows the whole tide's results at once, running or paused, but not from the notebook" {
  var sitting = Sitting.just_fed()
  if each(false, true) {
    sitting.press(tab)
    expect sitting.ignores_s()
    sitting.press(tab)
    expect sitting.shows("Paused.")
    expect sitting.key_line() == "Enter resume   s sit out   Tab notebook   q quit"
  }

  sitting.press("s")
  expect sitting.shows("The tide goes out, and you've eaten enough.")
  expect sitting.shows("Food   120,") and sitting.shows("Harm   7, which leaves 33 health")
  expect sitting.shows("Missed 112 food")
  expect sitting.frame().text().count("started") == 4 and sitting.shows("Mo     started 3 false")
  for name in ["Ada", "Dot", "Opal"] { expect sitting.shows("{name.pad_end(6)} started 1 false") }
}

test "the notebook and the replay cover the part that was sat out" {
  var sitting = Sitting.just_fed()
  sitting.press("s")
  expect sitting.ignores_s()
  sitting.press(tab)
  expect sitting.has_entries(["Dot ▒3 :1 ~0", "Gus ▒0 :0 ~6", "Mo ▒3 :3 ~0"])

  sitting.press("{tab}\r")
  expect sitting.ignores_s()
  sitting.press(down.repeat(6))
  expect sitting.shows("Replay paused at 38.4s")
  expect sitting.shows("38.4s  Mo started a false alarm") and sitting.shows("MO!")
  sitting.press(" ")
  sitting.wait(58)
  expect sitting.shows("Replay paused at 50.0s") and sitting.ignores_s()

  // Each mark is four ticks, so the 32nd is the one with tick 128.
  marks = sitting.frame().text().lines()[19].words().list()[1].char_list()
  expect marks[30] == '■' and marks[31..] == List.filled(32, Char('_'))
  tide = sitting.state.game.tide
  expect tide.was_fed_at(127)
  for tick in 128..=250 { expect tide.scene_at(tick).player.shell is :shut }
}

test "the game goes on as usual from a tide that was sat out, and each tide has its own need" {
  var sitting = Sitting.just_fed()
  sitting.press("s\r\r")
  expect sitting.shows(" 0 of 135 needed") and sitting.shows("33 of 40") and sitting.ignores_s()
  expect marked_on(sitting.state) == "ADMO"
  sitting.press("\r")
  expect sitting.shows("Open and feeding")
  sitting.wait(125)
  expect sitting.shows("125 of 135 needed") and sitting.ignores_s()
  sitting.press_after(138, down)
  sitting.press_after(145, "s")
  expect sitting.shows("Food   135,") and sitting.shows("Harm   7, which leaves 26 health")
  expect sitting.shows("Missed 90 food")
  sitting.press(tab)
  expect sitting.has_entries(["Bo ▒4 :0 ~0", "Dot! ▒8 :1 ~0", "Opal! ▒1 :5 ~0"])

  sitting.press("{tab}\r\r\r{down}")
  for _ in 0..250 {
    expect sitting.state.screen is :feeding and sitting.ignores_s()
    sitting.wait(1)
  }

  expect sitting.shows("You have starved") and sitting.shows("Food   4,") and sitting.ignores_s()
  sitting.press("\r\r")
  expect sitting.shows("You ate 259 food in all.") and sitting.ignores_s()
}

test "s can't hurry the shell, so foul water that's too near still poisons" {
  var sitting = Sitting.feeding(3)
  sitting.wait(250)
  sitting.press("\r\r\r")
  sitting.press_after(169, each("s", "ps", "{down}s"))
  expect sitting.shows("You have been poisoned") and sitting.shows("Food   151,")
  expect sitting.ignores_s()
  sitting.press("\r\r")
  expect sitting.shows("You ate 383 food in all.") and sitting.ignores_s()
}

test "s is listed just when it works, whatever is pressed and when" (
  seed: u64,
  steps: List<(Button, u8)>,
) {
  var state = App.new(seed)
  for (button, ticks) in [(Button.enter, u8(0)), (Button.enter, u8(120))] + steps {
    state.press(button)
    for _ in 0..ticks { state.tick() }
    var pressed = copy state
    pressed.press(:sit_out)
    expect page_for(state).frame.text().contains("s sit out") == (pressed.screen != state.screen)
  }
}

test "with Caps Lock on, the player can pause, guess, sit out and quit" {
  var sitting = Sitting.feeding(3)
  sitting.press_after(45, "P")
  sitting.wait(15)
  expect sitting.shows("Paused.") and sitting.shows(" 45 of 120") and sitting.shows("40 of 40")
  sitting.press(tab)
  for (key, picked) in [("R", "Gus+"), ("J", "Gus?"), ("C", "Gus="), ("X", "Gus")] {
    sitting.press(key)
    expect sitting.picked() == picked
  }

  sitting.press("{tab}P")
  sitting.press_after(127, "S")
  expect sitting.shows("Food   124,") and sitting.shows("Harm   7,")
  expect sitting.shows("Missed 108 food")
  sitting.press("Q")
  expect sitting.session.has_quit()
}

// Returns the page after a key on a terminal of this size, and whether the key quit.
fn after_key(state: App, size: (Int, Int), key: Str) -> (Text, Bool) {
  var sitting = Sitting { state, session: ui.Session.new(size), size }
  _ = sitting.frame()
  sitting.press(key)
  (page_for(sitting.state).frame.text(), sitting.session.has_quit())
}

test "every capital does just what its small letter does, on every screen and at any size" {
  size = each((80, 24), (80, 23))
  var sitting = Sitting.new(3)

  // Each step leads to another screen, or to a tide in which other keys work.
  for (keys, ticks) in [
    ("", 0),
    ("\r", 0),
    ("\r", 0),
    ("", 127),
    ("p", 0),
    ("{tab}j", 0),
    ("{tab}s", 0),
    ("\r", 0),
    ("\r\r{down}", 250),
    ("\r\r", 0),
  ] {
    sitting.press(keys)
    sitting.wait(ticks)
    for letter in "abcdefghijklmnopqrstuvwxyz".chars {
      expect after_key(sitting.state, size, "{letter}".upper_ascii())
        == after_key(sitting.state, size, "{letter}")
    }
  }

  expect sitting.state.screen is :game_over(_)
}

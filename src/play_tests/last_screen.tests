// How a game ends, and the score that it shows.
import ../app { App }
import ../test_helpers/keys { down, up }
import ../test_helpers/playing { foresees_foul_water, press_arrow }
import ../test_helpers/sitting { Sitting }
import ../view { page_for }

test "a whole game can be won from the keyboard" {
  var sitting = Sitting.feeding()
  while sitting.state.screen is not :game_over(_) {
    if sitting.state.screen is :feeding {
      sitting.press(if foresees_foul_water(sitting.state.game.tide) { down } else { up })
      sitting.wait(1)
    } else {
      sitting.press("\r")
    }
  }

  expect sitting.shows("Storm tide, 5 of 5") and sitting.shows("You are the last clam open!")
}

test "a starved player gets results, a replay, the truth about the bed, and then a new river" {
  var sitting = Sitting.feeding()
  sitting.press(" ")
  sitting.wait(250)
  sitting.press(" ")
  expect sitting.shows("You have starved") and sitting.shows("Food   4, and you needed 120")
  sitting.press("\r")
  expect sitting.shows("Replay at")
  sitting.press("\r")
  expect sitting.shows("You ate 4 food") and sitting.shows("Copycats") and sitting.shows("--seed 1")
  sitting.press("n")
  expect sitting.shows(" 0 of 120 needed") and sitting.state.game.seed != 1
}

test "one Enter too many doesn't lose the score or the seed" {
  var sitting = Sitting.feeding()
  sitting.press(down)
  sitting.wait(250)
  sitting.press("\r".repeat(10))
  expect sitting.shows("You ate 4 food in all.") and sitting.shows("--seed 1")
  expect sitting.key_line() == "n try a new river   q quit"

  sitting.press("n")
  sitting.wait(5)
  expect sitting.shows(" 0 of 120 needed") and sitting.shows("Enter begin")
  (seed, waiting) = (sitting.state.game.seed, sitting.frame().runs())
  sitting.press("n")
  expect sitting.state.game.seed == seed and sitting.frame().runs() == waiting
}

test "the last screen adds up the food of both tides of a player who never closes" {
  var sitting = Sitting.feeding(3)
  sitting.wait(250)
  expect sitting.shows("Food   232,") and sitting.shows("Harm   18,")
  sitting.press("\r\r\r")
  sitting.wait(173)
  expect sitting.shows("You have been poisoned") and sitting.shows("Food   151,")
  expect sitting.state.game.tide.now.tick == 173
  sitting.press("\r\r")
  expect sitting.shows("You ate 383 food in all.")
}

type CarefulTides = Int where 0 <= it <= 5

test "the score that's shown is every tick spent open in good water, however the game ends" (
  seed: u64,
  careful_tides: CarefulTides,
  then_shuts: Bool,
) {
  var state = App.new(seed), eaten = 0
  while state.screen is not :game_over(_) {
    if state.screen is not :feeding {
      state.press(:enter)
      continue
    }

    is_careful = Int(state.game.tide.level) < careful_tides
    wants_shut = if is_careful { foresees_foul_water(state.game.tide) } else { then_shuts }
    press_arrow(edit state, wants_shut)
    was_shut = state.game.tide.now.player.shell is :shut
    state.tick()
    if not was_shut and state.game.tide.now.home_water() is not :foul { eaten += 1 }
  }

  expect page_for(state).frame.text().contains("You ate {eaten} food in all.")
}

// The `!` beside a clam that has started a false alarm.
import ../app { App }
import ../bed
import ../false_alarms
import ../test_helpers/playing { foresees_foul_water, play_on }
import ../test_helpers/reading { marked_on }
import ../test_helpers/sitting { Sitting }

test "after the replay, the next tide waits, with the culprits marked" {
  var sitting = Sitting.replaying()
  culprit = false_alarms.find(sitting.state.game.tide)[0].starter
  sitting.press("\r")
  sitting.wait(3)
  expect sitting.shows("Morning tide, 2 of 5") and sitting.shows(" 0 of 135 needed")
  expect sitting.shows("{bed.initial(culprit)}▆!")
}

test "a clam stays marked all through every later tide, even if it starts no more false alarms" {
  var state = App.new(3)
  for marked in ["", "ADMO", "ADMOS", "ADMOSVX"] {
    while state.screen is not :waiting { state.press(:enter) }
    expect marked_on(state) == marked
    state.press(:enter)
    while state.screen is :feeding {
      expect marked_on(state) == marked
      play_on(edit state, foresees_foul_water)
    }

    if state.game.tide.level is :morning {
      starters = false_alarms.find(state.game.tide).map(alarm => bed.initial(alarm.starter))
      expect not starters.has("A") and not starters.has("D")
    }
  }
}

test "each tide marks just the clams that the replays before it have blamed" (seed: u64) {
  var state = App.new(seed), blamed = Set<Text>()
  while state.screen is not :game_over(_) {
    if state.screen is :waiting { expect marked_on(state) == blamed.keys().sorted().join("") }
    if state.screen is :replay(playback) {
      for alarm in playback.alarms { blamed.add(bed.initial(alarm.starter)) }
    }

    play_on(edit state, foresees_foul_water)
  }

  expect state.game.tide.level is :storm
}

test "the tide after a false alarm says what the marks mean" {
  var sitting = Sitting.feeding(3)
  sitting.press_after(127, "s\r\r")
  expect sitting.shows("You've washed into a new lane. Clams marked ! have cried wolf before.")
  expect sitting.shows("Enter begin")
}

// Watching a replay, and moving through it.
import ../bed
import ../false_alarms
import ../test_helpers/keys { down, left, right, up }
import ../test_helpers/sitting { Sitting }

test "the replay runs at double speed, and can be paused and wound" {
  var sitting = Sitting.replaying()
  expect sitting.shows("Replay at 0.0s")
  sitting.session.advance(100ms)
  expect sitting.shows("Replay at 0.2s")
  sitting.press(" {right}{right}{left}")
  sitting.wait(3)
  expect sitting.shows("Replay paused at 1.2s")
}

test "the replay names the starter of each false alarm" {
  var sitting = Sitting.replaying()
  alarms = false_alarms.find(sitting.state.game.tide)
  expect not alarms.is_empty()
  for index, alarm in alarms {
    if index == 0 or alarms[index - 1].tick < alarm.tick { sitting.press(down) }
    name = bed.name(alarm.starter)
    expect sitting.shows("{name} started a false alarm") and sitting.shows("{name.upper_ascii()}!")
  }
}

test "a poisoned player's tide ends early, and its replay plays to that moment" {
  var sitting = Sitting.replaying()
  while not sitting.shows("You have been poisoned") {
    sitting.press("\r")
    sitting.wait(1)
  }

  sitting.press("\r")
  sitting.wait(250)
  expect sitting.shows("Replay paused")
  expect sitting.state.screen is :replay(playback)
    and playback.tick == sitting.state.game.tide.now.tick
  sitting.press("\r")
  expect sitting.shows("who was poisoned")
}

test "the arrows step between false alarms and stop at the ends, where p starts again" {
  var sitting = Sitting.feeding(3)
  sitting.press_after(127, "s\r{down.repeat(6)}")
  expect sitting.shows("Replay paused at 38.4s")
  sitting.press(up)
  expect sitting.shows("Replay paused at 20.2s")
  lines = sitting.frame().text().lines()
  expect lines[21].contains("19.4s  Dot started") and lines[22].contains("20.2s  Ada started")
  sitting.press(up.repeat(10))
  expect sitting.shows("Replay paused at 10.4s") and sitting.shows("10.4s  Opal started")
  expect sitting.frame().text().count("started a false alarm") == 1
  sitting.press(right.repeat(40))
  expect sitting.shows("Replay paused at 50.0s")
  sitting.press("p")
  expect sitting.shows("Replay at 0.0s")
}

// Tapping and holding Space. small_terminal.tests and lag.tests hold it on a troubled terminal.
import ../test_helpers/keys { down, tab, up }
import ../test_helpers/sitting { Sitting }

test "holding Space protects the player, as holding the down arrow does" {
  set_time_limit(120s)  // It draws the screen for each of some 1,400 repeats.
  key = each(" ", down)
  var sitting = Sitting.feeding(3)
  sitting.wait(5)
  sitting.press(key)
  sitting.wait(2)
  sitting.session.advance(100ms)
  while sitting.state.screen is :feeding { sitting.hold(key) }

  expect sitting.shows("Food   9,") and sitting.shows("Harm   0,")
  expect sitting.shows("Missed 223 food") and sitting.shows("You have starved")
}

test "Space opens the shell two ticks after the last Space, even one that did nothing" {
  var sitting = Sitting.feeding(3)
  for tick in [5, 8, 9, 10] { sitting.press_after(tick, " ") }
  sitting.wait(2)
  expect sitting.shows("Shut tight") and sitting.shows(" 9 of 120")
  sitting.press(" ")
  expect sitting.shows("Open and feeding")
  sitting.wait(1)
  expect sitting.shows(" 10 of 120")
}

test "a quick second Space closes an open shell, and the up arrow never has to wait" {
  var sitting = Sitting.feeding(3)
  sitting.press_after(5, " ")
  sitting.press_after(15, " ")
  expect sitting.shows("Open and feeding")
  sitting.press(" ")
  expect sitting.shows("Closing")
  sitting.wait(4)
  expect sitting.shows("Shut tight") and sitting.shows(" 13 of 120")

  sitting.press("  ")
  for tick in [22, 23] { sitting.press_after(tick, " ") }
  expect sitting.shows("Shut tight") and sitting.shows(" 17 of 120")
  sitting.press(up)
  expect sitting.shows("Open and feeding")
}

test "Spaces before a pause don't count, once Enter or p has ended it" {
  var sitting = Sitting.feeding(3)
  for tick in [5, 8, 9] { sitting.press_after(tick, " ") }
  sitting.press(each("p\r", "pp"))
  expect sitting.shows("Shut tight")
  sitting.press(" ")
  expect sitting.shows("Open and feeding")
  sitting.wait(1)
  expect sitting.shows(" 10 of 120")
}

test "a Space that ends a pause counts as the last Space" {
  var sitting = Sitting.feeding(3)
  sitting.press_after(5, " ")
  sitting.press_after(9, each("p  ", "{tab}{tab}  "))
  sitting.wait(2)
  expect sitting.shows("Shut tight") and sitting.shows(" 9 of 120")
  sitting.press(" ")
  sitting.wait(1)
  expect sitting.shows(" 10 of 120")
}

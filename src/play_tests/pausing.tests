// Pausing a tide with p.
import ../test_helpers/keys { down }
import ../test_helpers/sitting { Sitting }

test "p stops the river" {
  var sitting = Sitting.feeding()
  sitting.wait(2)
  sitting.press("p")
  sitting.wait(10)
  expect sitting.shows("Paused") and sitting.shows(" 2 of 120")
  sitting.press("p")
  sitting.wait(1)
  expect sitting.shows(" 3 of 120")
}

test "a shell doesn't go on closing while the game is paused" {
  var sitting = Sitting.feeding()
  sitting.press("{down}p")
  sitting.wait(10)
  sitting.press(each("p", " ", "\r"))
  sitting.wait(3)
  expect sitting.shows("Closing")
  sitting.wait(1)
  expect sitting.shows("Shut tight") and sitting.shows(" 4 of 120")
}

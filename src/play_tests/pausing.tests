// Pausing a tide with p.
import ../test_helpers/keys { down }
import ../test_helpers/sitting { Sitting }

test "p stops the river" {
  var sitting = Sitting.feeding()
  sitting.wait(2)
  sitting.press("p")
  sitting.wait(10)
  expect sitting.shows("Paused") and sitting.shows(" 2 of 120")
  sitting.press("p")
  sitting.wait(1)
  expect sitting.shows(" 3 of 120")
}

test "a shell doesn't go on closing while the game is paused" {
  var sitting = Sitting.feeding()
  sitting.press("{down}p")
  sitting.wait(10)
  sitting.press(each("p", " ", "\r"))
  sitting.wait(3)
  expect sitting.shows("Closing")
  sitting.wait(1)
  expect sitting.shows("Shut tight") and sitting.shows(" 4 of 120")
}

test "a tide that's paused before its first tick shows its opening hint" {
  var sitting = Sitting.new(3)
  sitting.press("  ")
  expect sitting.shows("Open and feeding.")
  if each(true, false) {
    sitting.press("p")
  } else {
    sitting.resize((80, 23))
    expect sitting.shows("needs 80 columns and 24 rows")
    sitting.resize((80, 24))
  }

  sitting.wait(10)
  expect sitting.shows("The water in your own lane is coming to you. Watch who shuts in it.")
  expect sitting.shows(" 0 of 120") and sitting.shows("Enter begin")
}

// Beginning a tide, and what its screen says as the player feeds.
import ../test_helpers/keys { down }
import ../test_helpers/sitting { Sitting }

test "after the title, the tide waits for the player, and then brings five food a second" {
  var sitting = Sitting.new()
  expect sitting.shows("some are copycats")
  sitting.press("\r")
  sitting.wait(5)
  expect sitting.shows(" 0 of 120 needed") and sitting.shows("50s left")
  sitting.press("\r")
  sitting.wait(5)
  expect sitting.shows(" 5 of 120 needed") and sitting.shows("49s left")
}

test "foul water is felt only through an open shell" {
  is_open = each(true, false)
  var sitting = Sitting.feeding()
  if not is_open { sitting.press(" ") }
  while sitting.state.game.tide.now.home_water() is not :foul { sitting.wait(1) }
  expect sitting.shows("FOUL WATER") == is_open
  expect sitting.shows(if is_open { "39 of 40" } else { "40 of 40" })
}

test "the food meter isn't full while the player would still starve" {
  var sitting = Sitting.feeding(3)
  while not sitting.shows("114 of 120") { sitting.wait(1) }
  sitting.press(down)
  sitting.wait(4)
  expect sitting.shows("Shut tight") and sitting.shows("118 of 120 needed")
  expect sitting.shows("Food    {"■".repeat(39)}·")
}

test "the player is told just while they're the last clam open in their lane" {
  last_open = "You're the last clam open in your lane. Do they know something?"
  (tick, status) =
    each((30, "Open and feeding."), (31, last_open), (32, last_open), (33, "Open and feeding."))
  var sitting = Sitting.feeding(1)
  sitting.wait(tick)
  expect sitting.shows(status)
}

// Closing and opening the shell. space.tests has the rules that are just for Space.
import ../test_helpers/keys { down, left, right, up }
import ../test_helpers/sitting { Sitting }

test "the shell closes slowly and opens at once, by Space or the arrows" {
  (close, open) = each((" ", " "), (down, up))
  var sitting = Sitting.feeding()
  sitting.press(close)
  sitting.wait(3)
  expect sitting.shows("Closing")
  sitting.wait(3)
  expect sitting.shows("Shut tight") and sitting.shows(" 4 of 120")
  sitting.press(open)
  sitting.wait(1)
  expect sitting.shows("Open and feeding") and sitting.shows(" 5 of 120")
}

test "no key hurries a closing shell or holds back the clock" {
  keys = each(" ", up, down, left, right, "\r", "x", "{up}{down}  ")
  var sitting = Sitting.feeding()
  sitting.press(down)
  for _ in 0..8 {
    expect sitting.shows("Closing")
    sitting.press(keys)
    sitting.session.advance(100ms)
  }

  expect sitting.shows("Shut tight") and sitting.shows(" 4 of 120")
  expect sitting.state.game.tide.now.tick == 4
}

test "Space is listed as closing the shell until it's shut, and then as opening it" {
  var sitting = Sitting.feeding(1)
  sitting.press_after(28, down)
  sitting.wait(3)
  expect sitting.shows("Closing...") and sitting.shows("Space close")
  sitting.wait(1)
  expect sitting.shows("Shut tight: safe, and hungry.") and sitting.shows("Space open")
}

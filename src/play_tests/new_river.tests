// Asking for a new river with n.
import ../test_helpers/keys { down, left, right, up }
import ../test_helpers/sitting { Sitting }

// From a tide that's waiting to begin, the player starves and goes on to the last screen.
fn Sitting.starve(edit self) {
  @press("\r{down}")
  @wait(250)
  @press("\r\r")
  expect @shows("who starved")
}

test "n does nothing until the last screen, and there only n and q do anything" {
  var sitting = Sitting.new()
  while sitting.state.screen is not :game_over(_) {
    before = sitting.frame().runs()
    sitting.press("n")
    expect sitting.frame().runs() == before
    sitting.press(if sitting.state.screen is :feeding { down } else { "\r" })
    sitting.wait(25)
  }

  score = sitting.frame().runs()
  typed = List.filled_by(95, index => "{Char(u8(32 + index))}")
  for key in typed + ["\r", "\t", up, down, left, right] {
    if "nqNQ".contains(key) { continue }
    sitting.press(key)
    sitting.wait(1)
    expect sitting.frame().runs() == score and not sitting.session.has_quit()
  }
}

test "n deals another river, even where the next seed drawn is the one that has just ended" {
  var sitting = Sitting.feeding(859838)
  while not sitting.shows("s sit out") { sitting.wait(1) }
  sitting.press("s\r\r")
  sitting.starve()
  expect sitting.shows("--seed 859838")
  sitting.press("n")
  sitting.starve()
  expect sitting.shows("--seed ") and not sitting.shows("--seed 859838")
}

test "n deals the seed that it always has, where that's another river" {
  var sitting = Sitting.new(1)
  sitting.press("\r")
  sitting.starve()
  sitting.press(each("n", "N"))
  sitting.starve()
  expect sitting.shows("--seed 540045")
}

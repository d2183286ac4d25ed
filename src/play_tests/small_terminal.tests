// A terminal that's too small for the page.
import ../app { Button }
import ../test_helpers/keys { down, tab }
import ../test_helpers/sitting { Sitting }
import ../view { page_for }

test "the river waits while the terminal is too small, and is centered in a large one" {
  var sitting = Sitting.feeding()
  sitting.wait(2)
  sitting.resize(each((79, 24), (80, 23)))
  expect sitting.shows("needs 80 columns and 24 rows")
  sitting.wait(10)
  sitting.resize((100, 30))
  expect sitting.shows(" 2 of 120")
  expect sitting.frame().text().lines()[3].starts_with("{" ".repeat(11)}LAST CLAM OPEN")
}

test "q quits however small the terminal is" {
  var sitting = Sitting.new()
  sitting.resize(each((0, 0), (1, 1), (80, 24)))
  sitting.press(each("q", "Q"))
  expect sitting.session.has_quit()
}

test "a terminal that's too small pauses the tide, until the player resumes it" {
  var sitting = Sitting.feeding(3)
  sitting.wait(45)
  sitting.resize(each((80, 23), (79, 24)))
  expect sitting.shows("needs 80 columns and 24 rows")
  sitting.press("p{down}")
  sitting.resize((80, 24))
  for ticks in [0, 15] {
    sitting.wait(ticks)
    expect sitting.shows("Paused.") and sitting.shows(" 45 of 120") and sitting.shows("40 of 40")
  }

  sitting.press("\r")
  sitting.wait(205)
  expect sitting.shows("Food   232,") and sitting.shows("Harm   18,")
}

test "once the terminal has been too small, a tide waits as p leaves it, and other screens stay" (
  seed: u64,
  steps: List<(Button, u8)>,
  size: (u8, u8),
  is_narrow: Bool,
) {
  var sitting = Sitting.feeding(seed)
  for (button, ticks) in steps {
    sitting.state.press(button)
    for _ in 0..ticks { sitting.state.tick() }
  }

  var expected = copy sitting.state
  if expected.screen is :feeding { expected.press(:pause) }

  (columns, rows) = (Int(size.0), Int(size.1))
  sitting.resize(if is_narrow { (columns % 80, rows) } else { (columns, rows % 24) })
  _ = sitting.frame()
  sitting.press(" \rpsn{tab}j{down}")
  sitting.wait(2)
  sitting.resize((80, 24))
  expect sitting.frame().runs() == page_for(expected).frame.runs()
  expect sitting.state.screen == expected.screen and sitting.state.game.tide == expected.game.tide
}

test "a held Space keeps the shell shut when a terminal that was too small grows again" {
  var sitting = Sitting.feeding(3)
  for tick in 5..=10 { sitting.press_after(tick, " ") }
  sitting.resize((79, 24))
  sitting.wait(10)
  sitting.resize((80, 24))
  expect sitting.shows("Paused.")
  for _ in 0..3 {
    sitting.press(" ")
    expect sitting.shows("Shut tight")
  }
}

test "a held Space resumes the tide once there's room again, and keeps the shell shut" {
  var sitting = Sitting.feeding(3)
  sitting.wait(30)
  while sitting.state.game.tide.now.tick < 45 { sitting.hold(" ") }
  sitting.resize((80, 23))
  sitting.hold(" ", repeats: 30)
  sitting.resize((80, 24))
  expect sitting.shows("Paused.")
  sitting.hold(" ")
  expect sitting.shows("Shut tight")
  while sitting.state.game.tide.now.tick < 60 { sitting.hold(" ") }
  expect sitting.shows("Shut tight") and sitting.shows(" 34 of 120") and sitting.shows("40 of 40")
}

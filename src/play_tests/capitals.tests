// Playing with Caps Lock on.
import extra/term_ui as ui
import ../app { App }
import ../test_helpers/keys { down, tab }
import ../test_helpers/sitting { Sitting }
import ../view { page_for }

test "with Caps Lock on, the player can pause, guess, sit out and quit" {
  var sitting = Sitting.feeding(3)
  sitting.press_after(45, "P")
  sitting.wait(15)
  expect sitting.shows("Paused.") and sitting.shows(" 45 of 120") and sitting.shows("40 of 40")
  sitting.press(tab)
  for (key, picked) in [("R", "Gus+"), ("J", "Gus?"), ("C", "Gus="), ("X", "Gus")] {
    sitting.press(key)
    expect sitting.picked() == picked
  }

  sitting.press("{tab}P")
  sitting.press_after(127, "S")
  expect sitting.shows("Food   124,") and sitting.shows("Harm   7,")
  expect sitting.shows("Missed 108 food")
  sitting.press("Q")
  expect sitting.session.has_quit()
}

// Returns the page after a key on a terminal of this size, and whether the key quit.
fn after_key(state: App, size: (Int, Int), key: Str) -> (Text, Bool) {
  var sitting = Sitting.of(state, size)
  sitting.press(key)
  (page_for(sitting.state).frame.text(), sitting.session.has_quit())
}

test "every capital does just what its small letter does, on every screen and at any size" {
  size = each((80, 24), (80, 23))
  var sitting = Sitting.new(3)

  // Each step leads to another screen, or to a tide in which other keys work.
  for (keys, ticks) in [
    ("", 0),
    ("\r", 0),
    ("\r", 0),
    ("", 127),
    ("p", 0),
    ("{tab}j", 0),
    ("{tab}s", 0),
    ("\r", 0),
    ("\r\r{down}", 250),
    ("\r\r", 0),
  ] {
    sitting.press(keys)
    sitting.wait(ticks)
    for letter in "abcdefghijklmnopqrstuvwxyz".chars {
      expect after_key(sitting.state, size, "{letter}".upper_ascii())
        == after_key(sitting.state, size, "{letter}")
    }
  }

  expect sitting.state.screen is :game_over(_)
}

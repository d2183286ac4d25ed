// Guessing a clam's temperament, and where the guess shows.
import ../test_helpers/keys { left, right, tab }
import ../test_helpers/sitting { Sitting, blank_entries }

// Guesses that Gus is a copycat, and that Fay and Dot are reliable.
const three_guesses = "{tab}c{left}jr{left}jx{left}r{tab}"

test "guesses show in the notebook and on the river, in this tide and the next" {
  var sitting = Sitting.new(3)
  sitting.press("\r{three_guesses}")
  for keys in ["", "\rx", "pj", "{tab}{tab}p"] {
    sitting.press(keys)
    expect sitting.shows("G▆=") and sitting.shows("F▆+") and sitting.shows("D▆+")
    expect sitting.frame().text().char_list().count(char => char is '+' | '?' | '=') == 3
  }

  sitting.wait(250)
  expect sitting.shows("Food   232,") and sitting.shows("Harm   18,")
  sitting.press("\r\r")
  expect sitting.shows("D▆!+")
  sitting.press("{tab}j")
  expect sitting.has_entries(["Dot!+ ▒3 :1 ~0", "Fay+ ▒3 :0 ~0", "Gus= ▒0 :0 ~6"])
  expect sitting.picked() == "Ned?"
  expect sitting.shows("r guesses + for reliable") and sitting.shows("j guesses ? for jumpy")
  expect sitting.shows("c guesses = for copycat")
    and sitting.shows("x rub out   Tab close   q quit")
}

test "guesses don't show in the replay" {
  var plain = Sitting.replaying(), guessed = Sitting.replaying()
  plain.press("p")
  guessed.press(three_guesses)
  for _ in 0..50 {
    expect guessed.frame().runs() == plain.frame().runs()
    plain.press(right)
    guessed.press(right)
  }
}

test "the last screen marks the guesses, which earn no food, and a new river forgets them" {
  var sitting = Sitting.new(3)
  sitting.press("\r{three_guesses}\rx")
  sitting.wait(250)
  sitting.press("\r\r\r")
  sitting.wait(173)
  sitting.press("\r\r{tab}")
  expect sitting.shows("You ate 383 food in all.")
  expect sitting.shows("Your guesses: 2 right, 1 wrong, 21 not made.")
  lines = sitting.frame().text().lines().map(line => "{line}")
  for (group, name) in [("Reliable", "Fay+"), ("Jumpy", "Dot+"), ("Copycats", "Gus=")] {
    expect lines.any(line => line.contains(group) and line.words().has(name))
  }

  sitting.press("n{tab}")
  expect sitting.entries() == blank_entries
}

// The example in README.md, step by step.
import ../test_helpers/keys { down, tab }
import ../test_helpers/sitting { Sitting }

test "the first tide in README.md runs as it's shown" {
  var sitting = Sitting.feeding(3)
  sitting.wait(46)
  expect sitting.shows("40 of 40")
  sitting.wait(1)
  expect sitting.shows("FOUL WATER! It burns!")
  sitting.wait(203)
  expect sitting.shows("Food   232, and you needed 120")
  expect sitting.shows("Harm   18, which leaves 22 health")
  sitting.press("\r{down}")
  expect sitting.shows("10.4s  Opal started a false alarm, copied by L P I Q T")
  sitting.press(tab)
  expect sitting.has_entries(["Dot ▒3 :1 ~0"])
  sitting.press("q")
  expect sitting.session.has_quit()
}

test "closing a second before that foul water keeps it out" {
  var sitting = Sitting.feeding(3)
  sitting.press_after(42, " ")
  sitting.wait(18)
  expect sitting.shows("Shut tight") and sitting.shows("40 of 40")
}

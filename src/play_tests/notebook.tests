// Opening the notebook, picking a clam and reading its counts.
import ../snaps
import ../test_helpers/keys { down, left, right, tab, up }
import ../test_helpers/playing { foresees_foul_water, play_on }
import ../test_helpers/sitting { Sitting, blank_entries }

test "the notebook starts blank, laid out like the bed, and says how to read it" {
  var sitting = Sitting.new(3)
  sitting.press("\r{tab}")
  expect sitting.entries() == blank_entries
  lines = sitting.frame().text().lines()
  expect List.filled_by(7, lane => lines[2 + 2 * lane].words().list().join(" ")) == [
    "Ada Bo Cleo",
    "Dot Ed Fay [Gus] YOU",
    "Hal Ida Jo",
    "Kit Lou Mo Ned",
    "Opal Pip Quin",
    "Rex Sal Tam Una",
    "Vic Wes Xan",
  ]

  for words in [
    "▒ foul", ": gritty", "~ clean", "! cried wolf", "only in foul water", "grit too", "any water",
  ] {
    expect sitting.shows(words)
  }
}

test "Tab opens the notebook on just the screens that list it, and comes back to each" {
  var sitting = Sitting.new(), works = List<Bool>()

  // The title, waiting, feeding, paused, the results, the replay at its end, and the last screen.
  for keys in ["", "\r", "\r{down}", "p", "p", "\r", "\r"] {
    sitting.press(keys)
    if sitting.state.screen is :feeding and works.size > 2 { sitting.wait(250) }
    if sitting.state.screen is :replay(_) { sitting.wait(250) }
    (before, was_feeding) = (sitting.frame().runs(), sitting.state.screen is :feeding)
    is_listed = sitting.shows("Tab note")
    expect sitting.shows("q quit")
    sitting.press(tab)
    expect sitting.shows("Notebook") == is_listed and sitting.shows("Tab close") == is_listed
    works.push(is_listed)
    sitting.press(tab)
    if was_feeding { sitting.press("p") }
    expect sitting.frame().runs() == before
  }

  expect works == [false, true, true, true, true, true, false]
}

test "the notebook stops a tide and a closing shell, and doesn't count that tide's snaps" {
  var sitting = Sitting.feeding(3)
  sitting.press_after(58, down)
  sitting.press_after(60, tab)
  so_far = snaps.added(snaps.none_yet, sitting.state.game.tide)
  for id in [3, 10, 14] { expect so_far[id] != snaps.Tally {} }  // Dot, Kit and Opal
  expect sitting.entries() == blank_entries

  sitting.press(" \rpn{up}")
  sitting.wait(10)
  expect sitting.entries() == blank_entries
  sitting.press(tab)
  sitting.wait(10)
  expect sitting.shows("Paused.") and sitting.shows(" 53 of 120") and sitting.shows("33 of 40")
  now = sitting.state.game.tide.now
  expect now.tick == 60 and now.player.shell == :closing(2)

  sitting.press(each("p", " ", "\r"))
  sitting.wait(1)
  expect sitting.shows("Closing")
  sitting.wait(1)
  expect sitting.shows("Shut tight") and sitting.shows(" 55 of 120")
}

test "in the notebook, only its own keys and q do anything" {
  var sitting = Sitting.feeding()
  (ticks, keys) = each((10, ""), (250, ""), (250, "\r"))
  sitting.wait(ticks)
  sitting.press("{keys}{tab}")
  (shown, now, screen) = (sitting.frame().runs(), sitting.state.game.tide.now, sitting.state.screen)
  for key in List.filled_by(95, index => "{Char(u8(32 + index))}") + ["\r"] {
    if "qrjcxQRJCX".contains(key) { continue }
    sitting.press(key)
    sitting.wait(1)
    expect sitting.frame().runs() == shown
    expect sitting.state.screen == screen and sitting.state.game.tide.now == now
  }

  sitting.press("q")
  expect sitting.session.has_quit()
}

test "the arrows pick a clam, and the notebook reopens on the nearest" {
  var sitting = Sitting.new(3)
  sitting.press("\r{tab}")
  var picks: List<Text> = [sitting.picked()]
  for key in [right, up, up, down, down, left, left, left] {
    sitting.press(key)
    picks.push(sitting.picked())
  }

  expect picks.join(" ") == "Gus Gus Cleo Cleo Fay Jo Ida Hal Hal"
  sitting.press("{tab}{tab}")
  expect sitting.picked() == "Gus"
  sitting.press(down.repeat(10))
  expect sitting.picked() == "Xan"
}

test "a tide's snaps are in the notebook from its results on, and its marks from the next tide" {
  var sitting = Sitting.feeding(3)
  sitting.wait(250)
  results = sitting.frame().runs()
  sitting.press(tab)
  first = sitting.entries()
  expect sitting.has_entries(["Bo ▒0 :0 ~0", "Dot ▒3 :1 ~0", "Fay ▒3 :0 ~0"])
  expect sitting.has_entries(["Gus ▒0 :0 ~6", "Jo ▒0 :1 ~5", "Mo ▒3 :3 ~0"])
  expect not first.any(entry => entry.contains("!"))
  sitting.press(tab)
  expect sitting.frame().runs() == results

  sitting.press("\r")
  sitting.wait(1)
  sitting.session.advance(100ms)
  expect sitting.shows("Replay at 0.4s")
  sitting.press(tab)
  sitting.wait(10)
  expect sitting.entries() == first
  sitting.press(tab)
  sitting.wait(10)
  expect sitting.shows("Replay paused at 0.4s")
  sitting.press(" ")
  expect sitting.shows("Replay at 0.4s")

  sitting.press("\r")
  for tick in [0, 100] {
    sitting.press_after(tick, tab)
    entries = sitting.entries()
    expect entries.map(entry => entry.replace("!", "")) == first and sitting.picked() == "Ned"
    expect entries.filter_map(entry => entry.cut(' ').0.strip_suffix("!"))
      == ["Ada", "Dot", "Mo", "Opal"]
    sitting.press("{tab}\r")
  }

  sitting.wait(73)
  expect sitting.shows("You have been poisoned") and sitting.state.game.tide.now.tick == 173
  sitting.press(tab)
  expect sitting.has_entries(["Bo ▒2 :0 ~0", "Dot! ▒6 :1 ~0", "Gus ▒0 :0 ~10", "Opal! ▒1 :5 ~0"])
}

test "the notebook adds up two whole tides" {
  var sitting = Sitting.new(3)
  while sitting.state.game.tide.level is not :evening {
    play_on(edit sitting.state, foresees_foul_water)
  }

  sitting.press(tab)
  expect sitting.has_entries(["Bo ▒4 :0 ~0", "Dot! ▒8 :1 ~0", "Gus ▒0 :0 ~12", "Opal! ▒1 :5 ~0"])
}

test "a player who stays shut gets the same evidence, and can read it without color" {
  var sitting = Sitting.feeding(1)
  sitting.press(down)
  sitting.wait(250)
  sitting.press(tab)
  expect sitting.has_entries(["Dot ▒3 :4 ~0", "Ed ▒1 :0 ~4"])
  expect sitting.state.game.tide.now.clams[4].temperament is :copycat
  expect sitting.frame().text().lines()[6].words().list() == ["Hal", "Ida", "[Jo]", "YOU"]
  sitting.press("{tab}\r\r")
  expect sitting.shows("Your guesses: 0 right, 0 wrong, 24 not made.")
}

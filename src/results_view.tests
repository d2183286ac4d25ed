import ./notebook { no_guesses }
import ./test_helpers/playing { new_tide, played }

test "culprits are listed with the worst first" {
  alarms = [
    FalseAlarm { starter: 0, tick: 5, copycats: [7] },
    FalseAlarm { starter: 1, tick: 9, copycats: [7, 8] },
    FalseAlarm { starter: 1, tick: 40, copycats: [8] },
  ]

  expect culprit_lines(alarms) == [
    "Bo     started 2 false alarms, and was copied 3 times",
    "Ada    started 1 false alarm, and was copied 1 time",
  ]

  expect culprit_lines([]) == ["Nobody."]
}

test "a tide's results give its harm and the food that was missed" {
  finished = played(new_tide(1, health: 40), so_far => so_far.now.player.harm > 0)
  harm = finished.now.player.harm
  text = tide_results(finished, []).frame.text()
  expect harm > 0 and text.contains("Harm   {harm}, which leaves {40 - harm} health")
  expect text.contains("Missed {finished.missed_food()} food")
}

test "the end of a game names each clam under its true temperament" (seed: u64) {
  finished = Game.new(seed)
  lines = game_results(finished, no_guesses, :starved).frame.text().lines()
  (title, kind) = each(
    ("Reliable", Temperament.reliable),
    ("Jumpy", Temperament.jumpy),
    ("Copycats", Temperament.copycat),
  )
  line = lines.first_where(text => text.contains(title)) else panic("there's no such group")
  for one in finished.tide.now.clams {
    expect line.words().has(bed.name(one.id)) == (one.temperament == kind)
  }
}

test "the last screen has room for a guess after every name, and marks each right or wrong" (
  seed: u64,
  some_guesses: Guesses,
) {
  guesses = each(some_guesses, [some(Temperament.jumpy); clam.count])
  finished = Game.new(seed)
  text = game_results(finished, guesses, :starved).frame.text()
  var right = 0, wrong = 0, not_made = 0
  for one in finished.tide.now.clams {
    expect text.words().has("{bed.name(one.id)}{signs.of_guess(guesses[one.id])}")
    match guesses[one.id] {
      none => not_made += 1
      some(kind) => if kind == one.temperament { right += 1 } else { wrong += 1 }
    }
  }

  expect text.contains("Your guesses: {right} right, {wrong} wrong, {not_made} not made.")
}

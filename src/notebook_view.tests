import ./app { App }

test "the notebook has room for three digits in every count, beside a mark and a guess" {
  var felt = Senses.new(App.new(3).game)
  felt.known_jumpy = List.filled_by(clam.count, id => id)
  felt.tallies = [snaps.Tally { foul: 315, gritty: 315, clean: 315 }; clam.count]
  guesses = [some(clam.Temperament.copycat); clam.count]
  text = show(felt, guesses, bed.Place { lane: 1, index: 3 }).frame.text()
  expect text.count(" ▒315 :315 ~315") == 24 and text.count("!=") == 24 and text.contains("YOU")
}

// The results of a tide, and of the whole game.
import ./bed
import ./clam { Clam, Temperament }
import ./false_alarms { FalseAlarm }
import ./game { Ending, Game }
import ./notebook { Guesses }
import ./page { Page }
import ./palette
import ./signs
import ./tide { Outcome, Tide }

table outcome_line(outcome: Outcome) -> Str {
  :fed      => "The tide goes out, and you've eaten enough."
  :starved  => "The tide goes out, and you're still hungry. You have starved."
  :poisoned => "That was one gulp too many. You have been poisoned."
}

table ending_line(ending: Ending) -> Str {
  :survived => "You kept your nerve through every tide. You are the last clam open!"
  :starved  => "Here lies a very careful clam, who starved."
  :poisoned => "Here lies a very brave clam, who was poisoned."
}

table group_title(temperament: Temperament) -> Str {
  :reliable => "Reliable"
  :jumpy    => "Jumpy"
  :copycat  => "Copycats"
}

const margin = 14

pub fn tide_results(finished: Tide, alarms: [FalseAlarm]) -> Page {
  outcome = finished.outcome() else panic("only a finished tide has results")
  var sheet = Page.new()
  sheet.put_header(finished.level.heading(), "")
  color = if outcome is :fed { palette.food } else { palette.harm }
  sheet.put_centered(3, outcome_line(outcome), palette.bold(color))

  player = finished.now.player
  sheet.put(margin, 6, "Food   {player.food}, and you needed {finished.level.food_needed}")
  sheet.put(margin, 7, "Harm   {player.harm}, which leaves {finished.health()} health")
  sheet.put(margin, 8, "Missed {finished.missed_food()} food, while shut in good water")

  sheet.put(margin, 11, "Who cried wolf", palette.bold(palette.false_alarm))
  for index, line in culprit_lines(alarms) { sheet.put(margin, 12 + index, line) }
  sheet.put_keys([("Enter", "watch the replay"), ("Tab", "notebook"), ("q", "quit")])
  sheet
}

// Returns a line for each clam that started a false alarm, with the worst first.
fn culprit_lines(alarms: [FalseAlarm]) -> List<Text> {
  if alarms.is_empty() { return ["Nobody."] }
  groups = alarms.group_by(alarm => alarm.starter).values().sorted_by(group => -group.size)
  groups.map(group => {
    name = bed.name(group[0].starter).pad_end(6)
    started = group.size.with_noun("false alarm", "false alarms")
    copies = group.sum(alarm => alarm.copycats.size).with_noun("time", "times")
    "{name} started {started}, and was copied {copies}"
  })
}

pub fn game_results(finished: Game, guesses: Guesses, ending: Ending) -> Page {
  var sheet = Page.new()
  sheet.put_header(finished.tide.level.heading(), "")
  color = if ending is :survived { palette.food } else { palette.harm }
  sheet.put_centered(4, ending_line(ending), palette.bold(color))
  sheet.put_centered(6, "You ate {finished.total_food()} food in all.", palette.bold(palette.snap))

  sheet.put(margin, 10, "Who your neighbors really were", palette.bold(palette.you))
  for index, kind in Temperament.all {
    members = finished.tide.now.clams.filter(one => one.temperament == kind)
    sheet.put(margin, 12 + index, group_title(kind), palette.faint)
    names = members.map(one => "{bed.name(one.id)}{signs.of_guess(guesses[one.id])}")
    sheet.put(margin + 10, 12 + index, names.join(" "))
  }

  sheet.put(margin, 16, guesses_line(finished.tide.now.clams, guesses))

  sheet.put(
    margin,
    18,
    "To play this river again, start with --seed {finished.seed}",
    palette.faint,
  )
  sheet.put_keys([("n", "try a new river"), ("q", "quit")])
  sheet
}

fn guesses_line(clams: [Clam], guesses: Guesses) -> Text {
  right = clams.count(one => guesses[one.id] == one.temperament)
  not_made = clams.count(one => guesses[one.id] is none)
  "Your guesses: {right} right, {clams.size - right - not_made} wrong, {not_made} not made."
}

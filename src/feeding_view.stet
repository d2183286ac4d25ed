// The screen during a tide, and while it waits to begin or resume.
import ./app
import ./game
import ./inflow
import ./notebook { Guesses }
import ./page { Page, panel_row }
import ./palette
import ./river_view
import ./senses { Senses }
import ./sighting { Sighting }

pub fn feeding(felt: Senses, guesses: Guesses) -> Page {
  var sheet = river_and_meters(felt, guesses)
  if felt.is_hurting {
    sheet.put_centered(panel_row, "FOUL WATER! It burns!", palette.bold(palette.harm))
  } else {
    sheet.put_centered(panel_row, status(felt.sighting), palette.ink(palette.you))
  }

  action = if felt.sighting.shell is :shut { "open " } else { "close" }
  sheet.put_keys([("Space", action), ("p", "pause")] + shared_keys(felt))
  sheet
}

pub fn waiting(felt: Senses, guesses: Guesses) -> Page {
  var sheet = river_and_meters(felt, guesses)
  (message, action) = if felt.sighting.tick > 0 {
    ("Paused.", "resume")
  } else if felt.known_jumpy.is_empty() {
    ("The water in your own lane is coming to you. Watch who shuts in it.", "begin")
  } else {
    ("You've washed into a new lane. Clams marked ! have cried wolf before.", "begin")
  }

  sheet.put_centered(panel_row, message, palette.bold(palette.snap))
  sheet.put_keys([("Enter", action)] + shared_keys(felt))
  sheet
}

// The keys that work whether the tide is running or waiting.
fn shared_keys(felt: Senses) -> List<(Str, Str)> {
  var keys: List<(Str, Str)> = [("Tab", "notebook"), ("q", "quit")]
  if felt.has_eaten_enough { keys.insert(0, ("s", "sit out")) }
  keys
}

fn status(seen: Sighting) -> Str {
  is_last = seen.neighbors.all(one => one.spot.lane != seen.home.lane or one.look is not :open)
  match seen.shell {
    :open if is_last => "You're the last clam open in your lane. Do they know something?"
    :open => "Open and feeding."
    :closing(_) => "Closing..."
    :shut => "Shut tight: safe, and hungry."
  }
}

fn river_and_meters(felt: Senses, guesses: Guesses) -> Page {
  var sheet = Page.new()
  sheet.put_header(felt.level.heading(), "current → → →")
  sheet.put_river(river_view.murky(felt.sighting, felt.known_jumpy, guesses, felt.is_hurting))

  food = felt.food
  needed = felt.level.food_needed
  food_note = if felt.has_eaten_enough {
    "{food}, and that's enough"
  } else {
    "{food} of {needed} needed"
  }

  sheet.put_meter(panel_row + 2, "Food", food, needed, palette.food, food_note)

  health = felt.health
  health_note = "{health} of {game.full_health}"
  sheet.put_meter(panel_row + 3, "Health", health, game.full_health, palette.harm, health_note)

  left = felt.ticks_left
  time_note = "{(app.tick_time * left).ms().ceil_div(1000)}s left"
  sheet.put_meter(panel_row + 4, "Tide", left, inflow.tide_ticks, palette.silt, time_note)
  sheet
}

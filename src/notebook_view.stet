// The notebook: each clam's record, laid out like the bed.
import extra/tui { Style }
import ./bed { Place }
import ./clam { Temperament }
import ./notebook { Guesses }
import ./page { Page, panel_row }
import ./palette
import ./river { Lane }
import ./river_view
import ./senses { Senses }
import ./signs
import ./snaps { Tally }

const margin = 2

// There's room for three digits in each count, which is more than a game has snaps for.
const entry_width = 17

const habits: List<(Text, Temperament, Text)> = [
  ("r", :reliable, "A reliable clam snaps only in foul water,"),
  ("j", :jumpy, "a jumpy one in grit too,"),
  ("c", :copycat, "and a copycat in any water."),
]

pub fn show(felt: Senses, guesses: Guesses, picked: Place) -> Page {
  var sheet = Page.new()
  sheet.put_header(felt.level.heading(), "Notebook, with upstream on the left")
  sheet.put_banks()
  for lane in 0..river.lanes { put_lane(edit sheet, felt, guesses, lane, picked) }
  put_legend(edit sheet)
  sheet.put_keys([
    ("← → ↑ ↓", "pick"),
    ("r j c", "guess"),
    ("x", "rub out"),
    ("Tab", "close"),
    ("q", "quit"),
  ])
  sheet
}

fn put_lane(edit sheet: Page, felt: Senses, guesses: Guesses, lane: Lane, picked: Place) {
  row = 2 + 2 * lane
  is_home = lane == felt.sighting.home.lane
  paper = Style {
    ..palette.plain,
    background: if is_home { palette.home_lane } else { palette.murk },
  }

  for y in [row, row + 1] { sheet.put(1, y, " ".repeat(river_view.width), paper) }
  if is_home {
    sheet.put(page.width - 7, row, "YOU", Style { ..palette.bold(palette.you), reverse: true })
  }

  // The shorter lanes are staggered, as they are on the river.
  stagger = (bed.places_in(1) - bed.places_in(lane)) * entry_width / 2
  for index in 0..bed.places_in(lane) {
    place = Place { lane, index }
    id = place.id()
    column = margin + stagger + index * entry_width
    badge = signs.badge_of(id, felt.known_jumpy, guesses)
    title = "{bed.name(id)}{badge.mark}{badge.guess}"
    if place == picked {
      sheet.put(column, row, "[{title}]", Style { ..palette.bold(palette.snap), reverse: true })
    } else {
      sheet.put(column + 1, row, title, Style { ..paper, bold: true })
    }

    sheet.put(column + 1, row + 1, counts(felt.tallies[id]), paper)
  }
}

fn counts(tally: Tally) -> Text {
  (foul, gritty, clean) = (signs.of_water(:foul), signs.of_water(:gritty), signs.of_water(:clean))
  "{foul.text}{tally.foul} {gritty.text}{tally.gritty} {clean.text}{tally.clean}"
}

fn put_legend(edit sheet: Page) {
  sheet.put(
    margin,
    panel_row,
    "How often each snapped shut in finished tides, by the water in its own cell:",
  )
  sheet.put_water_legend(margin, panel_row + 1, :foul, "foul")
  sheet.put_water_legend(margin + 9, panel_row + 1, :gritty, "gritty")
  sheet.put(margin + 20, panel_row + 1, "{signs.of_water(:clean).text} clean")
  sheet.put(
    margin + 30,
    panel_row + 1,
    "{signs.cried_wolf} cried wolf in an earlier tide",
    palette.ink(palette.false_alarm),
  )
  for index, (key, kind, habit) in habits {
    row = panel_row + 2 + index
    sheet.put(margin, row, habit)
    sheet.put(margin + 47, row, key, palette.bold(palette.snap))
    sheet.put(margin + 49, row, "guesses {signs.of_guess(kind)} for {kind.name}", palette.faint)
  }
}

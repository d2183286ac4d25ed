// The first screen, which says how to play.
import ./page { Page }
import ./palette

const margin = 7

const story = [
  "You're a clam in a murky river. While you're open, good water feeds",
  "you and foul water harms you. Eat enough in each of five tides.",
  "",
  "Foul patches drift down unseen, at the speed of the flecks. Your only",
  "warning is the way your upstream neighbors snap shut, and:",
]

const neighbors = [
  ("some are reliable", "and shut only for foul water,"),
  ("some are jumpy", "and shut for harmless grit too,"),
  ("some are copycats", "and just follow the clams ahead of them."),
]

const advice = [
  "You take almost a second to close. But panic outruns the water, so",
  "don't shut too soon, and don't open before the patch has passed you.",
]

pub fn show() -> Page {
  var sheet = Page.new()
  sheet.put(19, 3, "▄▆██▆    ▄▆██▆", palette.faint)
  sheet.put(37, 2, `\ | /    \ | /`, palette.ink(palette.snap))
  sheet.put(37, 3, "▄▆██▆    ▄▆██▆", palette.ink(palette.snap))
  sheet.put(56, 2, "▀▀█▄", palette.ink(palette.you))
  sheet.put(56, 3, "▂▂▃█▆", palette.ink(palette.you))
  sheet.put_centered(5, "L A S T   C L A M   O P E N", palette.bold(palette.you))

  for index, line in story { sheet.put(margin, 8 + index, line) }
  for index, (kind, habit) in neighbors {
    sheet.put(margin + 4, 14 + index, kind, palette.bold(palette.snap))
    sheet.put(margin + 23, 14 + index, habit)
  }

  for index, line in advice { sheet.put(margin, 18 + index, line) }
  sheet.put_keys([("Enter", "start"), ("Space", "closes and opens your shell"), ("q", "quit")])
  sheet
}

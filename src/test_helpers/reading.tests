// Helpers for tests that read what's drawn: its rows and columns, its colors and its marks.
import colors { ColorSupport }
import extra/tui { Frame, Style }
import ../app { App }
import ../bed
import ../clam
import ../view { page_for }

pub data Cell { char: Char, style: Style }

// Every character that the game draws is one column wide.
pub fn cells_of(frame: Frame) -> List<List<Cell>> {
  frame.runs().map(row => row.flat_map(run => {
    run.text.char_list().map(char => Cell { char, style: run.style })
  }))
}

pub fn text_at(cells: [List<Cell>], column: Int, row: Int, width: Int) -> Text {
  cells[row][column..column + width].map(cell => "{cell.char}").join("")
}

// The style that a terminal with only these colors shows in place of this one.
pub fn as_shown(style: Style, support: ColorSupport) -> Style {
  var terminal = tui.Pane.new(1, 1, 0)
  _ = terminal.push(tui.format_runs([tui.Run { text: "x", style }], support))
  cells_of(terminal.frame(0))[0][0].style
}

// The initials of the clams that have a `!` on the page.
pub fn marked_on(state: App) -> Text {
  text = page_for(state).frame.text()
  initials = List.filled_by(clam.count, id => "{bed.initial(id)}")
  initials.filter(initial => text.contains("{initial}▆!")).join("")
}

// The fixed-size page that every screen is drawn on, and the parts that screens share.
import extra/tui { Color, Frame, Run, Style }
import ./palette
import ./river { Water }
import ./river_view
import ./signs

pub const width = 80
pub const height = 24

// The first row below the river.
pub const panel_row = 1 + river_view.height

pub type Page { pub readonly frame: Frame }

pub fn Page.new() -> Page { Page { frame: dark_frame(width, height) } }

fn dark_frame(columns: Size, rows: Size) -> Frame {
  var frame = Frame.new((columns, rows))
  for row in 0..rows { frame.put(0, row, " ".repeat(columns), palette.plain) }
  frame
}

pub fn Page.center_on(self, edit screen: Frame) {
  screen = dark_frame(screen.columns, screen.rows)

  // A terminal that has just shrunk can be smaller than the page until it's laid out again.
  screen.put_frame(max(screen.columns - width, 0) / 2, max(screen.rows - height, 0) / 2, @frame)
}

pub fn Page.put(edit self, column: Int, row: Int, text: Str, style: Style = palette.plain) {
  @frame.put(column, row, text, style)
}

pub fn Page.put_centered(edit self, row: Int, text: Str, style: Style = palette.plain) {
  @put((width - text.char_count()) / 2, row, text, style)
}

pub fn Page.put_header(edit self, left: Str, right: Str) {
  @put(1, 0, "LAST CLAM OPEN", palette.bold(palette.you))
  @put(18, 0, left)
  @put(width - 1 - right.char_count(), 0, right, palette.faint)
}

pub fn Page.put_river(edit self, picture: Frame) { @frame.put_frame(1, 1, picture) }

// Draws the banks alone, just where `put_river` has them.
pub fn Page.put_banks(edit self) { river_view.draw_banks(edit @frame, 1, 1) }

// Draws a water's sign and what it stands for, in that water's color.
pub fn Page.put_water_legend(edit self, column: Int, row: Int, water: Water, meaning: Str) {
  sign = signs.of_water(water)
  @put(column, row, "{sign.text} {meaning}", palette.ink(sign.color))
}

const meter_width = 40

fn filled_cells(value: Size, full: Size) -> Int {
  require full > 0

  // A meter looks full only once `value` has reached `full`, and empty only when there's none.
  claim (result == meter_width) == (value >= full)
  claim (result == 0) == (value == 0)

  // It's less than a cell from the true share.
  claim (result * full - min(value, full) * meter_width).abs() < full

  if value >= full { return meter_width }
  min((value * meter_width).ceil_div(full), meter_width - 1)
}

pub fn Page.put_meter(
  edit self,
  row: Int,
  title: Str,
  value: Size,
  full: Size,
  color: Color,
  note: Str,
) {
  @put(2, row, title)
  @put(10, row, "·".repeat(meter_width), palette.faint)
  @put(10, row, "■".repeat(filled_cells(value, full)), palette.ink(color))
  @put(12 + meter_width, row, note)
}

// Lists keys, and what each does, along the bottom.
pub fn Page.put_keys(edit self, keys: [(Str, Str)]) {
  var column = 2
  for (key, action) in keys {
    @put(column, height - 1, key, palette.bold(palette.snap))
    column += key.char_count() + 1
    @put(column, height - 1, action, palette.faint)
    column += action.char_count() + 3
  }
}

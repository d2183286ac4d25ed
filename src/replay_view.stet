// The replay: the river with its water revealed, above a timeline of the whole tide.
import extra/tui { Run, Style }
import ./app
import ./bed
import ./clam { Tick }
import ./false_alarms { FalseAlarm }
import ./page { Page, panel_row }
import ./palette
import ./replay { Replay }
import ./river { Water }
import ./river_view
import ./signs
import ./tide { Tide }

const timeline_column = 14
const ticks_per_mark = 4
const alarm_rows = 2

pub fn show(tide: Tide, replay: Replay) -> Page {
  var sheet = Page.new()
  state = if replay.is_playing { "Replay" } else { "Replay paused" }
  sheet.put_header(tide.level.heading(), "{state} at {clock(replay.tick)}")
  sheet.put_river(river_view.revealed(tide.scene_at(replay.tick), tide.was_harmed_at(replay.tick)))

  sheet.put_water_legend(timeline_column, panel_row, :foul, "foul water")
  sheet.put_water_legend(timeline_column + 15, panel_row, :gritty, "harmless grit")
  sheet.put(timeline_column + 33, panel_row, "■ fed", palette.ink(palette.food))
  sheet.put(timeline_column + 41, panel_row, "X harmed", palette.ink(palette.harm))
  sheet.put(timeline_column + 52, panel_row, "_ shut", palette.faint)
  put_timeline(edit sheet, tide, replay)

  started = replay.alarms.filter(alarm => alarm.tick <= replay.tick)
  for index, line in latest_lines(started) {
    sheet.put(2, panel_row + 4 + index, line, palette.ink(palette.false_alarm))
  }

  sheet.put_keys([
    ("Enter", "go on"),
    ("Space", if replay.is_playing { "pause" } else { "play " }),
    ("← →", "seek"),
    ("↑ ↓", "false alarms"),
    ("Tab", "notes"),  // The whole word wouldn't fit.
    ("q", "quit"),
  ])

  sheet
}

fn clock(tick: Tick) -> Text { "{(app.tick_time * tick).float_seconds().to_fixed(1)}s" }

// Each of the latest alarms has a row, unless more started in one tick than there are rows.
fn latest_lines(started: [FalseAlarm]) -> List<Text> {
  latest = started.last() else return []
  together = started.filter(alarm => alarm.tick == latest.tick)
  if together.size > alarm_rows { return describe_together(together) }
  started.last_items(alarm_rows).map(describe)
}

fn describe(alarm: FalseAlarm) -> Text {
  name = bed.name(alarm.starter)
  copycats = copycats_of(alarm) else "nobody"
  "{clock(alarm.tick).pad_start(5)}  {name} started a false alarm, copied by {copycats}"
}

fn describe_together(alarms: [FalseAlarm]) -> List<Text> {
  list =
    alarms.map(alarm => "{bed.name(alarm.starter)} ({copycats_of(alarm) else "none"})").join(", ")
  text = "{clock(alarms[0].tick).pad_start(5)}  {alarms.size} false alarms (and who copied): {list}"
  tui.wrap([Run { text }], page.width - 4).map(row => row.map(run => run.text).join(""))
}

fn copycats_of(alarm: FalseAlarm) -> Text? {
  if alarm.copycats.is_empty() { return none }
  alarm.copycats.map(id => bed.initial(id)).join(" ")
}

fn put_timeline(edit sheet: Page, tide: Tide, replay: Replay) {
  for row, title in ["Your water", "You", "Alarms"] { sheet.put(2, panel_row + 1 + row, title) }
  for first in 1..=replay.last_tick by ticks_per_mark {
    ticks =
      List.filled_by(min(ticks_per_mark, replay.last_tick + 1 - first), index => first + index)
    column = timeline_column + first / ticks_per_mark
    is_current = ticks.has(max(replay.tick, 1))
    marks = [water_mark(tide, ticks), player_mark(tide, ticks), alarm_mark(replay.alarms, ticks)]
    for row, (text, style) in marks {
      sheet.put(column, panel_row + 1 + row, text, Style { ..style, reverse: is_current })
    }
  }
}

// Each mark shows the worst that happened in its ticks.
fn water_mark(tide: Tide, ticks: [Int]) -> (Str, Style) {
  waters = ticks.map(tick => tide.scene_at(tick).home_water())
  worst: Water = if waters.has(:foul) {
    :foul
  } else if waters.has(:gritty) {
    :gritty
  } else {
    :clean
  }

  sign = signs.of_water(worst)
  (sign.text, palette.ink(sign.color))
}

fn player_mark(tide: Tide, ticks: [Int]) -> (Str, Style) {
  if ticks.any(tick => tide.was_harmed_at(tick)) { return ("X", palette.bold(palette.harm)) }
  if ticks.all(tick => tide.was_fed_at(tick)) {
    ("■", palette.ink(palette.food))
  } else {
    ("_", palette.faint)
  }
}

fn alarm_mark(alarms: [FalseAlarm], ticks: [Int]) -> (Str, Style) {
  text = match alarms.filter(alarm => ticks.has(alarm.tick)) {
    [] => " "
    [only] => bed.initial(only.starter)
    else => "+"
  }

  (text, palette.bold(palette.false_alarm))
}

import extra/tui { Frame }
import ./level { Level }
import ./test_helpers/playing { foresees_foul_water, new_tide, play, played }
import ./test_helpers/reading { cells_of, text_at }
import ./river { Lane, Spot }

// The player shuts for 20 ticks in each 50, whatever the water, and so is fed, harmed and shut.
fn careless(seed: u64, level: Level, home: Lane = 3, health: Size = 1000) -> Tide {
  played(new_tide(seed, level, home, health), so_far => so_far.now.tick % 50 >= 30)
}

fn frame_at(tide: Tide, tick: Tick) -> Frame {
  var playback = Replay.new(tide)
  playback.seek(tick)
  show(tide, playback).frame
}

// The rows for the player's water, the player and the alarms.
fn timeline(tide: Tide) -> List<Text> {
  cells = cells_of(frame_at(tide, 0))
  [18, 19, 20].map(row => "{text_at(cells, 14, row, 66).trim_end()}")
}

test "the timeline of a sample tide" {
  expect timeline(careless(1, :storm)) == [
    "~~~~~~~~~~▒▒~::~~▒▒~~~~~▒▒▒~::~~~~~~~~~~~~▒▒~~▒▒▒~~~~~~~~~~~~~~",
    "■■■■■■■■_____■■■■XX■■____XX■■■■■■_____■■■■XX■■____■■■■■■■■_____",
    "         M   D         DM       T              T",
  ]
}

test "each mark of the timeline shows the worst of its four ticks" (
  seed: u64,
  level: Level,
  home: Lane,
) {
  tide = careless(seed, level, home, health: each(3, 1000))
  alarms = false_alarms.find(tide)
  var water_row = "", player_row = "", alarm_row = ""
  for ticks in List.filled_by(tide.now.tick, index => index + 1).chunks(4) {
    foul = ticks.filter(tick => tide.scene_at(tick).river.at(tide.now.home) is :foul)
    gritty = ticks.filter(tick => tide.scene_at(tick).river.at(tide.now.home) is :gritty)
    shut = ticks.filter(tick => tide.scene_at(tick - 1).player.shell is :shut)
    water_row.add(if foul.size > 0 { "▒" } else if gritty.size > 0 { ":" } else { "~" })
    is_harmed = foul.any(tick => not shut.has(tick))
    player_row.add(if is_harmed { "X" } else if shut.size > 0 { "_" } else { "■" })

    started = alarms.filter(alarm => ticks.has(alarm.tick))
    initials = started.map(alarm => bed.initial(alarm.starter)).join("")
    alarm_row.add(if initials.size > 1 { "+" } else { initials.pad_end(1) })
  }

  expect timeline(tide) == [water_row, player_row, "{alarm_row.trim_end()}"]
}

test "the timeline lights the mark for the tick that's shown" {
  (tick, mark) = each((0, 0), (1, 0), (4, 0), (5, 1), (248, 61), (250, 62))
  cells = cells_of(frame_at(careless(1, :neap), tick))
  for row in cells[18..21] {
    for column, cell in row { expect cell.style.reverse == (column == 14 + mark) }
  }
}

test "at each tick, the colors show all of the water, even behind a clam, and the player's pain" {
  tide = careless(1, :storm)
  for tick in 0..=250 {
    scene = tide.scene_at(tick)
    cells = cells_of(frame_at(tide, tick))
    for y in 0..2 * river.lanes {
      for x in 0..2 * river.length {
        style = cells[2 + y][1 + x].style
        if style.reverse { continue }  // A label has its clam's color.
        water = scene.river.at(Spot { column: x / 2, lane: y / 2 })
        expect (style.background == palette.foul_depths) == (water is :foul)
        expect (style.background == palette.grit_depths) == (water is :gritty)
      }
    }

    is_harmed = scene.player.harm > tide.scene_at(max(tick - 1, 0)).player.harm
    expect text_at(cells, 72, 9, 3) == "YOU"
    expect cells[9][72].style.color == if is_harmed { palette.harm } else { palette.you }
  }
}

test "a clam is tagged with the starter's name for just as long as a false alarm has it shut" {
  tide = careless(each(1, 2, 3), :storm)
  var tags = Set<Text>()
  for tick in 0..=250 {
    cells = cells_of(frame_at(tide, tick))
    for one in tide.scene_at(tick).clams {
      (column, row) = (1 + 2 * one.spot.column, 2 + 2 * one.spot.lane)
      above = text_at(cells, column - 2, row, 5)
      label_color = cells[row + 1][column + 1].style.color
      if one.pose is :shut(closure) and closure.alarm.water is not :foul {
        name = bed.name(closure.alarm.starter)
        tag = if one.temperament is :copycat { "←{name}" } else { "{name.upper_ascii()}!" }
        expect above.trim_end() == tag and label_color == palette.false_alarm
        tags.add(tag)
      } else {
        expect not above.contains("←") and not above.contains("!")
        expect label_color != palette.false_alarm
      }
    }
  }

  expect tags.any(tag => tag.starts_with("←")) and tags.any(tag => tag.ends_with("!"))
}

// The two lines below the timeline.
fn listed(tide: Tide, tick: Tick) -> List<Text> {
  cells = cells_of(frame_at(tide, tick))
  [21, 22].map(row => "{text_at(cells, 0, row, 80).trim()}")
}

test "each false alarm is listed from its own tick, with its copycats, below the one before" {
  tide = careless(1, :storm)
  first = "7.8s  Mo started a false alarm, copied by J G"
  second = "10.8s  Dot started a false alarm, copied by nobody"
  expect listed(tide, 38) == ["", ""]
  expect listed(tide, 39) == [first, ""]
  expect listed(tide, 54) == [first, second]
  expect listed(tide, 250) == [
    "26.0s  Tam started a false alarm, copied by X U",
    "38.2s  Tam started a false alarm, copied by X U",
  ]
}

test "three false alarms that start in one tick are all listed" {
  state = play(8830, foresees_foul_water, last: :spring)
  expect state.tide.level is :spring
  expect listed(state.tide, 149)
    == ["29.8s  3 false alarms (and who copied): Ed (B F I), Jo (G), Kit (none)", ""]
}

test "there's room for all seven jumpy clams to start at once, and all ten copycats to follow" {
  var alarms = [2, 14, 16, 0, 3, 5, 6].map(starter => FalseAlarm { starter, tick: 100 })
  alarms[0].copycats = [7, 8, 9, 10, 11, 12, 13, 15, 17, 18]
  expect latest_lines(alarms) == [
    "20.0s  7 false alarms (and who copied): Cleo (H I J K L M N P R S), Opal ",
    "(none), Quin (none), Ada (none), Dot (none), Fay (none), Gus (none)",
  ]
}

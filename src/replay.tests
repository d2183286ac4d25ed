fn sample() -> Replay {
  alarms: List<FalseAlarm> = [
    FalseAlarm { starter: 0, tick: 10 },
    FalseAlarm { starter: 1, tick: 30 },
  ]
  Replay { alarms, last_tick: 50 }
}

test "it stops at each end, and can be played again" {
  var replay = sample()
  replay.seek(-5)
  expect replay.tick == 0 and replay.is_playing
  replay.seek(99)
  expect replay.tick == 50 and not replay.is_playing
  replay.play_or_pause()
  expect replay.tick == 0 and replay.is_playing
}

test "it steps between false alarms, and pauses on them" {
  var replay = sample()
  for expected in [10, 30, 30] {
    replay.go_to_next_alarm()
    expect replay.tick == expected and not replay.is_playing
  }

  for expected in [10, 10] {
    replay.go_to_previous_alarm()
    expect replay.tick == expected
  }
}

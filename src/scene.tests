import ./clam { Alarm, Temperament }

// Sends one drop down a lane that has this leader and then two copycats, eight columns apart.
// Returns the last scene, and the tick and the alarm of each snap.
fn send_drop(water: Water, leader: Temperament) -> (Scene, List<(Tick, Alarm)>) {
  clams = List.filled_by(3, id => Clam {
    id,
    spot: Spot { column: 4 + 8 * id, lane: 2 },
    temperament: if id == 0 { leader } else { :copycat },
  })

  var scene = Scene.new(clams, 2), snaps = List<(Tick, Alarm)>()
  for tick in 0..50 {
    var entering = river.clean_strip
    if tick == 0 { entering[2] = water }
    scene.step(entering)
    for one in scene.clams {
      if one.pose is :shut(closure) and closure.since == scene.tick {
        snaps.push((scene.tick, closure.alarm))
      }
    }
  }

  (scene, snaps)
}

test "grit on a jumpy clam starts a wave of pure panic, which passes" {
  (scene, snaps) = send_drop(:gritty, :jumpy)
  alarm = Alarm { starter: 0, tick: 5, water: :gritty }
  expect snaps == [(5, alarm), (8, alarm), (11, alarm)] and alarm.is_false()
  expect scene.clams.all(one => one.pose is :open)
  expect (scene.player.food, scene.player.harm) == (50, 0)
}

test "foul water starts the same wave, and then harms the player" {
  (scene, snaps) = send_drop(:foul, each(Temperament.reliable, Temperament.jumpy))
  alarm = Alarm { starter: 0, tick: 5, water: :foul }
  expect snaps == [(5, alarm), (8, alarm), (11, alarm)] and not alarm.is_false()
  expect (scene.player.food, scene.player.harm) == (49, 1)
}

test "grit passes a reliable clam unnoticed" { expect send_drop(:gritty, :reliable).1.is_empty() }

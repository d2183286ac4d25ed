import ./bed
import ./level { Level }
import ./test_helpers/playing { new_tide, played }
import ./river { Lane }

// Finds each snap that was neither copied nor in foul water, without reading any Alarm.
fn needless_snaps(tide: Tide) -> List<(Tick, ClamId)> {
  var snaps = List<(Tick, ClamId)>()
  for tick in 1..=tide.now.tick {
    scene = tide.scene_at(tick)
    for index, one in scene.clams {
      has_snapped = one.pose is :shut(_) and tide.scene_at(tick - 1).clams[index].pose is :open
      if has_snapped and one.temperament != :copycat and scene.river.at(one.spot) != :foul {
        snaps.push((tick, one.id))
      }
    }
  }

  snaps
}

test "each false alarm is found, and blamed on the clam that started it" (
  seed: u64,
  level: Level,
  home: Lane,
) {
  tide = played(new_tide(seed, level, home), _ => false)
  found = find(tide)
  expect not found.is_empty()
  expect found.map(alarm => (alarm.tick, alarm.starter)) == needless_snaps(tide)

  clams = tide.now.clams
  for alarm in found {
    expect clams[alarm.starter].temperament == :jumpy
    for index, id in alarm.copycats {
      earlier = [alarm.starter] + alarm.copycats[..index]
      expect clams[id].temperament == :copycat
      expect earlier.any(other => clams[id].can_see(clams[other].spot))
    }
  }
}

// Counts back to the tick at which this clam snapped, if it's shut at `tick`.
fn snapped_at(tide: Tide, id: ClamId, tick: Tick) -> Tick? {
  var last_open = tick
  while tide.scene_at(last_open).clams[id].pose is :shut(_) { last_open -= 1 }
  if last_open < tick { last_open + 1 } else { none }
}

// Follows a snap back to the one that began its wave, by NOTES.md's rules and the shells alone.
fn origin(tide: Tide, id: ClamId, tick: Tick) -> (Tick, ClamId) {
  one = tide.now.clams[id]
  if one.temperament != :copycat { return (tick, id) }
  for other in tide.now.clams.sorted_by(neighbor => bed.name(neighbor.id)) {
    since = snapped_at(tide, other.id, tick - 1) else continue
    if one.can_see(other.spot) and since + 3 <= tick { return origin(tide, other.id, since) }
  }

  panic("a copycat shut with nobody to copy")
}

// Each snap of a copycat, in order, with the snap that began its wave.
fn copied_snaps(tide: Tide) -> List<(ClamId, (Tick, ClamId))> {
  var snaps = List<(ClamId, (Tick, ClamId))>()
  for tick in 1..=tide.now.tick {
    for one in tide.now.clams {
      if one.temperament == :copycat and snapped_at(tide, one.id, tick) == tick {
        snaps.push((one.id, origin(tide, one.id, tick)))
      }
    }
  }

  snaps
}

test "a false alarm lists each copycat that it shut just once, even in a tide that's cut short" (
  seed: u64,
  level: Level,
  home: Lane,
) {
  tide = played(new_tide(seed, level, home, health: each(5, 1000)), _ => false)
  snaps = copied_snaps(tide)
  for alarm in find(tide) {
    wave = snaps.filter(((_, source)) => source == (alarm.tick, alarm.starter))
    expect alarm.copycats == Set.of(wave.map(((id, _)) => id)).keys()
  }
}

test "some false alarms spread" {
  expect find(played(new_tide(1), _ => false)).any(alarm => alarm.copycats.size >= 2)
}

test "a tide that hasn't begun has none" { expect find(new_tide(1)).is_empty() }

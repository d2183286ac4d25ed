import ./level { Level }
import ./playing { new_tide, played }
import ./river { Lane }

// Finds each snap that was neither copied nor in foul water, without reading any Alarm.
fn needless_snaps(tide: Tide) -> List<(Tick, ClamId)> {
  var snaps = List<(Tick, ClamId)>()
  for tick in 1..=tide.now.tick {
    scene = tide.scene_at(tick)
    for index, one in scene.clams {
      has_snapped = one.pose is :shut(_) and tide.scene_at(tick - 1).clams[index].pose is :open
      if has_snapped and one.temperament != :copycat and scene.river.at(one.spot) != :foul {
        snaps.push((tick, one.id))
      }
    }
  }

  snaps
}

test "each false alarm is found, and blamed on the clam that started it" (
  seed: u64,
  level: Level,
  home: Lane,
) {
  tide = played(new_tide(seed, level, home), _ => false)
  found = find(tide)
  expect not found.is_empty()
  expect found.map(alarm => (alarm.tick, alarm.starter)) == needless_snaps(tide)

  clams = tide.now.clams
  for alarm in found {
    expect clams[alarm.starter].temperament == :jumpy
    for index, id in alarm.copycats {
      earlier = [alarm.starter] + alarm.copycats[..index]
      expect clams[id].temperament == :copycat
      expect earlier.any(other => clams[id].can_see(clams[other].spot))
    }
  }
}

test "some false alarms spread" {
  expect find(played(new_tide(1), _ => false)).any(alarm => alarm.copycats.size >= 2)
}

test "a tide that hasn't begun has none" { expect find(new_tide(1)).is_empty() }

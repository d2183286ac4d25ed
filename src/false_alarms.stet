// Reads a tide's record to find who started each false alarm, and who copied it.
import ./clam { Alarm, Clam, ClamId, Tick }
import ./river { Water }
import ./tide { Tide, alarms_are_borne_out }

pub data FalseAlarm { starter: ClamId, tick: Tick, copycats: List<ClamId> = [] }

// This clam is shut by the false alarm that `starter` started at `tick`.
spec fn carries(one: Clam, starter: ClamId, tick: Tick) -> Bool {
  one.pose is :shut(closure)
    and closure.alarm.starter == starter
    and closure.alarm.tick == tick
    and closure.alarm.water is not :foul
}

spec fn has_carried(tide: Tide, id: ClamId, starter: ClamId, tick: Tick) -> Bool {
  any at in 0..=tide.now.tick {
    any one in tide.scene_at(at).clams { one.id == id and carries(one, starter, tick) }
  }
}

spec fn names(entry: FalseAlarm, id: ClamId) -> Bool {
  id == entry.starter or entry.copycats.has(id)
}

spec fn is_collected(found: Map<Alarm, FalseAlarm>, one: Clam) -> Bool {
  if one.false_alarm() is some(alarm) {
    found.get(alarm) is some(entry) and names(entry, one.id)
  } else {
    true
  }
}

spec fn is_fairly_blamed(entry: FalseAlarm, tide: Tide) -> Bool {
  any water: Water {
    water is not :foul and tide.bears_out(Alarm { starter: entry.starter, tick: entry.tick, water })
  }
}

// The starter really snapped in harmless water, and each copycat really carried its alarm.
spec fn is_true(entry: FalseAlarm, tide: Tide) -> Bool {
  is_fairly_blamed(entry, tide) and every id in entry.copycats {
    id != entry.starter and has_carried(tide, id, entry.starter, entry.tick)
  }
}

spec fn are_true(found: Map<Alarm, FalseAlarm>, tide: Tide) -> Bool {
  every alarm, entry in found {
    entry.starter == alarm.starter and entry.tick == alarm.tick and is_true(entry, tide)
  }
}

// Returns them in the order that they started.
pub fn find(tide: Tide) -> List<FalseAlarm> {
  claim every entry in result { is_true(entry, tide) }

  // No clam that a false alarm shut is left out.
  claim every tick in 0..=tide.now.tick {
    every one in tide.scene_at(tick).clams {
      if one.pose is :shut(closure) and closure.alarm.water is not :foul {
        any entry in result {
          carries(one, entry.starter, entry.tick) and names(entry, one.id)
        }
      }
    }
  }

  var found = Map<Alarm, FalseAlarm>()
  for tick in 0..tide.now.tick + 1 {
    // Every clam that a false alarm shut in an earlier scene has been collected.
    invariant every at in 0..tick {
      every one in tide.scene_at(at).clams { is_collected(found, one) }
    }

    proof alarms_are_borne_out(tide, tick)
    for index, one in tide.scene_at(tick).clams {
      invariant are_true(found, tide)
      invariant every at in 0..tick {
        every other in tide.scene_at(at).clams { is_collected(found, other) }
      }

      invariant every earlier in 0..index {
        is_collected(found, tide.scene_at(tick).clams[earlier])
      }

      alarm = one.false_alarm() else continue
      edit entry =
        found.get_or_insert(alarm, FalseAlarm { starter: alarm.starter, tick: alarm.tick })
      if one.id != alarm.starter { entry.copycats.push_unique(one.id) }
    }
  }

  found.values()
}

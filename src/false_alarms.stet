// Reads a tide's record to find who started each false alarm, and who copied it.
import ./clam { Alarm, ClamId, Tick }
import ./tide { Tide }

pub data FalseAlarm { starter: ClamId, tick: Tick, copycats: List<ClamId> = [] }

// Returns them in the order that they started.
pub fn find(tide: Tide) -> List<FalseAlarm> {
  var found = Map<Alarm, FalseAlarm>()
  for tick in 0..=tide.now.tick {
    for one in tide.scene_at(tick).clams {
      alarm = one.false_alarm() else continue
      edit entry =
        found.get_or_insert(alarm, FalseAlarm { starter: alarm.starter, tick: alarm.tick })
      if one.id != alarm.starter { entry.copycats.push_unique(one.id) }
    }
  }

  found.values()
}

// One of the player's neighbors, and what makes it shut.
import ./river { Spot, Water }

pub const count = 24

pub type ClamId = Int where 0 <= it < count

// The number of ticks since the tide began.
pub type Tick = Size

pub type Temperament = reliable | jumpy | copycat

// A clam starts an alarm when it shuts because of its own water. Copycats pass it on unchanged.
pub data Alarm { starter: ClamId, tick: Tick, water: Water }

pub data Closure { alarm: Alarm, since: Tick, last_fright: Tick }
pub type Pose = open | shut(Closure)

pub data Clam { id: ClamId, spot: Spot, temperament: Temperament, pose: Pose = :open }

const sight_columns = 9
const sight_lanes = 1

// How long a neighbor has been shut when a copycat notices.
pub const reaction_ticks = 3

// How long after its last fright a clam opens.
const calming_ticks = 3

pub spec fn are_open(clams: [Clam]) -> Bool {
  every one in clams { one.pose is :open }
}

pub fn Alarm.is_false(self) -> Bool { @water is not :foul }

// Returns the false alarm that made this clam shut, if one did.
pub fn Clam.false_alarm(self) -> Alarm? {
  if @pose is :shut(closure) and closure.alarm.is_false() { closure.alarm } else { none }
}

// Clams face into the current. So a panic only runs downstream, and can't feed on itself forever.
pub fn Clam.can_see(self, other: Spot) -> Bool {
  claim result
    == (@spot.column - 9 <= other.column < @spot.column
      and @spot.lane - 1 <= other.lane <= @spot.lane + 1)

  1 <= @spot.column - other.column <= sight_columns
    and (@spot.lane - other.lane).abs() <= sight_lanes
}

table is_startled(temperament: Temperament, water: Water) -> Bool {
  :reliable | :foul            => true
  :jumpy    | :foul or :gritty => true
  _         | _                => false
}

fn Clam.fright(self, water: Water, neighbors: [Clam], now: Tick) -> Alarm? {
  if is_startled(@temperament, water) { return Alarm { starter: @id, tick: now, water } }
  if @temperament is not :copycat { return none }
  for neighbor in neighbors {
    :shut(closure) = neighbor.pose else continue
    if @can_see(neighbor.spot) and now - closure.since >= reaction_ticks { return closure.alarm }
  }

  none
}

// A copycat can pick up an alarm from this neighbor.
spec fn notices(clam: Clam, neighbor: Clam, now: Tick) -> Bool {
  clam.can_see(neighbor.spot) and neighbor.pose is :shut(closure) and closure.since + 3 <= now
}

// Of the neighbors that this clam notices, the first carries this alarm.
spec fn is_first_noticed(alarm: Alarm, clam: Clam, neighbors: [Clam], now: Tick) -> Bool {
  any index, neighbor in neighbors {
    notices(clam, neighbor, now)
      and neighbor.pose is :shut(seen)
      and seen.alarm == alarm
      and every earlier in 0..index { not notices(clam, neighbors[earlier], now) }
  }
}

spec fn has_reason_to_shut(clam: Clam, water: Water, neighbors: [Clam], now: Tick) -> Bool {
  match clam.temperament {
    :reliable => water is :foul
    :jumpy => water is not :clean
    :copycat => any neighbor in neighbors { notices(clam, neighbor, now) }
  }
}

// In its `next` pose, a clam is shut exactly when it has a reason to be, or had one a moment ago.
pub spec fn has_reacted(
  clam: Clam,
  water: Water,
  neighbors: [Clam],
  now: Tick,
  next: Pose,
) -> Bool {
  if has_reason_to_shut(clam, water, neighbors, now) {
    next is :shut(closure) and closure.last_fright == now
  } else if clam.pose is :shut(closure) and now < closure.last_fright + 3 {
    next == clam.pose
  } else {
    next is :open
  }
}

// Nobody is blamed for another clam's alarm.
pub spec fn blames_fairly(
  clam: Clam,
  water: Water,
  neighbors: [Clam],
  now: Tick,
  next: Pose,
) -> Bool {
  :shut(closure) = next else return true
  if clam.pose is :shut(earlier) {
    closure.alarm == earlier.alarm and closure.since == earlier.since
  } else if clam.temperament is :copycat {
    closure.since == now and is_first_noticed(closure.alarm, clam, neighbors, now)
  } else {
    closure.since == now and closure.alarm == Alarm { starter: clam.id, tick: now, water }
  }
}

// `water` is what touches the clam now, and `neighbors` are as they were a tick ago.
pub fn Clam.next_pose(self, water: Water, neighbors: [Clam], now: Tick) -> Pose {
  claim has_reacted(self, water, neighbors, now, result)
  claim blames_fairly(self, water, neighbors, now, result)

  match (@pose, @fright(water, neighbors, now)) {
    (:open, none) => :open
    (:open, some(alarm)) => :shut(Closure { alarm, since: now, last_fright: now })
    (:shut(closure), some(_)) => :shut(Closure { ..closure, last_fright: now })
    (:shut(closure), none) => if now - closure.last_fright < calming_ticks { @pose } else { :open }
  }
}

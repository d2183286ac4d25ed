const here = Spot { column: 20, lane: 3 }
const grit_alarm = Alarm { starter: 0, tick: 10, water: :gritty }

fn shut_neighbor(column: Int, lane: Int) -> Clam {
  pose = Pose.shut(Closure { alarm: grit_alarm, since: 10, last_fright: 12 })
  Clam { id: 0, spot: Spot { column, lane }, temperament: :jumpy, pose }
}

fn shuts(temperament: Temperament, water: Water, neighbors: [Clam], now: Tick = 13) -> Bool {
  Clam { id: 1, spot: here, temperament }.next_pose(water, neighbors, now) is :shut(_)
}

test "each temperament shuts for its own kinds of water" {
  expect Water.all.filter(water => shuts(:reliable, water, [])) == [:foul]
  expect Water.all.filter(water => shuts(:jumpy, water, [])) == [:gritty, :foul]
  expect Water.all.filter(water => shuts(:copycat, water, [])).is_empty()
}

test "only a copycat follows a neighbor, and it takes three ticks to notice" {
  neighbors = [shut_neighbor(16, 2)]
  expect Temperament.all.filter(kind => shuts(kind, :clean, neighbors)) == [:copycat]
  expect not shuts(:copycat, :clean, neighbors, now: 12)
}

test "a copycat sees nine columns upstream, in its own lane and the two beside it" {
  expect shuts(:copycat, :clean, [shut_neighbor(each(11, 19), each(2, 3, 4))])
  expect not shuts(:copycat, :clean, [shut_neighbor(each(10, 20, 21), 2)])
  expect not shuts(:copycat, :clean, [shut_neighbor(19, each(1, 5))])
}

test "a copycat passes on the alarm that it saw, even when its own water is foul" {
  copycat = Clam { id: 1, spot: here, temperament: :copycat }
  expect copycat.next_pose(:foul, [shut_neighbor(16, 2)], 13)
    == :shut(Closure { alarm: grit_alarm, since: 13, last_fright: 13 })
}

// A neighbor in sight of `here`, which started its own alarm at this tick.
fn starter(id: ClamId, column: Int, tick: Tick, water: Water) -> Clam {
  closure = Closure { alarm: Alarm { starter: id, tick, water }, since: tick, last_fright: 12 }
  Clam { id, spot: Spot { column, lane: 3 }, temperament: :jumpy, pose: :shut(closure) }
}

// Whose alarm a copycat carries at tick 13.
fn blamed(neighbors: [Clam], pose: Pose = :open) -> ClamId? {
  copycat = Clam { id: 9, spot: here, temperament: :copycat, pose }
  if copycat.next_pose(:clean, neighbors, 13) is :shut(closure) {
    closure.alarm.starter
  } else {
    none
  }
}

test "a copycat doesn't carry the alarm of a neighbor that it hasn't noticed yet" {
  expect blamed([starter(2, 12, each(11, 12), :gritty), starter(3, 19, 10, :gritty)]) == 3
}

test "of two alarms noticed at once, the first neighbor's wins, not the nearer, older or truer" {
  (first_column, second_column) = each((12, 19), (19, 12))
  first = starter(2, first_column, each(9, 10), each(Water.gritty, Water.foul))
  second = starter(3, second_column, each(9, 10), each(Water.gritty, Water.foul))
  expect blamed([first, second]) == 2
}

test "a copycat that another alarm keeps shut still carries the one that shut it" {
  pose = Pose.shut(Closure { alarm: grit_alarm, since: 10, last_fright: 10 })
  expect blamed([starter(2, 12, 10, :foul)], pose) == grit_alarm.starter
}

test "a clam opens three ticks after its last fright" {
  expect shut_neighbor(5, 5).next_pose(:clean, [], 14) is :shut(_)
  expect shut_neighbor(5, 5).next_pose(:clean, [], 15) is :open
  expect shut_neighbor(5, 5).next_pose(:foul, [], 15) is :shut(_)
}

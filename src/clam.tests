const here = Spot { column: 20, lane: 3 }
const grit_alarm = Alarm { starter: 0, tick: 10, water: :gritty }

fn shut_neighbor(column: Int, lane: Int) -> Clam {
  pose = Pose.shut(Closure { alarm: grit_alarm, since: 10, last_fright: 12 })
  Clam { id: 0, spot: Spot { column, lane }, temperament: :jumpy, pose }
}

fn shuts(temperament: Temperament, water: Water, neighbors: [Clam], now: Tick = 13) -> Bool {
  Clam { id: 1, spot: here, temperament }.next_pose(water, neighbors, now) is :shut(_)
}

test "each temperament shuts for its own kinds of water" {
  expect Water.all.filter(water => shuts(:reliable, water, [])) == [:foul]
  expect Water.all.filter(water => shuts(:jumpy, water, [])) == [:gritty, :foul]
  expect Water.all.filter(water => shuts(:copycat, water, [])).is_empty()
}

test "only a copycat follows a neighbor, and it takes three ticks to notice" {
  neighbors = [shut_neighbor(16, 2)]
  expect Temperament.all.filter(kind => shuts(kind, :clean, neighbors)) == [:copycat]
  expect not shuts(:copycat, :clean, neighbors, now: 12)
}

test "a copycat sees nine columns upstream, in its own lane and the two beside it" {
  expect shuts(:copycat, :clean, [shut_neighbor(each(11, 19), each(2, 3, 4))])
  expect not shuts(:copycat, :clean, [shut_neighbor(each(10, 20, 21), 2)])
  expect not shuts(:copycat, :clean, [shut_neighbor(19, each(1, 5))])
}

test "a copycat passes on the alarm that it saw, even when its own water is foul" {
  copycat = Clam { id: 1, spot: here, temperament: :copycat }
  expect copycat.next_pose(:foul, [shut_neighbor(16, 2)], 13)
    == :shut(Closure { alarm: grit_alarm, since: 13, last_fright: 13 })
}

test "a clam opens three ticks after its last fright" {
  expect shut_neighbor(5, 5).next_pose(:clean, [], 14) is :shut(_)
  expect shut_neighbor(5, 5).next_pose(:clean, [], 15) is :open
  expect shut_neighbor(5, 5).next_pose(:foul, [], 15) is :shut(_)
}

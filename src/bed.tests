import ./scene

test "a bed has every temperament, and no lane is led by a copycat" (seed: u64) {
  var rng = random.new(seed)
  clams = settle(edit rng)
  expect Temperament.all.map(kind => clams.count(one => one.temperament == kind)) == [7, 7, 10]
  for index, one in clams { expect one.id == index and one.pose is :open }
  expect clams.all(one => one.spot.column < scene.home_column)
  for lane in 0..river.lanes {
    in_lane = clams.filter(one => one.spot.lane == lane)
    expect in_lane.min_by(one => one.spot.column) is some(leader) and leader.temperament != :copycat
  }
}

test "the places are each lane's clams, from upstream" (seed: u64, lane: Lane) {
  var rng = random.new(seed)
  in_lane = settle(edit rng).filter(one => one.spot.lane == lane).sorted_by(one => one.spot.column)
  expect in_lane.map(one => one.id)
    == List.filled_by(places_in(lane), index => Place { lane, index }.id())
}

test "no two clams have the same initial" {
  expect Set.of(List.filled_by(clam.count, id => "{initial(id)}")).size == clam.count
}

// A copycat follows the first neighbor in the bed that it notices.
test "the bed is in the order of the alphabet" { expect names.is_sorted() }

fn foul_spots(river: River) -> List<Spot> {
  var spots = List<Spot>()
  for column in 0..length {
    for lane in 0..lanes {
      if river.at(Spot { column, lane }) is :foul { spots.push(Spot { column, lane }) }
    }
  }

  spots
}

test "a drop of foul water keeps to its lane, moves a column each tick, and leaves" {
  var river = River.new(), entering = clean_strip
  lane = each(0..lanes)
  entering[lane] = :foul
  river.flow(entering)
  for column in 0..length {
    expect foul_spots(river) == [Spot { column, lane }]
    river.flow(clean_strip)
  }

  expect foul_spots(river).is_empty()
}

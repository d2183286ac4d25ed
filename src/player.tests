test "an open shell takes in food from clean or gritty water, and harm from foul" {
  var player = Player.new()
  for water in [Water.clean, :gritty, :foul] { player.spend_tick(water) }
  expect player == Player { shell: :open, food: 2, harm: 1 }
}

test "four ticks get in while it closes, whatever else is tried" {
  var player = Player.new()
  player.make(:close)
  for _ in 0..4 {
    player.make(each(Move.all))
    player.spend_tick(:foul)
  }

  expect player == Player { shell: :shut, food: 0, harm: 4 }
}

test "nothing gets in while it's shut, and it opens at once" {
  var player = Player { shell: :shut }
  player.spend_tick(each(Water.all))
  player.make(:open)
  player.spend_tick(:clean)
  expect player == Player { shell: :open, food: 1, harm: 0 }
}

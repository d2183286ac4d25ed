// Proofs that every game can be won, and that neither staying shut nor staying open wins one.
// Only tests call these functions. Each plays by one strategy, and is proved always to return true.
part of game

// This player can see the water, and shuts for any that's foul within five columns.
pub fn foresight_wins_unharmed(seed: u64) -> Bool {
  claim result

  var state = Game.new(seed)
  loop {
    state.play_with_foresight()
    if state.ending() is some(ending) {
      return ending is :survived and state.tide.health() == full_health
    }

    state.begin_next_tide()
  }
}

fn Game.play_with_foresight(edit self) {
  proved require @tide.is_unplayed() and @tide.health() > 0
  claim @tide.outcome() == :fed and @tide.health() == (old @tide).health()

  spec strips = @tide.planned()
  home = @tide.now.home
  while @tide.outcome() is none {
    invariant @tide.planned() == strips and @tide.now.home == home

    // Only a risky strip ever costs a tick's food.
    invariant @tide.now.player.food
      >= @tide.now.tick - risky_before(strips, home.lane, strip_ahead(@tide, 5))

    // The shell will be shut in time for any foul water that's too near to begin closing for.
    invariant every ahead in 1..=4 {
      if is_foul(strips, home.lane, strip_ahead(@tide, ahead)) {
        player.ticks_from_shut(@tide.now.player.shell) < ahead
      }
    }

    @make(if is_foul_water_near(@tide) { :close } else { :open })
    @step()
    proof water_is_as_planned(@tide, @tide.now.tick, home)
  }
}

// The index in the plan of the water that will reach the player in this many ticks.
spec fn strip_ahead(current: Tide, ticks: Int) -> Int {
  current.now.tick + ticks - 1 - current.now.home.column
}

fn is_foul_water_near(current: Tide) -> Bool {
  claim result == is_risky(current.planned(), current.now.home.lane, strip_ahead(current, 5))

  home = current.now.home
  for ahead in 1..6 {
    spot = Spot { ..home, column: home.column - ahead }
    proof water_is_as_planned(current, current.now.tick, spot)
    if current.now.river.at(spot) is :foul { return true }
  }

  false
}

// This holds of any tide, whatever happened in those before it.
pub fn staying_shut_loses(take state: Game) -> Bool {
  proved require state.tide.is_unplayed()
  claim result

  while state.tide.outcome() is none {
    invariant state.tide.now.player.food + player.ticks_from_shut(state.tide.now.player.shell) <= 4

    state.make(:close)
    state.step()
  }

  state.ending() is some(:starved | :poisoned)
}

pub fn staying_open_loses(seed: u64) -> Bool {
  claim result

  var state = Game.new(seed)
  loop {
    // Each tide has at least three hits, and each of those does at least four harm.
    invariant state.tide.is_unplayed()
      and state.tide.health() <= full_health - 12 * Int(state.tide.level)

    state.play_open()
    if state.ending() is some(ending) { return ending is not :survived }
    state.begin_next_tide()
  }
}

fn Game.play_open(edit self) {
  proved require @tide.is_unplayed()
  claim @tide.outcome() is not none and @tide.level == old @tide.level
  claim @tide.health() <= max((old @tide).health() - 4 * @tide.level.hits, 0)

  spec strips = @tide.planned()
  spec home = @tide.now.home
  while @tide.outcome() is none {
    invariant @tide.now.player.shell is :open
    invariant @tide.health()
      == (old @tide).health() - foul_before(strips, home.lane, strip_ahead(@tide, 1))

    @step()
    proof water_is_as_planned(@tide, @tide.now.tick, home)
  }
}

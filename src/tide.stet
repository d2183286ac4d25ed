// One tide as it's played, with a record of every tick for the replay.
import random { Rng }
import ./clam { Alarm, Clam, Tick }
import ./fairness
import ./inflow
import ./level { Level }
import ./player { Move }
import ./river { Lane, Spot, Strip }
import ./scene { Scene }

pub type Tide {
  pub readonly level: Level,
  pub readonly now: Scene,
  starting_health: Size,
  inflow: List<Strip>,

  // The screen copies the game at every event, so the scenes are shared.
  past: List<Frozen<Scene>> = [],
}
  claim @inflow.size == inflow.tide_ticks
  claim @past.size == @now.tick
  claim @now.player.harm <= @starting_health
  claim is_true_record(@past, @now, @inflow)

  // The plan is fair to the player where they really are.
  claim @now.home.column == scene.home_column
  claim fairness.is_balanced(@inflow, @level, @now.home.lane)
  claim fairness.is_foul_water_wide(@inflow, @now.home.lane) and fairness.is_grit_narrow(@inflow)

// From a clean river on, each scene has come from the one before it.
spec fn is_true_record(past: [Frozen<Scene>], now: Scene, planned: [Strip]) -> Bool {
  if past.size == 0 { return scene.is_opening(now) }
  last = past.size - 1
  last < planned.size
    and scene.is_opening(past[0].value)
    and leads_to(past[last].value, planned[last], now)
    and every tick in 0..last {
      leads_to(past[tick].value, planned[tick], past[tick + 1].value)
    }
}

// A scene is recorded after the moves of its tick. Whatever they were, none has hurried the shell.
spec fn leads_to(before: Scene, entering: Strip, after: Scene) -> Bool {
  scene.follows(before, entering, after)
    and player.ticks_from_shut(after.player.shell)
      >= player.ticks_from_shut(before.player.shell) - 1
}

pub type Outcome = fed | starved | poisoned

pub spec fn Tide.planned(self) -> [Strip] { @inflow }

pub spec fn Tide.is_unplayed(self) -> Bool { scene.is_opening(@now) and @now.player.shell is :open }

pub fn Tide.new(edit rng: Rng, level: Level, clams: [Clam], home: Lane, health: Size) -> Tide {
  proved require clam.are_open(clams)
  claim result.is_unplayed() and result.health() == health and result.level == level

  Tide {
    level,
    now: Scene.new(copy clams, home),
    starting_health: health,
    inflow: inflow.plan(edit rng, level, clams, home),
  }
}

pub fn Tide.health(self) -> Size {
  // Only harm that's been swallowed counts, so the meter can't give a warning.
  claim result + @now.player.harm == @starting_health

  @starting_health - @now.player.harm
}

pub fn Tide.ticks_left(self) -> Int { @inflow.size - @now.tick }

pub fn Tide.has_eaten_enough(self) -> Bool { @now.player.food >= @level.food_needed }

// Returns none while the tide is still running.
pub fn Tide.outcome(self) -> Outcome? {
  if @health() == 0 { return :poisoned }
  if @ticks_left() > 0 { return none }
  if @has_eaten_enough() { :fed } else { :starved }
}

pub fn Tide.scene_at(self, tick: Tick) -> read Scene {
  require tick <= @now.tick

  if tick == @now.tick { @now } else { @past[tick].value }
}

// The shell wasn't shut as the water of this tick arrived.
pub spec fn Tide.has_swallowed_at(self, tick: Tick) -> Bool {
  1 <= tick <= @now.tick and @scene_at(tick - 1).player.shell is not :shut
}

pub fn Tide.was_fed_at(self, tick: Tick) -> Bool {
  claim result == (@has_swallowed_at(tick) and @scene_at(tick).home_water() is not :foul)

  tick > 0 and @scene_at(tick).player.food > @scene_at(tick - 1).player.food
}

pub fn Tide.was_harmed_at(self, tick: Tick) -> Bool {
  claim result == (@has_swallowed_at(tick) and @scene_at(tick).home_water() is :foul)

  tick > 0 and @scene_at(tick).player.harm > @scene_at(tick - 1).player.harm
}

// The food that drifted past while the player was shut.
pub fn Tide.missed_food(self) -> Size {
  var missed: Size = 0
  for tick in 1..=@now.tick {
    if @scene_at(tick).home_water() is not :foul and not @was_fed_at(tick) { missed += 1 }
  }

  missed
}

pub spec fn has_made(before: Tide, move: Move, after: Tide) -> Bool {
  scene.has_made(before.now, move, after.now)
    and has_same_plan(before, after)
    and identical(after.past, before.past)
}

// One tick has been played by the rules, with the water that was planned for it.
pub spec fn has_stepped(before: Tide, after: Tide) -> Bool {
  before.inflow.get(before.now.tick) is some(entering)
    and scene.follows(before.now, entering, after.now)
    and player.has_kept_closing(before.now.player, after.now.player)
    and has_same_plan(before, after)
}

// The shell has closed at its usual pace and stayed shut, and the tide has been played to its end.
pub spec fn has_sat_out(before: Tide, after: Tide) -> Bool {
  after.outcome() is not none and has_waited_shut(before, after)
}

pub spec fn has_waited_shut(before: Tide, after: Tide) -> Bool {
  (start, was, now) = (before.now.tick, before.now.player, after.now.player)
  closing = player.ticks_from_shut(was.shell)
  has_same_plan(before, after)
    and start <= after.now.tick
    and now.food >= was.food
    and now.harm >= was.harm
    and now.food + now.harm == was.food + was.harm + min(closing, after.now.tick - start)
    and (every tick in 0..start { identical(after.scene_at(tick), before.scene_at(tick)) })
    and every tick in start..=after.now.tick {
      shell = after.scene_at(tick).player.shell
      shell is not :open and player.ticks_from_shut(shell) == max(closing - (tick - start), 0)
    }
}

spec fn has_same_plan(a: Tide, b: Tide) -> Bool {
  a.level == b.level and a.starting_health == b.starting_health and a.inflow == b.inflow
}

pub fn Tide.make(edit self, move: Move) {
  claim has_made(old self, move, self)

  @now.make(move)
}

pub fn Tide.step(edit self) {
  // The first is checked as the program runs, so it stops a test that steps too far, and the index
  // below needs no guard. The second makes the game's own callers prove that it never fails.
  require @outcome() is none
  proved require @outcome() is none

  claim has_stepped(old self, self)

  // The record keeps the scene that was just played, and nothing in it is rewritten.
  claim @now.tick == old @now.tick + 1
  claim every tick in 0..@now.tick { identical(@scene_at(tick), (old self).scene_at(tick)) }

  @past.push(Frozen.of(@now))
  @now.step(@inflow[@now.tick])
}

// At the alarm's tick, its starter snapped shut of its own accord, in the water that it names.
pub spec fn Tide.bears_out(self, alarm: Alarm) -> Bool {
  1 <= alarm.tick <= @now.tick and any index, one in @scene_at(alarm.tick).clams {
    one.id == alarm.starter
      and one.temperament is not :copycat
      and @scene_at(alarm.tick - 1).clams.get(index) is some(before)
      and before.pose is :open
      and one.pose is :shut(_)
      and @scene_at(alarm.tick).river.at(one.spot) == alarm.water
  }
}

// However many copycats an alarm has passed through, it still names the clam that started it.
pub proof fn alarms_are_borne_out(tide: Tide, tick: Tick) {
  require tick <= tide.now.tick

  claim tide.scene_at(tick).tick == tick
  claim every one in tide.scene_at(tick).clams {
    if one.pose is :shut(closure) { tide.bears_out(closure.alarm) }
  }

  if tick > 0 {
    alarms_are_borne_out(tide, tick - 1)
    prove scene.follows(tide.scene_at(tick - 1), tide.inflow[tick - 1], tide.scene_at(tick))
  }
}

// Each drop in the record is the one that was planned to enter its lane, as many ticks before as
// it has come columns.
pub proof fn water_is_as_planned(tide: Tide, tick: Tick, spot: Spot) {
  require tick <= tide.now.tick

  claim if tide.planned().get(tick - 1 - spot.column) is some(entered) {
    tide.scene_at(tick).river.at(spot) == entered[spot.lane]
  } else {
    tide.scene_at(tick).river.at(spot) is :clean
  }

  if tick > 0 and spot.column > 0 {
    water_is_as_planned(tide, tick - 1, Spot { ..spot, column: spot.column - 1 })
  }
}

// The tides were planned alike, and opened on the same bed. Their players may differ in anything.
pub spec fn is_same_tide(a: Tide, b: Tide) -> Bool {
  a.level == b.level
    and a.inflow == b.inflow
    and a.now.home == b.now.home
    and a.scene_at(0).clams == b.scene_at(0).clams
}

// Whatever their players did, two such tides have the same water and neighbors at every tick.
pub proof fn player_changes_nothing(a: Tide, b: Tide, tick: Tick) {
  require is_same_tide(a, b) and tick <= a.now.tick and tick <= b.now.tick

  claim every spot: Spot {
    a.scene_at(tick).river.at(spot) == b.scene_at(tick).river.at(spot)
  }

  claim a.scene_at(tick).clams == b.scene_at(tick).clams

  prove every spot: Spot {
    a.scene_at(tick).river.at(spot) == b.scene_at(tick).river.at(spot)
  } by {
    water_is_as_planned(a, tick, spot)
    water_is_as_planned(b, tick, spot)
  }

  alarms_are_borne_out(a, tick)
  alarms_are_borne_out(b, tick)
  if tick > 0 {
    player_changes_nothing(a, b, tick - 1)
    prove scene.follows(a.scene_at(tick - 1), a.inflow[tick - 1], a.scene_at(tick))
    prove scene.follows(b.scene_at(tick - 1), a.inflow[tick - 1], b.scene_at(tick))
  }
}

// A whole game: five tides on one bed, with health and food carried from each to the next.
import random { Rng }
import ./bed
import ./clam { Clam, ClamId }
import ./fairness { foul_before, is_foul, is_risky, risky_before }
import ./false_alarms
import ./player { Move }
import ./river { Lane, Spot }
import ./snaps { Tallies }
import ./tide { Tide, water_is_as_planned }

part same_river, survival

pub const full_health = 40

// A seed that the game picks is below this, so that it's easy to pass on.
pub const short_seeds = 1_000_000

pub type Game {
  pub readonly seed: u64,
  pub readonly tide: Tide,

  // The clams that the replays of earlier tides have caught starting a false alarm.
  pub readonly known_jumpy: List<ClamId> = [],

  // The snaps of the tides that have ended. A running tide's would give its water away.
  pub readonly tallies: Tallies = snaps.none_yet,
  earlier_food: Size = 0,
  bed: List<Clam>,

  // The player's lane in each tide. It changes so that different neighbors matter.
  homes: List<Lane>,
  rng: Rng,
}
  claim clam.are_open(@bed)

pub type Ending = survived | starved | poisoned

pub fn Game.new(seed: u64) -> Game {
  claim result.tide.is_unplayed() and result.tide.health() == 40 and result.tide.level is :neap
  claim result.total_food() == 0 and result.known_jumpy.is_empty()
  claim every tally in result.tallies { tally.foul + tally.gritty + tally.clean == 0 }

  var rng = random.new(seed)
  clams = bed.settle(edit rng)
  var homes: List<Lane> = [1, 2, 3, 4, 5]
  rng.shuffle(edit homes)
  tide = Tide.new(edit rng, :neap, clams, homes[0], full_health)
  Game { seed, tide, bed: clams, homes, rng }
}

// Returns a fresh game on another river.
pub fn Game.another(self) -> Game {
  claim result.seed != @seed

  var rng = copy @rng
  var seed = @seed
  while seed == @seed { seed = u64(rng.below(short_seeds)) }
  Game.new(seed)
}

pub fn Game.total_food(self) -> Size { @earlier_food + @tide.now.player.food }

// Returns none while there's more to play.
pub fn Game.ending(self) -> Ending? {
  match try @tide.outcome() {
    :fed => if @tide.level.next() is none { :survived } else { none }
    :starved => :starved
    :poisoned => :poisoned
  }
}

pub fn Game.make(edit self, move: Move) {
  claim tide.has_made(old @tide, move, @tide)

  @tide.make(move)
}

pub fn Game.step(edit self) {
  proved require @tide.outcome() is none
  claim tide.has_stepped(old @tide, @tide)
  claim if @tide.outcome() is none {
    @tallies == old @tallies
  } else {
    snaps.has_added(old @tallies, @tide, @tallies)
  }

  @tide.step()
  if @tide.outcome() is not none { @tallies = snaps.added(@tallies, @tide) }
}

// Closes the shell, which takes as long as ever, and plays the rest of the tide.
pub fn Game.sit_out(edit self) {
  proved require @tide.outcome() is none and @tide.has_eaten_enough()
  claim tide.has_sat_out(old @tide, @tide) and snaps.has_added(old @tallies, @tide, @tallies)
  claim is_same_river(old self, self)

  @make(:close)
  while @tide.outcome() is none {
    invariant tide.has_waited_shut(old @tide, @tide)
    invariant if @tide.outcome() is none {
      @tallies == old @tallies
    } else {
      snaps.has_added(old @tallies, @tide, @tallies)
    }

    @step()
  }
}

pub fn Game.begin_next_tide(edit self) {
  require @tide.outcome() == :fed and @ending() is none

  claim @tide.is_unplayed() and Int(@tide.level) == Int(old @tide.level) + 1
  claim @tide.health() == (old @tide).health() and @total_food() == (old self).total_food()

  // Every mark is kept, and just the clams that started a false alarm in this tide gain one.
  claim every id: ClamId {
    @known_jumpy.has(id)
      == ((old @known_jumpy).has(id)
        or false_alarms.find(old @tide).any(alarm => alarm.starter == id))
  }

  level = @tide.level.next() else panic("a game that hasn't ended has another tide")
  for alarm in false_alarms.find(@tide) { @known_jumpy.push_unique(alarm.starter) }
  @earlier_food = @total_food()
  @tide = Tide.new(edit @rng, level, @bed, @homes[Int(level)], @tide.health())
}

// The player's clam: its shell, and what gets in through it during one tide.
import ./river { Water }

pub const closing_ticks = 4

pub type TicksLeft = Int where 1 <= it <= closing_ticks
pub type Shell = open | closing(TicksLeft) | shut

pub type Player {
  pub readonly shell: Shell = :open,
  pub readonly food: Size = 0,
  pub readonly harm: Size = 0,
}

pub type Move = close | open

pub fn Player.new() -> Player { Player {} }

// How many more ticks of water get in, at the least, before this shell is shut.
spec fn ticks_from_shut(shell: Shell) -> Int {
  match shell {
    :open => 4
    :closing(left) => left
    :shut => 0
  }
}

// A shell that has begun to close can't be hurried or stopped.
pub fn Player.make(edit self, move: Move) {
  claim @food == old @food and @harm == old @harm
  claim ticks_from_shut(@shell) >= ticks_from_shut(old @shell)
  claim if move is :close {
    @shell is not :open and ticks_from_shut(@shell) == ticks_from_shut(old @shell)
  }

  claim if move is :open {
    @shell == if (old @shell) is :shut { Shell.open } else { old @shell }
  }

  match move {
    :close => if @shell is :open { @shell = :closing(closing_ticks) }
    :open => if @shell is :shut { @shell = :open }
  }
}

// What one tick in this water does to the score.
pub spec fn has_fed(before: Player, water: Water, after: Player) -> Bool {
  food = after.food - before.food
  harm = after.harm - before.harm
  if before.shell is :shut { return food == 0 and harm == 0 }
  if water is :foul { food == 0 and harm == 1 } else { food == 1 and harm == 0 }
}

pub fn Player.spend_tick(edit self, water: Water) {
  claim has_fed(old self, water, self)
  claim if (old @shell) is :closing(_) {
    ticks_from_shut(@shell) == ticks_from_shut(old @shell) - 1
  } else {
    @shell == old @shell
  }

  if @shell is :shut { return }
  match water {
    :clean | :gritty => @food += 1
    :foul => @harm += 1
  }

  if @shell is :closing(left) {
    @shell = if left == 1 { :shut } else { :closing(left - 1) }
  }
}

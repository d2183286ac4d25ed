// The player's clam: its shell, and what gets in through it during one tide.
import ./river { Water }

pub const closing_ticks = 4

pub type TicksLeft = Int where 1 <= it <= closing_ticks
pub type Shell = open | closing(TicksLeft) | shut

pub type Player {
  pub readonly shell: Shell = :open,
  pub readonly food: Size = 0,
  pub readonly harm: Size = 0,
}

pub type Move = close | open

pub fn Player.new() -> Player { Player {} }

// How many more ticks of water get in, at the least, before this shell is shut.
pub spec fn ticks_from_shut(shell: Shell) -> Int {
  match shell {
    :open => 4
    :closing(left) => left
    :shut => 0
  }
}

// What a move does. A shell that has begun to close can't be hurried or stopped.
pub spec fn has_made(before: Player, move: Move, after: Player) -> Bool {
  if after.food != before.food or after.harm != before.harm { return false }
  match move {
    :close =>
      after.shell is not :open and ticks_from_shut(after.shell) == ticks_from_shut(before.shell)
    :open => after.shell == if before.shell is :shut { Shell.open } else { before.shell }
  }
}

pub fn Player.make(edit self, move: Move) {
  claim has_made(old self, move, self)
  claim ticks_from_shut(@shell) >= ticks_from_shut(old @shell)

  match move {
    :close => if @shell is :open { @shell = :closing(closing_ticks) }
    :open => if @shell is :shut { @shell = :open }
  }
}

// What one tick in this water does to the score.
pub spec fn has_fed(before: Player, water: Water, after: Player) -> Bool {
  food = after.food - before.food
  harm = after.harm - before.harm
  if before.shell is :shut { return food == 0 and harm == 0 }
  if water is :foul { food == 0 and harm == 1 } else { food == 1 and harm == 0 }
}

// What one tick does to the shell.
pub spec fn has_kept_closing(before: Player, after: Player) -> Bool {
  if before.shell is :closing(_) {
    ticks_from_shut(after.shell) == ticks_from_shut(before.shell) - 1
  } else {
    after.shell == before.shell
  }
}

pub fn Player.spend_tick(edit self, water: Water) {
  claim has_fed(old self, water, self)
  claim has_kept_closing(old self, self)

  if @shell is :shut { return }
  match water {
    :clean | :gritty => @food += 1
    :foul => @harm += 1
  }

  if @shell is :closing(left) {
    @shell = if left == 1 { :shut } else { :closing(left - 1) }
  }
}

// The player's side of the notebook. It's kept apart from the game, so it can't change the river.
import ./bed { Place }
import ./clam { Temperament }
import ./river { Lane }

// What the player takes each clam to be, in the order of the bed.
pub type Guesses = [Temperament?; clam.count]

pub const no_guesses: Guesses = [none; clam.count]

pub type Notebook {
  pub readonly guesses: Guesses = no_guesses,

  // A clam is picked just while the notebook is open.
  pub readonly picked: Place? = none,
}

pub fn Notebook.new() -> Notebook { Notebook {} }

pub fn Notebook.is_open(self) -> Bool { @picked is not none }

// The player is downstream of the whole bed, so the last clam in their lane is the nearest.
pub fn Notebook.open(edit self, home: Lane) {
  @picked = Place { lane: home, index: bed.places_in(home) - 1 }
}

pub fn Notebook.close(edit self) { @picked = none }

// Replaces the picked clam's guess, or rubs it out if `guess` is none.
pub fn Notebook.write(edit self, guess: Temperament?) {
  place = @picked else panic("the notebook is open")
  @guesses[place.id()] = guess
}

// Moves the pick downstream, or upstream if `places` is negative, and stops at the lane's end.
pub fn Notebook.move_along(edit self, places: Int) {
  from = @picked else panic("the notebook is open")
  @picked = nearest_place(from.lane, from.index + places)
}

// Moves the pick down the page, or up if `lanes` is negative, and stops at the bank.
pub fn Notebook.move_across(edit self, lanes: Int) {
  from = @picked else panic("the notebook is open")
  @picked = nearest_place((from.lane + lanes).clamp(0, river.lanes - 1), from.index)
}

fn nearest_place(lane: Lane, index: Int) -> Place {
  Place { lane, index: index.clamp(0, bed.places_in(lane) - 1) }
}

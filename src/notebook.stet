// The player's side of the notebook. It's kept apart from the game, so it can't change the river.
import ./bed { Place }
import ./river { Lane }

pub type Notebook {
  // A clam is picked just while the notebook is open.
  pub readonly picked: Place? = none,
}

pub fn Notebook.new() -> Notebook { Notebook {} }

pub fn Notebook.is_open(self) -> Bool { @picked is not none }

// The player is downstream of the whole bed, so the last clam in their lane is the nearest.
pub fn Notebook.open(edit self, home: Lane) {
  @picked = Place { lane: home, index: bed.places_in(home) - 1 }
}

pub fn Notebook.close(edit self) { @picked = none }

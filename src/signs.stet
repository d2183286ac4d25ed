// The signs that several screens share, so that each means the same wherever it's drawn.
import extra/tui { Color }
import ./clam { ClamId, Temperament }
import ./notebook { Guesses }
import ./palette
import ./river { Water }

pub data Sign { text: Str, color: Color }

pub table of_water(water: Water) -> Sign {
  :foul   => Sign { text: "▒", color: palette.foul }
  :gritty => Sign { text: ":", color: palette.grit }
  :clean  => Sign { text: "~", color: palette.silt }
}

pub table of_guess(guess: Temperament?) -> Str {
  some(:reliable) => "+"
  some(:jumpy)    => "?"
  some(:copycat)  => "="
  none            => ""
}

// The mark of a clam that has started a false alarm in an earlier tide.
pub const cried_wolf = "!"

// What's written after a clam: its mark, and then the player's guess. Either may be empty.
pub data Badge { mark: Str, guess: Str }

pub fn badge_of(id: ClamId, known_jumpy: [ClamId], guesses: Guesses) -> Badge {
  Badge { mark: if known_jumpy.has(id) { cried_wolf } else { "" }, guess: of_guess(guesses[id]) }
}

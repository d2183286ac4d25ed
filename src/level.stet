// The five tides of a game, in order.

// `hits` and `misses` count the foul patches that do and don't cross the player's lane.
pub table Level | title: Str     | food_needed: Size | hits: Size | misses: Size | grit: Size {
  neap          | "Neap tide"    | 120               | 3          | 1            | 4
  morning       | "Morning tide" | 135               | 3          | 2            | 5
  evening       | "Evening tide" | 145               | 4          | 2            | 5
  spring        | "Spring tide"  | 155               | 4          | 3            | 6
  storm         | "Storm tide"   | 160               | 5          | 3            | 6
}

pub fn Level.next(self) -> Level? { Level.all.get(Int(self) + 1) }

pub fn Level.heading(self) -> Text { "{@title}, {Int(self) + 1} of {Level.all.size}" }

// Nothing that the player does, even sitting out, changes the water or the neighbors. The app keeps
// `is_same_river` through a tide, and the proof here carries it into the next. Within each tide,
// `tide.player_changes_nothing` says what that means for every tick.
part of game

// The games have the same tide planned, and the same to come. The players may have done anything.
pub spec fn is_same_river(a: Game, b: Game) -> Bool {
  identical(a.rng, b.rng)
    and a.bed == b.bed
    and a.homes == b.homes
    and tide.is_same_tide(a.tide, b.tide)
}

// Two games that are on the same river still are in their next tide.
pub fn next_tides_are_alike(take a: Game, take b: Game) -> ProofOnly<Bool> {
  proved require is_same_river(a, b)
  claim result

  a.begin_next_tide()
  b.begin_next_tide()
  proof_only(is_same_river(a, b))
}

// Lays out the bed of neighbors, which stays the same for a whole game.
import random { Rng }
import ./clam { Clam, ClamId, Temperament }
import ./river { Lane, Spot }

const spacing = 9
const max_scatter = 2

const names: [Str; clam.count] = [
  "Ada", "Bo", "Cleo", "Dot", "Ed", "Fay", "Gus", "Hal", "Ida", "Jo", "Kit", "Lou",
  "Mo", "Ned", "Opal", "Pip", "Quin", "Rex", "Sal", "Tam", "Una", "Vic", "Wes", "Xan",
]

pub fn name(id: ClamId) -> Str { names[id] }

pub fn initial(id: ClamId) -> Str { names[id].first_bytes(1) }

pub fn places_in(lane: Lane) -> Size {
  if lane % 2 == 0 { 3 } else { 4 }
}

// Where a clam is in every bed. `index` counts along its lane from upstream.
pub data Place { lane: Lane, index: Size } where index < places_in(lane)

// Each pair of lanes holds seven clams.
pub fn Place.id(self) -> ClamId { @lane * 7 / 2 + @index }

// The lanes hold three and four clams by turns, staggered like bricks. The first of each lane is
// never a copycat, so no foul water can reach the player without passing a clam that reacts to it.
pub fn settle(edit rng: Rng) -> List<Clam> {
  claim clam.are_open(result)

  var leaders = shuffled_temperaments(edit rng, reliable: 3, jumpy: 4, copycats: 0)
  var others = shuffled_temperaments(edit rng, reliable: 4, jumpy: 3, copycats: 10)
  var clams = List<Clam>()
  for lane in 0..river.lanes {
    first_column = if lane % 2 == 0 { 6 } else { 2 }
    for place in 0..places_in(lane) {
      column = first_column + place * spacing + rng.between(0, max_scatter)
      dealt = if place == 0 { leaders.pop() } else { others.pop() }
      temperament = dealt else panic("there's a temperament for each place")
      clams.push(Clam { id: clams.size, spot: Spot { column, lane }, temperament })
    }
  }

  clams
}

fn shuffled_temperaments(
  edit rng: Rng,
  reliable: Size,
  jumpy: Size,
  copycats: Size,
) -> List<Temperament> {
  var deck = List.filled(reliable, Temperament.reliable)
  deck.grow_by(jumpy, :jumpy)
  deck.grow_by(copycats, :copycat)
  rng.shuffle(edit deck)
  deck
}

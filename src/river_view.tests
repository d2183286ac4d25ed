import ./playing { new_tide, played }

test "every clam is drawn whole, with its initial" (seed: u64, home: river.Lane) {
  text = murky(Sighting.new(new_tide(seed, home: home).now), [], false).text()
  for id in 0..clam.count { expect text.count("▂▂▃{bed.initial(id)}▆") == 1 }
  expect text.lines()[2 + 2 * home].contains("▂▂▃YOU▆")
}

test "only the clams that are known to be jumpy are marked" {
  text = murky(Sighting.new(new_tide(1).now), [2], false).text()
  expect text.contains("▂▂▃C▆!") and text.count("!") == 1
}

test "all through a tide, the shells show and the water doesn't" {
  tide = played(new_tide(1, :storm), _ => true)
  for tick in 4..=250 {
    scene = tide.scene_at(tick)
    text = murky(Sighting.new(scene), [], false).text()
    expect text.contains("▄▆█YOU▆") and not text.contains("▒") and not text.contains(":")
    for one in scene.clams {
      expect text.contains("▄▆█{bed.initial(one.id)}▆") == (one.pose is :shut(_))
    }
  }
}

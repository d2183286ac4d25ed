import ./level { Level }
import ./test_helpers/playing { new_tide, played }

test "a reliable clam snaps only in foul water, and a jumpy one never in clean" (
  seed: u64,
  level: Level,
) {
  tide = played(new_tide(seed, level), _ => false)
  tallies = added(none_yet, tide)
  for one in tide.now.clams {
    if one.temperament is :reliable { expect tallies[one.id].gritty == 0 }
    if one.temperament is not :copycat { expect tallies[one.id].clean == 0 }
  }
}

test "each closure counts once, by its first tick's water, even if that tick is the last" {
  var tide = new_tide(each(1, 2, 3), :storm), expected = none_yet
  while tide.outcome() is none {
    tide.step()
    for one in tide.now.clams {
      :shut(closure) = one.pose else continue
      if closure.since < tide.now.tick { continue }
      match tide.now.river.at(one.spot) {
        :foul => expected[one.id].foul += 1
        :gritty => expected[one.id].gritty += 1
        :clean => expected[one.id].clean += 1
      }
    }

    expect added(none_yet, tide) == expected
  }

  expect expected != none_yet
}

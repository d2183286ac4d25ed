import ./clam { Alarm, Closure }

test "a snap is lit for three ticks, whatever caused it" {
  alarm = Alarm { starter: 0, tick: 10, water: each(river.Water.gritty, river.Water.foul) }
  pose = Pose.shut(Closure { alarm, since: 10, last_fright: 10 })
  expect [10, 12, 13].map(now => look_of(pose, now)) == [:snapping, :snapping, :shut]
  expect look_of(:open, 10) == :open
}

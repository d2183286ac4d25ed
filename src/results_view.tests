test "culprits are listed with the worst first" {
  alarms = [
    FalseAlarm { starter: 0, tick: 5, copycats: [7] },
    FalseAlarm { starter: 1, tick: 9, copycats: [7, 8] },
    FalseAlarm { starter: 1, tick: 40, copycats: [8] },
  ]

  expect culprit_lines(alarms) == [
    "Bo     started 2 false alarms, and was copied 3 times",
    "Ada    started 1 false alarm, and was copied 1 time",
  ]

  expect culprit_lines([]) == ["Nobody."]
}

import ./example

const trial = Trial { vehicle: example.truck, ballast: Ballast {}, front: 30 }
const sheet = example.long_blade.data_sheet()
const no_limits = Limits { steer: none, drive: none, trailer: none, whole: none }

test "the stretch runs from the trailer's limit to the drive group's" {
  // The blade's moment is 570,240 kg·m. The trailer can take 12,200 kg of it, for a span of 46.74 m
  // or more. The drive group needs it to take 9,186 kg, for a span of 62.08 m or less.
  limits = Limits { ..no_limits, drive: 21_000, trailer: 24_000 }
  expect trial.workable(sheet, limits) == Stretch { start: 498, end: 651 }
}

test "no position helps a rig that's too heavy as a whole" {
  stretch = trial.workable(sheet, Limits { ..no_limits, whole: 49_799 })
  expect stretch.end <= stretch.start
}

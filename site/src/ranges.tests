import ./blade { Blade }
import ./example
import ./specimens { every_possible, rough_rig }
import ./verdict

test "the example's ranges, with tolerances of 500 kg and 0.3 m" {
  loose = Blade { ..example.long_blade, weight_tolerance: 500, balance_tolerance: 30 }
  loaded = Rig.of(loose, example.truck, example.loaded().setup) else panic("it should fit")
  expect ranges_of(loaded) == Ranges {
    steer: LoadRange { lowest: 7606, highest: 7689 },
    drive: LoadRange { lowest: 18_986, highest: 19_792 },
    trailer: LoadRange { lowest: 22_409, highest: 23_129 },
    whole: LoadRange { lowest: 49_300, highest: 50_300 },
  }
}

test "the ranges agree with weighing every possible blade" (seed: u32) {
  loaded = rough_rig(seed)
  weighed = every_possible(loaded).map(exact => verdict.loads_of(exact))
  for part in Part.all {
    (range, figures) = (ranges_of(loaded).on(part), weighed.map(found => found.on(part)))
    expect figures.min() == range.lowest and figures.max() == range.highest
  }
}

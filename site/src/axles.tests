import ./example
import ./specimens { every_possible, rough_rig }
import ./vehicle { Group, Vehicle }

fn shares(load: Int, count: Axles) -> List<Int> {
  List.filled_by(count, place => axle_share(load, count, place))
}

test "the example's axles are numbered from the front, and share 7,647, 19,387 and 22,766 kg" {
  listed = axles_of(example.loaded())
  expect listed.map(axle => axle.number) == [1, 2, 3, 4, 5, 6, 7]
  expect listed.map(axle => axle.group)
    == [:steer, :drive, :drive, :trailer, :trailer, :trailer, :trailer]
  expect listed.map(axle => axle.load) == [7647, 9694, 9693, 5692, 5692, 5691, 5691]
}

test "the front axles take what's left over, even of a load that's tiny or negative" {
  expect shares(2, 3) == [1, 1, 0]
  expect shares(0, 2) == [0, 0]
  expect shares(-1, 3) == [0, 0, -1]
  expect shares(-5, 2) == [-2, -3]
}

test "the shares add up, and each is less than a kilogram from exact" (load: i32, count: Axles) {
  found = shares(load, count)
  expect found.sum() == load
  expect found.all(share => (share * count - load).abs() < count)
}

test "the figures at worst agree with listing every possible blade" (
  seed: u32,
  steer: Axles,
  drive: Axles,
  trailer: Axles,
) {
  rough = rough_rig(seed)
  truck = Vehicle {
    ..rough.vehicle,
    steer: Group { ..rough.vehicle.steer, axles: steer },
    drive: Group { ..rough.vehicle.drive, axles: drive },
    trailer: Group { ..rough.vehicle.trailer, axles: trailer },
  }

  loaded = Rig.of(rough.blade, truck, rough.setup) else panic("it should fit")
  lists = every_possible(loaded).map(axles_of)
  for position, axle in axles_of(loaded) {
    expect lists.map(listed => listed[position].load).max() == axle.at_worst
  }
}

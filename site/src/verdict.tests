import ./blade { Blade }
import ./example
import ./rig { Ballast }
import ./specimens { every_possible, rough_rig, route_near }

// The example weighs 7,647 + 19,387 + 22,766 = 49,800 kg, on 1, 2 and 4 axles.
fn crosses(bridge: Bridge) -> Bool {
  strong = Bridge { name: "Strong", per_axle: 20_000, whole: 100_000 }
  is_open(Route { name: "A", bridges: [strong, bridge, strong] }, example.loaded())
}

test "a load that equals a limit passes, and one kilogram more doesn't" {
  short = each(0, 1)
  bridge = each(
    Bridge { name: "B", steer: 7647 - short },
    Bridge { name: "B", drive: 19_387 - short },
    Bridge { name: "B", trailer: 22_766 - short },
    Bridge { name: "B", whole: 49_800 - short },
    Bridge { name: "B", per_axle: 9694 - short },
    Bridge { name: "B", per_axle: 9694 - short, drive: 30_000 },
    Bridge { name: "B", per_axle: 15_000, drive: 19_387 - short },
  )
  expect crosses(bridge) == (short == 0)
}

test "a blank limit is no limit, and a limit of zero closes the bridge" {
  expect crosses(Bridge { name: "B" })
  expect not crosses(Bridge { name: "B", whole: 0 })
}

fn hazard_of(blade: Blade, vehicle: Vehicle, ballast: Ballast = Ballast {}) -> Hazard? {
  rig = Rig.of(blade, vehicle, Setup { front: 30, rear: 550, ballast }) else panic("it should fit")
  found = hazard(vehicle, rig.setup, loads_of(rig))
  expect is_open(Route { name: "No bridges", bridges: [] }, rig) == (found is none)
  found
}

test "a hazard closes even a route with no bridges" {
  (blade, truck) = (example.long_blade, example.truck)
  expect hazard_of(blade, Vehicle {
    ..truck,
    steer_minimum: 7647,
    shortest_span: 5200,
    cab_room: 300,
  }) is none

  expect hazard_of(blade, Vehicle { ..truck, steer_minimum: 7648 }) == :light_steering
  expect hazard_of(blade, Vehicle { ..truck, shortest_span: 5201 }) == :too_close
  expect hazard_of(blade, Vehicle { ..truck, cab_room: 299 }) == :hits_cab

  heavy = Vehicle { ..truck, block_weight: 20_000 }
  expect hazard_of(blade, heavy, Ballast { blocks: 10, mount: :root }) == :blade_tips
  expect hazard_of(blade, heavy, Ballast { blocks: 3, mount: :nose }) == :drive_lifts
}

test "the verdict agrees with trying every possible blade" {
  var seen = Set<Verdict>()
  for seed in 0..400 {
    loaded = rough_rig(u32(seed))
    tried = route_near(loaded, u32(seed))
    var expected = Verdict.open
    for exact in every_possible(loaded) {
      if is_open(tried, exact) or expected == :closed { continue }
      expected = if exact.blade.data_sheet() == loaded.blade.data_sheet() {
        :closed
      } else {
        :weigh_first
      }
    }

    expect verdict_on(tried, loaded) == expected
    _ = seen.add(expected)
  }

  expect seen.size == 3
}

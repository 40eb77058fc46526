import ./example
import ./route { Bridge }

// The example weighs 7,647 + 19,387 + 22,766 = 49,800 kg, on 1, 2 and 4 axles.
fn example_on(truck: Vehicle, carried: Ballast = Ballast {}) -> Rig {
  Rig.of(example.long_blade, truck, Setup { front: 30, rear: 550, ballast: carried })
    else panic("it should fit")
}

fn reason_at(bridge: Bridge, loaded: Rig) -> Text {
  reason(Route { name: "A", bridges: [bridge] }, loaded)
}

test "a reason names the part, the bridge and what there is to spare" {
  (bridge, expected) = each(
    (Bridge { name: "Ford" }, "No limits entered"),
    (Bridge { name: "Ford", steer: 7647 }, "Steering axle 0 kg under at Ford"),
    (Bridge { name: "Ford", whole: 49_799 }, "Total weight 1 kg over at Ford"),
    (Bridge { name: "Ford", per_axle: 9000, drive: 30_000 }, "Drive group 1,387 kg over at Ford"),
  )
  expect reason_at(bridge, example.loaded()) == expected
}

test "a hazard is the reason, unless a limit is broken too" {
  (truck, heavy) = (example.truck, Vehicle { ..example.truck, block_weight: 20_000 })
  (loaded, expected, advice) = each(
    (
      example_on(Vehicle { ..truck, cab_room: 299 }),
      "The root hits the cab",
      "0.01 m into the cab",
    ),
    (example_on(heavy, Ballast { blocks: 10, mount: :root }), "The blade tips", "off the root"),
    (example_on(Vehicle { ..truck, shortest_span: 5201 }), "The supports are too close", "52.01 m"),
    (example_on(heavy, Ballast { blocks: 3 }), "The drive group lifts", "off the nose"),
    (
      example_on(Vehicle { ..truck, steer_minimum: 7648 }),
      "The steering axle is too light",
      "is 1 kg short",
    ),
  )
  expect reason_at(Bridge { name: "Ford" }, loaded) == expected
  expect reason_at(Bridge { name: "Ford", whole: 1_000_000 }, loaded) == expected
  expect reason_at(Bridge { name: "Ford", whole: 1 }, loaded).ends_with("kg over at Ford")
  expect (warning(loaded) else "").contains(advice)
}

test "a reason gives a bridge's place just when another has exactly its name" {
  (weak, ford) = (Bridge { name: "Culvert", whole: 49_799 }, Bridge { name: "Ford" })
  (bridges, expected) = each(
    ([weak, ford, Bridge { name: "Culvert" }], "Culvert (bridge 1)"),
    ([Bridge { name: "Culvert" }, ford, weak], "Culvert (bridge 3)"),
    ([Bridge { name: "culvert" }, ford, weak], "Culvert"),
    ([ford, ford, weak], "Culvert"),
  )
  expect reason(Route { name: "A", bridges }, example.loaded())
    == "Total weight 1 kg over at {expected}"
}

// The same rig, with tolerances of 500 kg and 0.3 m.
fn loosened(exact: Rig) -> Rig {
  loose = Blade { ..exact.blade, weight_tolerance: 500, balance_tolerance: 30 }
  Rig.of(loose, exact.vehicle, exact.setup) else panic("it should fit")
}

test "a reason is at worst, unless the route is Closed or has no limits" {
  (bridge, expected) = each(
    (Bridge { name: "Ford" }, "No limits entered"),
    (Bridge { name: "Ford", drive: 19_792 }, "Drive group 0 kg under at Ford, at worst"),
    (Bridge { name: "Ford", drive: 19_791 }, "Drive group 1 kg over at Ford, at worst"),
    (Bridge { name: "Ford", drive: 19_386 }, "Drive group 1 kg over at Ford"),
    // The groups' highest loads add up to 50,610 kg, which no one blade gives.
    (Bridge { name: "Ford", whole: 50_300 }, "Total weight 0 kg under at Ford, at worst"),
    // The data sheet's blade is nearest to the steering limit, but the total varies more.
    (
      Bridge { name: "Ford", steer: 7647, whole: 49_900 },
      "Total weight 400 kg over at Ford, at worst",
    ),
    (Bridge { name: "Ford", steer: 7646, whole: 49_900 }, "Steering axle 1 kg over at Ford"),
  )
  expect reason_at(bridge, loosened(example.loaded())) == expected
}

test "a hazard that only another possible blade has is given at worst" {
  (block_weight, carried, expected, warned) = each(
    (
      18_500,
      Ballast { blocks: 10, mount: :root },
      "The blade tips",
      "The blade lifts off the rear support",
    ),
    (23_000, Ballast { blocks: 2 }, "The drive group lifts", "The drive group lifts off the road"),
  )
  exact = example_on(Vehicle { ..example.truck, block_weight }, carried)
  expect warning(exact) is none
  expect reason_at(Bridge { name: "Ford" }, loosened(exact)) == "{expected}, at worst"
  expect (warning(loosened(exact)) else "").starts_with("{warned}, at worst. ")
}

test "the data sheet's own hazard comes before whatever another blade might do" {
  // A lighter blade would tip, and a heavier one would break the limit.
  truck = Vehicle { ..example.truck, block_weight: 18_500, steer_minimum: 30_000 }
  exact = example_on(truck, Ballast { blocks: 10, mount: :root })
  expect worst_hazard(loosened(exact)) == :blade_tips
  expect warning(loosened(exact)) == warning(exact)
  expect reason_at(Bridge { name: "Ford", whole: 234_800 }, loosened(exact))
    == "The steering axle is too light"
}

test "a blade's size has just the tolerances that aren't zero" {
  expect blade_size(Blade { ..example.long_blade, weight_tolerance: 1500 })
    == "78.0 m · 26,400 kg ± 1,500 kg"
  expect blade_size(Blade { ..example.long_blade, balance_tolerance: 5 })
    == "78.0 m · 26,400 kg · balance ± 0.05 m"
}

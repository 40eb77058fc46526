import ./example
import ./route { Bridge }

// The example weighs 7,647 + 19,387 + 22,766 = 49,800 kg, on 1, 2 and 4 axles.
fn example_on(truck: Vehicle, carried: Ballast = Ballast {}) -> Rig {
  Rig.of(example.long_blade, truck, Setup { front: 30, rear: 550, ballast: carried })
    else panic("it should fit")
}

fn reason_at(bridge: Bridge, loaded: Rig) -> Text {
  reason(Route { name: "A", bridges: [bridge] }, loaded)
}

test "a reason names the part, the bridge and what there is to spare" {
  (bridge, expected) = each(
    (Bridge { name: "Ford" }, "No limits entered"),
    (Bridge { name: "Ford", steer: 7647 }, "Steering axle 0 kg under at Ford"),
    (Bridge { name: "Ford", whole: 49_799 }, "Total weight 1 kg over at Ford"),
    (Bridge { name: "Ford", per_axle: 9000, drive: 30_000 }, "Drive group 1,387 kg over at Ford"),
  )
  expect reason_at(bridge, example.loaded()) == expected
}

test "a hazard is the reason, unless a limit is broken too" {
  (truck, heavy) = (example.truck, Vehicle { ..example.truck, block_weight: 20_000 })
  (loaded, expected, advice) = each(
    (
      example_on(Vehicle { ..truck, cab_room: 299 }),
      "The root hits the cab",
      "0.01 m into the cab",
    ),
    (example_on(heavy, Ballast { blocks: 10, mount: :root }), "The blade tips", "off the root"),
    (example_on(Vehicle { ..truck, shortest_span: 5201 }), "The supports are too close", "52.01 m"),
    (example_on(heavy, Ballast { blocks: 3 }), "The drive group lifts", "off the nose"),
    (
      example_on(Vehicle { ..truck, steer_minimum: 7648 }),
      "The steering axle is too light",
      "is 1 kg short",
    ),
  )
  expect reason_at(Bridge { name: "Ford" }, loaded) == expected
  expect reason_at(Bridge { name: "Ford", whole: 1_000_000 }, loaded) == expected
  expect reason_at(Bridge { name: "Ford", whole: 1 }, loaded).ends_with("kg over at Ford")
  expect (warning(loaded) else "").contains(advice)
}

test "a reason gives a bridge's place just when another has exactly its name" {
  (weak, ford) = (Bridge { name: "Culvert", whole: 49_799 }, Bridge { name: "Ford" })
  (bridges, expected) = each(
    ([weak, ford, Bridge { name: "Culvert" }], "Culvert (bridge 1)"),
    ([Bridge { name: "Culvert" }, ford, weak], "Culvert (bridge 3)"),
    ([Bridge { name: "culvert" }, ford, weak], "Culvert"),
    ([ford, ford, weak], "Culvert"),
  )
  expect reason(Route { name: "A", bridges }, example.loaded())
    == "Total weight 1 kg over at {expected}"
}

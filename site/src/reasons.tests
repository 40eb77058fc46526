import ./example
import ./specimens { every_possible, rough_rig, route_near }

test "the tightest limit is the one with least to spare" {
  bridges: List<Bridge> = [
    Bridge { name: "First", steer: 7640 },
    Bridge { name: "Second", drive: 20_000, trailer: 22_000 },
  ]
  expect tightest(Route { name: "A", bridges }, example.loaded())
    == Margin { bridge: 1, part: :trailer, spare: -766 }
  expect tightest(Route { name: "A", bridges: [] }, example.loaded()) is none
}

test "the tightest limit and the worst hazard agree with trying every possible blade" (seed: u32) {
  loaded = rough_rig(seed)
  (tried, possible) = (route_near(loaded, seed), every_possible(loaded))
  spares = possible.filter_map(exact => tightest(tried, exact)?.spare)
  expect tightest(tried, loaded)?.spare == spares.min()

  hazards = possible.filter_map(exact => hazard(exact.vehicle, exact.setup, loads_of(exact)))
  expect worst_hazard(loaded) == Hazard.all.first_where(kind => hazards.has(kind))
}

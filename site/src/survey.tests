import random
import ./blade { Zone }
import ./example
import ./loads { Loads, weigh }
import ./rig { Rig }
import ./route { Bridge }
import ./specimens { every_possible, limit_near, rough_rig, route_near }
import ./vehicle { Group }
import ./verdict { is_open }

// A small blade, so that every setup can be tried, with limits close enough to its loads to matter.
data Case { blade: Blade, vehicle: Vehicle, routes: List<Route> }

fn Case.new(seed: u32) -> Case {
  var dice = random.new(seed)
  zones: List<Zone> = [
    Zone { from: 1, to: 3 },
    Zone { from: 7, to: 14 },
    Zone { from: 12 + dice.below(8), to: 26 },
  ]
  blade = Blade { length: 300, weight: 4000, balance: 85 + dice.below(20), zones }
  vehicle = Vehicle {
    ..example.truck,
    steer_minimum: 6200 + dice.below(500),
    turntable: dice.below(100),
    cab_room: 60 + dice.below(50),
    shortest_span: dice.below(90),
    blocks: 2,
  }

  var routes = List<Route>()
  for name in ["A", "B", "C"] {
    bridge = Bridge {
      name,
      steer: 6500 + dice.below(1000),
      drive: 6400 + dice.below(2500),
      trailer: 12_500 + dice.below(3000),
      whole: 27_400 + dice.below(1500),
    }

    routes.push(Route { name, bridges: [bridge] })
  }

  Case { blade, vehicle, routes }
}

// This has up to 24 blocks, zones in any order, and routes with any mix of bridges and limits.
fn Case.varied(seed: u32) -> Case {
  var dice = random.new(seed)
  var zones: List<Zone> = [Zone { from: 17, to: 20 }, Zone { from: 1, to: 2 }]
  for _ in 0..dice.below(4) {
    from = dice.below(18)
    zones.push(Zone { from, to: from + dice.below(4) })
  }

  blade = Blade { length: 200, weight: 4000, balance: 55 + dice.below(30), zones }
  vehicle = Vehicle {
    ..example.truck,
    steer: Group { axles: 1 + dice.below(2), empty: 6200 },
    drive: Group { axles: 1 + dice.below(3), empty: dice.below(6000) },
    trailer: Group { axles: 1 + dice.below(4), empty: 11_800 },
    steer_minimum: 6000 + dice.below(1200),
    turntable: dice.below(150),
    cab_room: 10 + dice.below(80),
    shortest_span: dice.below(170),
    block_weight: dice.below(400),
    blocks: dice.below(25),
  }

  var routes = List<Route>()
  for number in 0..=dice.below(4) {
    // Each route is built around the loads of a setup of its own, so the routes pull apart.
    ballast = Ballast { blocks: dice.below(vehicle.blocks + 1), mount: Mount.all[dice.below(3)] }
    near = weigh(blade.data_sheet(), vehicle, Setup {
      front: dice.below(4),
      rear: 15 + dice.below(6),
      ballast,
    })

    var bridges = List<Bridge>()
    for _ in 0..dice.below(4) { bridges.push(bridge_near(near, vehicle, edit dice)) }
    routes.push(Route { name: "{number}", bridges })
  }

  Case { blade, vehicle, routes }
}

// This has tolerances, which are small enough for every possible blade to be tried too.
fn Case.loose(seed: u32) -> Case {
  rough = rough_rig(seed)
  routes = List.filled_by(3, at => route_near(rough, seed * 3 + u32(at)))
  Case { blade: rough.blade, vehicle: Vehicle { ..rough.vehicle, blocks: 3 }, routes }
}

fn bridge_near(near: Loads, truck: Vehicle, edit dice: random.Rng) -> Bridge {
  heaviest_axle = max(
    near.steer / truck.steer.axles,
    max(near.drive / truck.drive.axles, near.trailer / truck.trailer.axles),
  )
  (short, choices) = (20, 250)
  Bridge {
    name: "Ford",
    per_axle: limit_near(heaviest_axle, edit dice, short, choices),
    steer: limit_near(near.steer, edit dice, short, choices),
    drive: limit_near(near.drive, edit dice, short, choices),
    trailer: limit_near(near.trailer, edit dice, short, choices),
    whole: limit_near(near.on(:whole), edit dice, short, choices),
  }
}

// The slow, plain way: every setup that opens a route, with how many it opens.
fn Case.try_all(self) -> List<(Setup, Int)> {
  var found = List<(Setup, Int)>()
  for blocks in 0..=@vehicle.blocks {
    for mount in Mount.all {
      for front in 0..30 {
        for rear in front + 1..=30 {
          setup = Setup { front, rear, ballast: Ballast { blocks, mount } }
          tried = Rig.of(@blade, @vehicle, setup) else continue
          possible = every_possible(tried)
          opens = @routes.count(route => possible.all(exact => is_open(route, exact)))
          if opens > 0 { found.push((setup, opens)) }
        }
      }
    }
  }

  found
}

// Compares the patches and the best setup with trying every setup, and returns the best.
fn Case.compare(self) -> Setup? {
  expected = @try_all()
  for blocks in 0..=@vehicle.blocks {
    for mount in Mount.all {
      ballast = Ballast { blocks, mount }
      var shaded = List<(Setup, Int)>()
      for patch in patches(@blade, @vehicle, ballast, @routes) {
        for rear in patch.rear.start..patch.rear.end {
          shaded.push((Setup { front: patch.front, rear, ballast }, patch.opens))
        }
      }

      expect shaded == expected.filter(((setup, _)) => setup.ballast == ballast)
    }
  }

  best = best_setup(@blade, @vehicle, @routes)
  scores = expected.map(((setup, opens)) => (opens, -setup.ballast.blocks))
  expect (best is none) == expected.is_empty()
  expect expected.find_where(((setup, _)) => setup == best).map(at => scores[at]) == scores.max()
  best
}

test "the patches and the best setup agree with trying every setup" {
  set_time_limit(120s)
  _ = Case(u32(each(0..60))).compare()
}

test "they agree with many bridges, blank limits, limits for each axle and many blocks" {
  set_time_limit(240s)
  answers = List.filled_by(500, seed => Case.varied(u32(seed)).compare())

  // The cases would show little if they all had the same kind of answer.
  ballasts = answers.filter_map(best => best?.ballast)
  expect answers.has(none) and ballasts.any(ballast => ballast.blocks == 0)
  expect ballasts.any(ballast => ballast.blocks > 12)
  for mount in Mount.all {
    expect ballasts.any(ballast => ballast.mount == mount and ballast.blocks > 2)
  }
}

test "they agree with trying every possible blade in every setup" {
  set_time_limit(240s)
  answers = List.filled_by(150, seed => Case.loose(u32(seed)).compare())
  blocks = answers.filter_map(best => best?.ballast.blocks)
  expect answers.has(none) and blocks.has(0) and blocks.has(3)
}

test "the search goes as far as the last block" {
  // At best the steering axle has 7,796 kg, and 24 blocks on the nose add 6,000 × 8.16 ÷ 5.76.
  truck = Vehicle { ..example.truck, blocks: 24, steer_minimum: 7796 + 8500 }
  open_road = [Route { name: "A", bridges: [] }]
  expect best_setup(example.long_blade, truck, open_road)
    == Setup { front: 40, rear: 620, ballast: Ballast { blocks: 24, mount: :nose } }
  expect best_setup(example.long_blade, Vehicle { ..truck, blocks: 23 }, open_road) is none
}

test "of setups that are equally good, the search takes the middle of the widest patch" {
  // Every position works. The rear zones have 86 and 91 marks, and the second is 53.0 to 62.0 m.
  truck = Vehicle { ..example.truck, steer_minimum: 0 }
  expect best_setup(example.long_blade, truck, [Route { name: "A", bridges: [] }])?.rear == 575
}

test "there's no best setup for no routes, or for one that nothing opens" {
  weak = Route { name: "Weak", bridges: [Bridge { name: "Plank", whole: 3000 }] }
  expect best_setup(example.long_blade, example.truck, []) is none
  expect best_setup(example.long_blade, example.truck, [weak]) is none
}

test "the search hangs ballast on the root when nothing else lifts the trailer enough" {
  // At best the trailer carries 21,177 kg, and each block takes off 250 × 4 ÷ 58 = 17 kg.
  route = Route { name: "A", bridges: [Bridge { name: "B", trailer: 21_150 }] }
  expect best_setup(example.long_blade, example.truck, [route])
    == Setup { front: 40, rear: 620, ballast: Ballast { blocks: 2, mount: :root } }
}

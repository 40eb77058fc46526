import random
import ./blade { Zone }
import ./example
import ./rig { Rig }
import ./route { Bridge }
import ./verdict { is_open }

// A small blade, so that every setup can be tried, with limits close enough to its loads to matter.
data Case { blade: Blade, vehicle: Vehicle, routes: List<Route> }

fn Case.new(seed: u32) -> Case {
  var dice = random.new(seed)
  zones: List<Zone> = [
    Zone { from: 1, to: 3 },
    Zone { from: 7, to: 14 },
    Zone { from: 12 + dice.below(8), to: 26 },
  ]
  blade = Blade { length: 300, weight: 4000, balance: 85 + dice.below(20), zones }
  vehicle = Vehicle {
    ..example.truck,
    steer_minimum: 6200 + dice.below(500),
    turntable: dice.below(100),
    cab_room: 60 + dice.below(50),
    shortest_span: dice.below(90),
    blocks: 2,
  }

  var routes = List<Route>()
  for name in ["A", "B", "C"] {
    bridge = Bridge {
      name,
      steer: 6500 + dice.below(1000),
      drive: 6400 + dice.below(2500),
      trailer: 12_500 + dice.below(3000),
      whole: 27_400 + dice.below(1500),
    }

    routes.push(Route { name, bridges: [bridge] })
  }

  Case { blade, vehicle, routes }
}

// The slow, plain way: every setup that opens a route, with how many it opens.
fn Case.try_all(self) -> List<(Setup, Int)> {
  var found = List<(Setup, Int)>()
  for blocks in 0..=2 {
    for mount in Mount.all {
      for front in 0..30 {
        for rear in front + 1..=30 {
          setup = Setup { front, rear, ballast: Ballast { blocks, mount } }
          tried = Rig.of(@blade, @vehicle, setup) else continue
          opens = @routes.count(route => is_open(route, tried))
          if opens > 0 { found.push((setup, opens)) }
        }
      }
    }
  }

  found
}

test "the patches and the best setup agree with trying every setup" {
  set_time_limit(120s)
  case = Case(u32(each(0..60)))
  expected = case.try_all()

  for ballast in ballast_choices(case.vehicle) {
    var shaded = List<(Setup, Int)>()
    for patch in patches(case.blade, case.vehicle, ballast, case.routes) {
      for rear in patch.rear.start..patch.rear.end {
        shaded.push((Setup { front: patch.front, rear, ballast }, patch.opens))
      }
    }

    expect shaded == expected.filter(((setup, _)) => setup.ballast == ballast)
  }

  best = best_setup(case.blade, case.vehicle, case.routes)
  scores = expected.map(((setup, opens)) => (opens, -setup.ballast.blocks))
  expect (best is none) == expected.is_empty()
  expect expected.find_where(((setup, _)) => setup == best).map(at => scores[at]) == scores.max()
}

test "there's no best setup for no routes, or for one that nothing opens" {
  weak = Route { name: "Weak", bridges: [Bridge { name: "Plank", whole: 3000 }] }
  expect best_setup(example.long_blade, example.truck, []) is none
  expect best_setup(example.long_blade, example.truck, [weak]) is none
}

test "the search hangs ballast on the root when nothing else lifts the trailer enough" {
  // At best the trailer carries 21,177 kg, and each block takes off 250 × 4 ÷ 58 = 17 kg.
  route = Route { name: "A", bridges: [Bridge { name: "B", trailer: 21_150 }] }
  expect best_setup(example.long_blade, example.truck, [route])
    == Setup { front: 40, rear: 620, ballast: Ballast { blocks: 2, mount: :root } }
}

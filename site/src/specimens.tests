// The slow, plain way to allow for tolerances, which the rules' tests compare with.
import random
import ./blade { Blade, Zone }
import ./example
import ./rig { Ballast, Rig, Setup }
import ./route { Bridge, Route }
import ./units { Kg }
import ./vehicle { Group, Mount, Vehicle }
import ./verdict { loads_of }

// The rig with each possible blade in turn as its data sheet's, and with no tolerances.
pub fn every_possible(loaded: Rig) -> List<Rig> {
  sheet = loaded.blade
  (kilograms, centimetres) = (sheet.weight_tolerance, sheet.balance_tolerance)
  var found = List<Rig>()
  for weight in sheet.weight - kilograms..=sheet.weight + kilograms {
    for balance in sheet.balance - centimetres..=sheet.balance + centimetres {
      exact = Blade { length: sheet.length, weight, balance, zones: sheet.zones }
      found.push(Rig.of(exact, loaded.vehicle, loaded.setup) else panic("it should fit them all"))
    }
  }

  found
}

// A rig that's so light that rounding matters, and that any hazard is within a few kilograms.
pub fn rough_rig(seed: u32) -> Rig {
  var dice = random.new(seed)
  sheet = Blade {
    length: 100,
    weight: 8 + dice.below(30),
    balance: 40 + dice.below(20),
    zones: [Zone { from: 0, to: 10 }],
    weight_tolerance: dice.below(8),
    balance_tolerance: dice.below(8),
  }

  truck = Vehicle {
    ..example.truck,
    steer: Group { axles: 1, empty: 10 },
    drive: Group { axles: 2, empty: dice.below(4) },
    trailer: Group { axles: 2, empty: 10 },
    steer_minimum: dice.below(25),
    turntable: dice.below(577),
    cab_room: 25 + dice.below(40),
    shortest_span: dice.below(40),
    block_weight: dice.below(6),
  }

  ballast = Ballast { blocks: dice.below(8), mount: Mount.all[dice.below(3)] }
  wanted = Setup { front: dice.below(5), rear: 5 + dice.below(6), ballast }
  Rig.fitted(sheet, truck, wanted) else panic("it should fit")
}

// A route whose limits are close enough to the rig's loads for the tolerances to matter.
pub fn route_near(loaded: Rig, seed: u32) -> Route {
  var dice = random.new(~seed)
  near = loads_of(loaded)
  var bridges = List<Bridge>()
  for number in 0..dice.below(3) {
    bridges.push(Bridge {
      name: "Ford {number}",
      steer: limit_near(near.steer, edit dice),
      drive: limit_near(near.drive, edit dice),
      trailer: limit_near(near.trailer, edit dice),
      whole: limit_near(near.on(:whole), edit dice),
    })
  }

  Route { name: "A", bridges }
}

// Half of the limits are left blank. The rest are one of `choices` figures, from `short` under the
// load.
pub fn limit_near(load: Int, edit dice: random.Rng, short: Int = 1, choices: Int = 12) -> Kg? {
  if dice.below(2) == 0 { none } else { max(load - short + dice.below(choices), 0) }
}

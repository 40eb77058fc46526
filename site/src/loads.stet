// The lever arithmetic. The blade is one lever, resting on its two supports. The truck is another,
// resting on its steering and drive groups. Each lever rounds one end to the kilogram and gives the
// rest to the other end, so no weight is ever lost.
import ./blade { Specimen }
import ./rig { Ballast, Setup }
import ./units { Mark, cm_per_mark }
import ./vehicle { Mount, Vehicle, steering_noun }

// All in kilograms. A negative load is the weight that it would take to hold that part down.
pub data Loads { front_support: Int, rear_support: Int, steer: Int, drive: Int, trailer: Int }

// The things that a bridge can put a limit on.
pub type Part = steer | drive | trailer | whole

pub const groups: List<Part> = [:steer, :drive, :trailer]

pub fn Loads.on(self, part: Part) -> Int {
  match part {
    :steer => @steer
    :drive => @drive
    :trailer => @trailer
    :whole => @steer + @drive + @trailer
  }
}

pub fn Part.axles(self, vehicle: Vehicle) -> Int {
  match self {
    :steer => vehicle.steer.axles
    :drive => vehicle.drive.axles
    :trailer => vehicle.trailer.axles
    :whole => vehicle.steer.axles + vehicle.drive.axles + vehicle.trailer.axles
  }
}

pub fn Part.label(self, vehicle: Vehicle) -> Text {
  match self {
    :steer => "Steering {steering_noun(vehicle.steer.axles)}"
    :drive => "Drive group"
    :trailer => "Trailer group"
    :whole => "Total weight"
  }
}

pub fn ballast_weight(vehicle: Vehicle, ballast: Ballast) -> Int {
  ballast.blocks * vehicle.block_weight
}

pub fn ballast_on(mount: Mount, vehicle: Vehicle, ballast: Ballast) -> Int {
  if ballast.mount == mount { ballast_weight(vehicle, ballast) } else { 0 }
}

// The weight that balances `moment` at the end of `arm`, to the nearest kilogram. A half goes up.
pub fn share(moment: Int, arm: Int) -> Int {
  require arm > 0
  claim -arm < 2 * (result * arm - moment) <= arm

  (2 * moment + arm).floor_div(2 * arm)
}

// How hard the blade and its ballast turn about the front support, tip down, in kg·cm.
pub fn blade_moment(blade: Specimen, vehicle: Vehicle, front: Mark, ballast: Ballast) -> Int {
  front_cm = front * cm_per_mark
  blade.weight * (blade.balance - front_cm) - ballast_on(:root, vehicle, ballast) * front_cm
}

// How hard all that the truck carries turns about its drive group, nose down, in kg·cm.
pub fn truck_moment(vehicle: Vehicle, front_support: Int, ballast: Ballast) -> Int {
  front_support * vehicle.turntable
    + ballast_on(:nose, vehicle, ballast) * (vehicle.wheelbase + vehicle.nose)
    + ballast_on(:deck, vehicle, ballast) * vehicle.deck
}

pub fn weigh(blade: Specimen, vehicle: Vehicle, setup: Setup) -> Loads {
  // The axle loads add up to the total weight, to the kilogram.
  spec empty = vehicle.steer.empty + vehicle.drive.empty + vehicle.trailer.empty
  spec added = setup.ballast.blocks * vehicle.block_weight
  claim result.steer + result.drive + result.trailer == blade.weight + empty + added
  claim if setup.rear * 10 >= blade.balance { result.front_support >= 0 }

  ballast = setup.ballast
  rear_support = share(blade_moment(blade, vehicle, setup.front, ballast), setup.span())
  front_support = blade.weight + ballast_on(:root, vehicle, ballast) - rear_support

  on_truck =
    front_support + ballast_on(:nose, vehicle, ballast) + ballast_on(:deck, vehicle, ballast)
  on_steer = share(truck_moment(vehicle, front_support, ballast), vehicle.wheelbase)

  Loads {
    front_support,
    rear_support,
    steer: vehicle.steer.empty + on_steer,
    drive: vehicle.drive.empty + on_truck - on_steer,
    trailer: vehicle.trailer.empty + rear_support,
  }
}

// Both levers balance, to half a kilogram at the end of the arm. The moments here are taken about
// the root and the steering group, which the code never uses, so a wrong arm there would show.
pub proof fn levers_balance(blade: Specimen, vehicle: Vehicle, setup: Setup) {
  spec loads = weigh(blade, vehicle, setup)
  spec added = setup.ballast.blocks * vehicle.block_weight

  // Ballast at the root has no moment about it, so only this keeps it on the blade's supports.
  spec at_root = if setup.ballast.mount == :root { added } else { 0 }
  claim loads.front_support + loads.rear_support == blade.weight + at_root

  spec holding_blade = 10 * (loads.front_support * setup.front + loads.rear_support * setup.rear)
  claim 2 * (holding_blade - blade.weight * blade.balance).abs() <= 10 * (setup.rear - setup.front)
  claim loads.trailer == vehicle.trailer.empty + loads.rear_support

  spec ballast_arm = match setup.ballast.mount {
    :nose => -vehicle.nose
    :deck => vehicle.wheelbase - vehicle.deck
    :root => 0
  }

  spec pressing_truck =
    loads.front_support * (vehicle.wheelbase - vehicle.turntable) + added * ballast_arm
  spec holding_truck = (loads.drive - vehicle.drive.empty) * vehicle.wheelbase
  claim 2 * (holding_truck - pressing_truck).abs() <= vehicle.wheelbase
}

// The turntable is between the truck's groups, so the steering axle takes only a part of any more
// weight that's put on it, and the drive group takes the rest.
pub proof fn steering_takes_a_part(vehicle: Vehicle, ballast: Ballast, light: Int, heavy: Int) {
  require light <= heavy

  spec before = share(truck_moment(vehicle, light, ballast), vehicle.wheelbase)
  spec after = share(truck_moment(vehicle, heavy, ballast), vehicle.wheelbase)
  claim 0 <= after - before <= heavy - light

  spec more = truck_moment(vehicle, heavy, ballast) - truck_moment(vehicle, light, ballast)
  prove 0 <= more <= (heavy - light) * vehicle.wheelbase
}

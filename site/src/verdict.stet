// Whether a rig may take a route. reasons.stet finds what to say of it.
import ./blade { Blade, Specimen }
import ./loads { Loads, Part, weigh }
import ./ranges { all_are_bounded }
import ./rig { Rig, Setup }
import ./route { Bridge, Limits, Route, is_within }
import ./units { cm_per_mark }
import ./vehicle { Vehicle }

// Something that closes every route, whatever its bridges can bear. Of several, the first is named.
pub type Hazard = hits_cab | blade_tips | too_close | drive_lifts | light_steering

pub fn hazard(vehicle: Vehicle, setup: Setup, loads: Loads) -> Hazard? {
  // The hazard that's named is really there.
  claim if result is some(found) {
    match found {
      :hits_cab => setup.front * 10 > vehicle.cab_room
      :blade_tips => loads.rear_support <= 0
      :too_close => (setup.rear - setup.front) * 10 < vehicle.shortest_span
      :drive_lifts => loads.drive <= 0
      :light_steering => loads.steer < vehicle.steer_minimum
    }
  }

  if setup.front * cm_per_mark > vehicle.cab_room { return :hits_cab }
  if loads.rear_support <= 0 { return :blade_tips }
  if setup.span() < vehicle.shortest_span { return :too_close }
  if loads.drive <= 0 { return :drive_lifts }
  if loads.steer < vehicle.steer_minimum { return :light_steering }
  none
}

pub fn passes(blade: Specimen, vehicle: Vehicle, setup: Setup, limits: Limits) -> Bool {
  claim never panics

  loads = weigh(blade, vehicle, setup)
  hazard(vehicle, setup, loads) is none
    and is_within(loads.steer, limits.steer)
    and is_within(loads.drive, limits.drive)
    and is_within(loads.trailer, limits.trailer)
    and is_within(loads.on(:whole), limits.whole)
}

pub fn loads_of(rig: Rig) -> Loads {
  // Whatever the tolerances are, the main loads are the data sheet's.
  spec entered = Specimen { weight: rig.blade.weight, balance: rig.blade.balance }
  claim result == weigh(entered, rig.vehicle, rig.setup)

  weigh(rig.blade.data_sheet(), rig.vehicle, rig.setup)
}

// The rule, in terms of the figures as they were entered.
pub spec fn bears(bridge: Bridge, vehicle: Vehicle, loads: Loads) -> Bool {
  (if bridge.steer is some(limit) { loads.steer <= limit })
    and (if bridge.drive is some(limit) { loads.drive <= limit })
    and (if bridge.trailer is some(limit) { loads.trailer <= limit })
    and (if bridge.whole is some(limit) { loads.steer + loads.drive + loads.trailer <= limit })
    and (if bridge.per_axle is some(limit) {
      loads.steer <= limit * vehicle.steer.axles
        and loads.drive <= limit * vehicle.drive.axles
        and loads.trailer <= limit * vehicle.trailer.axles
    })
}

pub spec fn may_take(route: Route, vehicle: Vehicle, setup: Setup, loads: Loads) -> Bool {
  keeps_rule = loads.steer >= vehicle.steer_minimum
    and every bridge in route.bridges { bears(bridge, vehicle, loads) }
  can_travel = loads.rear_support > 0
    and loads.drive > 0
    and setup.span() >= vehicle.shortest_span
    and setup.front * 10 <= vehicle.cab_room
  keeps_rule and can_travel
}

// A route's lowest limits give the same verdict as all of its bridges do.
pub proof fn lowest_limits_decide(route: Route, blade: Specimen, vehicle: Vehicle, setup: Setup) {
  spec loads = weigh(blade, vehicle, setup)
  claim passes(blade, vehicle, setup, route.limits(vehicle))
    == may_take(route, vehicle, setup, loads)
}

// Every possible blade may take the route.
pub spec fn all_may_take(route: Route, blade: Blade, vehicle: Vehicle, setup: Setup) -> Bool {
  every specimen: Specimen {
    if blade.could_be(specimen) {
      may_take(route, vehicle, setup, weigh(specimen, vehicle, setup))
    }
  }
}

pub fn all_pass(blades: [Specimen], vehicle: Vehicle, setup: Setup, limits: Limits) -> Bool {
  blades.all(specimen => passes(specimen, vehicle, setup, limits))
}

// The extreme blades give the same verdict as all the possible ones do.
pub proof fn extremes_decide(route: Route, blade: Blade, vehicle: Vehicle, setup: Setup) {
  require setup.is_clamped(blade)

  spec limits = route.limits(vehicle)
  claim all_pass(blade.extremes(), vehicle, setup, limits)
    == all_may_take(route, blade, vehicle, setup)

  prove every specimen: Specimen {
    passes(specimen, vehicle, setup, limits)
      == may_take(route, vehicle, setup, weigh(specimen, vehicle, setup))
  } by {
    lowest_limits_decide(route, specimen, vehicle, setup)
  }

  prove every specimen: Specimen {
    if blade.could_be(specimen) and all_pass(blade.extremes(), vehicle, setup, limits) {
      passes(specimen, vehicle, setup, limits)
    }
  } by {
    all_are_bounded(blade, vehicle, setup, specimen)
  }
}

pub table Verdict | label: Str {
  open            | "Open"
  weigh_first     | "Weigh first"
  closed          | "Closed"
}

pub fn verdict_on(route: Route, rig: Rig) -> Verdict {
  claim (result == :open) == all_may_take(route, rig.blade, rig.vehicle, rig.setup)
  claim (result == :closed) == not may_take(route, rig.vehicle, rig.setup, loads_of(rig))
  claim if not rig.blade.has_tolerance() { result != :weigh_first }

  limits = route.limits(rig.vehicle)
  if not passes(rig.blade.data_sheet(), rig.vehicle, rig.setup, limits) { return :closed }

  proof extremes_decide(route, rig.blade, rig.vehicle, rig.setup)
  if all_pass(rig.blade.extremes(), rig.vehicle, rig.setup, limits) { :open } else { :weigh_first }
}

pub fn is_open(route: Route, rig: Rig) -> Bool {
  claim result == all_may_take(route, rig.blade, rig.vehicle, rig.setup)

  // A load that's negative is under any limit, and must never be what gets a rig onto a bridge.
  claim every specimen: Specimen {
    if result and rig.blade.could_be(specimen) {
      loads = weigh(specimen, rig.vehicle, rig.setup)
      loads.front_support >= 0 and every part: Part { loads.on(part) >= 0 }
    }
  }

  verdict_on(route, rig) == :open
}

// How many of the routes a setup opens. One that's outside the zones opens none.
pub spec fn open_count(blade: Blade, vehicle: Vehicle, setup: Setup, routes: [Route]) -> Int {
  if not setup.is_clamped(blade) { return 0 }
  routes.count(route => all_may_take(route, blade, vehicle, setup))
}

// What the saved setups are compared by. One that no longer fits opens nothing.
pub fn routes_opened(blade: Blade, vehicle: Vehicle, setup: Setup, routes: [Route]) -> Int {
  claim result
    == if setup.ballast.blocks > vehicle.blocks {
      0
    } else {
      open_count(blade, vehicle, setup, routes)
    }

  fitting = Rig.of(blade, vehicle, setup) else return 0
  routes.count(route => is_open(route, fitting))
}

// Whether a rig may take a route, and why not.
import ./blade { Blade, Specimen }
import ./loads { Loads, Part, weigh }
import ./ranges { Ranges, all_are_bounded, ranges_of }
import ./rig { Rig, Setup }
import ./route { Bridge, Limits, Route, is_within }
import ./units { cm_per_mark }
import ./vehicle { Vehicle }

// Something that closes every route, whatever its bridges can bear. Of several, the first is named.
pub type Hazard = hits_cab | blade_tips | too_close | drive_lifts | light_steering

pub fn hazard(vehicle: Vehicle, setup: Setup, loads: Loads) -> Hazard? {
  // The hazard that's named is really there.
  claim if result is some(found) {
    match found {
      :hits_cab => setup.front * 10 > vehicle.cab_room
      :blade_tips => loads.rear_support <= 0
      :too_close => (setup.rear - setup.front) * 10 < vehicle.shortest_span
      :drive_lifts => loads.drive <= 0
      :light_steering => loads.steer < vehicle.steer_minimum
    }
  }

  if setup.front * cm_per_mark > vehicle.cab_room { return :hits_cab }
  if loads.rear_support <= 0 { return :blade_tips }
  if setup.span() < vehicle.shortest_span { return :too_close }
  if loads.drive <= 0 { return :drive_lifts }
  if loads.steer < vehicle.steer_minimum { return :light_steering }
  none
}

pub fn passes(blade: Specimen, vehicle: Vehicle, setup: Setup, limits: Limits) -> Bool {
  claim never panics

  loads = weigh(blade, vehicle, setup)
  hazard(vehicle, setup, loads) is none
    and is_within(loads.steer, limits.steer)
    and is_within(loads.drive, limits.drive)
    and is_within(loads.trailer, limits.trailer)
    and is_within(loads.on(:whole), limits.whole)
}

pub fn loads_of(rig: Rig) -> Loads {
  // Whatever the tolerances are, the main loads are the data sheet's.
  spec entered = Specimen { weight: rig.blade.weight, balance: rig.blade.balance }
  claim result == weigh(entered, rig.vehicle, rig.setup)

  weigh(rig.blade.data_sheet(), rig.vehicle, rig.setup)
}

// The rule, in terms of the figures as they were entered.
spec fn bears(bridge: Bridge, vehicle: Vehicle, loads: Loads) -> Bool {
  (if bridge.steer is some(limit) { loads.steer <= limit })
    and (if bridge.drive is some(limit) { loads.drive <= limit })
    and (if bridge.trailer is some(limit) { loads.trailer <= limit })
    and (if bridge.whole is some(limit) { loads.steer + loads.drive + loads.trailer <= limit })
    and (if bridge.per_axle is some(limit) {
      loads.steer <= limit * vehicle.steer.axles
        and loads.drive <= limit * vehicle.drive.axles
        and loads.trailer <= limit * vehicle.trailer.axles
    })
}

pub spec fn may_take(route: Route, vehicle: Vehicle, setup: Setup, loads: Loads) -> Bool {
  keeps_rule = loads.steer >= vehicle.steer_minimum
    and every bridge in route.bridges { bears(bridge, vehicle, loads) }
  can_travel = loads.rear_support > 0
    and loads.drive > 0
    and setup.span() >= vehicle.shortest_span
    and setup.front * 10 <= vehicle.cab_room
  keeps_rule and can_travel
}

// A route's lowest limits give the same verdict as all of its bridges do.
pub proof fn lowest_limits_decide(route: Route, blade: Specimen, vehicle: Vehicle, setup: Setup) {
  spec loads = weigh(blade, vehicle, setup)
  claim passes(blade, vehicle, setup, route.limits(vehicle))
    == may_take(route, vehicle, setup, loads)
}

// Every possible blade may take the route.
pub spec fn all_may_take(route: Route, blade: Blade, vehicle: Vehicle, setup: Setup) -> Bool {
  every specimen: Specimen {
    if blade.could_be(specimen) {
      may_take(route, vehicle, setup, weigh(specimen, vehicle, setup))
    }
  }
}

pub fn all_pass(blades: [Specimen], vehicle: Vehicle, setup: Setup, limits: Limits) -> Bool {
  blades.all(specimen => passes(specimen, vehicle, setup, limits))
}

// The extreme blades give the same verdict as all the possible ones do.
pub proof fn extremes_decide(route: Route, blade: Blade, vehicle: Vehicle, setup: Setup) {
  require setup.is_clamped(blade)

  spec limits = route.limits(vehicle)
  claim all_pass(blade.extremes(), vehicle, setup, limits)
    == all_may_take(route, blade, vehicle, setup)

  prove every specimen: Specimen {
    passes(specimen, vehicle, setup, limits)
      == may_take(route, vehicle, setup, weigh(specimen, vehicle, setup))
  } by {
    lowest_limits_decide(route, specimen, vehicle, setup)
  }

  prove every specimen: Specimen {
    if blade.could_be(specimen) and all_pass(blade.extremes(), vehicle, setup, limits) {
      passes(specimen, vehicle, setup, limits)
    }
  } by {
    all_are_bounded(blade, vehicle, setup, specimen)
  }
}

pub table Verdict | label: Str {
  open            | "Open"
  weigh_first     | "Weigh first"
  closed          | "Closed"
}

pub fn verdict_on(route: Route, rig: Rig) -> Verdict {
  claim (result == :open) == all_may_take(route, rig.blade, rig.vehicle, rig.setup)
  claim (result == :closed) == not may_take(route, rig.vehicle, rig.setup, loads_of(rig))
  claim if not rig.blade.has_tolerance() { result != :weigh_first }

  limits = route.limits(rig.vehicle)
  if not passes(rig.blade.data_sheet(), rig.vehicle, rig.setup, limits) { return :closed }

  proof extremes_decide(route, rig.blade, rig.vehicle, rig.setup)
  if all_pass(rig.blade.extremes(), rig.vehicle, rig.setup, limits) { :open } else { :weigh_first }
}

pub fn is_open(route: Route, rig: Rig) -> Bool {
  claim result == all_may_take(route, rig.blade, rig.vehicle, rig.setup)

  // A load that's negative is under any limit, and must never be what gets a rig onto a bridge.
  claim every specimen: Specimen {
    if result and rig.blade.could_be(specimen) {
      loads = weigh(specimen, rig.vehicle, rig.setup)
      loads.front_support >= 0 and every part: Part { loads.on(part) >= 0 }
    }
  }

  verdict_on(route, rig) == :open
}

// How many of the routes a setup opens. One that's outside the zones opens none.
pub spec fn open_count(blade: Blade, vehicle: Vehicle, setup: Setup, routes: [Route]) -> Int {
  if not setup.is_clamped(blade) { return 0 }
  routes.count(route => all_may_take(route, blade, vehicle, setup))
}

// What the saved setups are compared by. One that no longer fits opens nothing.
pub fn routes_opened(blade: Blade, vehicle: Vehicle, setup: Setup, routes: [Route]) -> Int {
  claim result
    == if setup.ballast.blocks > vehicle.blocks {
      0
    } else {
      open_count(blade, vehicle, setup, routes)
    }

  fitting = Rig.of(blade, vehicle, setup) else return 0
  routes.count(route => is_open(route, fitting))
}

// The bridge bears the rig, whichever blade turns up.
spec fn bears_all(bridge: Bridge, rig: Rig) -> Bool {
  every specimen: Specimen {
    if rig.blade.could_be(specimen) {
      bears(bridge, rig.vehicle, weigh(specimen, rig.vehicle, rig.setup))
    }
  }
}

spec fn bears_highest(bridge: Bridge, rig: Rig) -> Bool {
  every part: Part {
    is_within(ranges_of(rig).on(part).highest, bridge.limit(part, rig.vehicle))
  }
}

proof fn highest_loads_decide(bridge: Bridge, rig: Rig) {
  claim bears_all(bridge, rig) == bears_highest(bridge, rig)

  prove every specimen: Specimen {
    loads = weigh(specimen, rig.vehicle, rig.setup)
    bears(bridge, rig.vehicle, loads)
      == every part: Part { is_within(loads.on(part), bridge.limit(part, rig.vehicle)) }
  }
}

// How much more a part could weigh at a bridge. It's negative if the part is too heavy.
// `bridge` is a position on the route, since names may be shared.
pub data Margin { bridge: Int, part: Part, spare: Int }

// The limit that some possible blade breaks by the most, or else comes nearest to breaking.
pub fn tightest(route: Route, rig: Rig) -> Margin? {
  // It's a limit that was entered for the bridge and the part that it names.
  spec carried = ranges_of(rig)
  claim if result is some(margin) {
    route.bridges.get(margin.bridge) is some(bridge)
      and bridge.sets(margin.part, rig.vehicle, carried.on(margin.part).highest + margin.spare)
  }

  // No limit has less to spare.
  claim every bridge in route.bridges {
    every part: Part {
      if bridge.limit(part, rig.vehicle) is some(limit) {
        result is some(margin) and margin.spare <= limit - carried.on(part).highest
      }
    }
  }

  claim ((result?.spare else 0) >= 0) == every bridge in route.bridges { bears_all(bridge, rig) }

  possible = ranges_of(rig)
  prove every bridge in route.bridges { bears_all(bridge, rig) == bears_highest(bridge, rig) } by {
    highest_loads_decide(bridge, rig)
  }

  List
    .filled_by(route.bridges.size, at => tightest_at(route.bridges[at], at, rig.vehicle, possible))
    .filter_map(found => found)
    .min_by(margin => margin.spare)
}

fn tightest_at(bridge: Bridge, position: Int, vehicle: Vehicle, possible: Ranges) -> Margin? {
  claim if result is some(margin) {
    margin.bridge == position
      and bridge.sets(margin.part, vehicle, possible.on(margin.part).highest + margin.spare)
  }

  claim every part: Part {
    if bridge.limit(part, vehicle) is some(limit) {
      result is some(margin) and margin.spare <= limit - possible.on(part).highest
    }
  }

  margins = Part.all.filter_map(part => Margin {
    bridge: position,
    part,
    spare: (try bridge.limit(part, vehicle)) - possible.on(part).highest,
  })

  margins.min_by(margin => margin.spare)
}

fn hazard_with(specimen: Specimen, rig: Rig) -> Hazard? {
  hazard(rig.vehicle, rig.setup, weigh(specimen, rig.vehicle, rig.setup))
}

// Of the hazards that possible blades have, the one that `hazard` looks for first.
pub fn worst_hazard(rig: Rig) -> Hazard? {
  claim if result is not none {
    any specimen: Specimen {
      rig.blade.could_be(specimen) and hazard_with(specimen, rig) == result
    }
  }

  claim every specimen: Specimen {
    if rig.blade.could_be(specimen) and hazard_with(specimen, rig) is some(found) {
      result is some(worst) and Int(worst) <= Int(found)
    }
  }

  prove every specimen: Specimen {
    if rig.blade.could_be(specimen) and hazard_with(specimen, rig) is some(found) {
      any extreme in rig.blade.extremes() {
        hazard_with(extreme, rig) is some(other) and Int(other) <= Int(found)
      }
    }
  } by {
    all_are_bounded(rig.blade, rig.vehicle, rig.setup, specimen)
  }

  rig.blade.extremes().filter_map(extreme => hazard_with(extreme, rig)).min_by(found => Int(found))
}

// What the page says under a route's verdict.
pub type Reason = over(Margin) | stopped(Hazard) | under(Margin) | no_limits

// The rig that a route's reason is about. A Closed route's is about the data sheet's blade alone.
pub fn rig_to_explain(route: Route, rig: Rig) -> Rig {
  claim result == if verdict_on(route, rig) == :closed { rig.without_tolerances() } else { rig }
  claim verdict_on(route, result) == verdict_on(route, rig)

  if rig.blade.has_tolerance() and verdict_on(route, rig) == :closed {
    rig.without_tolerances()
  } else {
    rig
  }
}

pub fn reason_for(route: Route, rig: Rig) -> Reason {
  // The reason never contradicts the verdict beside it.
  claim (result is :under(_) | :no_limits) == is_open(route, rig)
  claim match result {
    :over(margin) => tightest(route, rig) == margin and margin.spare < 0
    :stopped(found) => worst_hazard(rig) == found
    :under(margin) => tightest(route, rig) == margin and margin.spare >= 0
    :no_limits => tightest(route, rig) is none
  }

  nearest = tightest(route, rig)
  if nearest is some(margin) and margin.spare < 0 { return :over(margin) }
  if worst_hazard(rig) is some(found) { return :stopped(found) }
  if nearest is some(margin) { :under(margin) } else { :no_limits }
}

// With no tolerances, each answer is the one that the data sheet's blade gives.
pub proof fn data_sheet_decides(route: Route, rig: Rig) {
  require rig.blade.weight_tolerance == 0 and rig.blade.balance_tolerance == 0

  spec loads =
    weigh(Specimen { weight: rig.blade.weight, balance: rig.blade.balance }, rig.vehicle, rig.setup)
  claim loads_of(rig) == loads and not rig.blade.has_tolerance()
  claim is_open(route, rig) == may_take(route, rig.vehicle, rig.setup, loads)
  claim worst_hazard(rig) == hazard(rig.vehicle, rig.setup, loads)
  claim every part: Part {
    ranges_of(rig).on(part).lowest == loads.on(part)
      and ranges_of(rig).on(part).highest == loads.on(part)
  }
}

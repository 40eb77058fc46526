// Why a route has its verdict: the limit that's tightest, or a hazard.
import ./blade { Specimen }
import ./loads { Part, weigh }
import ./ranges { Ranges, all_are_bounded, ranges_of }
import ./rig { Rig }
import ./route { Bridge, Route, is_within }
import ./vehicle { Vehicle }
import ./verdict { Hazard, bears, hazard, is_open, loads_of, may_take, verdict_on }

// The bridge bears the rig, whichever blade turns up.
spec fn bears_all(bridge: Bridge, rig: Rig) -> Bool {
  every specimen: Specimen {
    if rig.blade.could_be(specimen) {
      bears(bridge, rig.vehicle, weigh(specimen, rig.vehicle, rig.setup))
    }
  }
}

spec fn bears_highest(bridge: Bridge, rig: Rig) -> Bool {
  every part: Part {
    is_within(ranges_of(rig).on(part).highest, bridge.limit(part, rig.vehicle))
  }
}

proof fn highest_loads_decide(bridge: Bridge, rig: Rig) {
  claim bears_all(bridge, rig) == bears_highest(bridge, rig)

  prove every specimen: Specimen {
    loads = weigh(specimen, rig.vehicle, rig.setup)
    bears(bridge, rig.vehicle, loads)
      == every part: Part { is_within(loads.on(part), bridge.limit(part, rig.vehicle)) }
  }
}

// How much more a part could weigh at a bridge. It's negative if the part is too heavy.
// `bridge` is a position on the route, since names may be shared.
pub data Margin { bridge: Int, part: Part, spare: Int }

// The limit that some possible blade breaks by the most, or else comes nearest to breaking.
fn tightest(route: Route, rig: Rig) -> Margin? {
  // It's a limit that was entered for the bridge and the part that it names.
  spec carried = ranges_of(rig)
  claim if result is some(margin) {
    route.bridges.get(margin.bridge) is some(bridge)
      and bridge.sets(margin.part, rig.vehicle, carried.on(margin.part).highest + margin.spare)
  }

  // No limit has less to spare.
  claim every bridge in route.bridges {
    every part: Part {
      if bridge.limit(part, rig.vehicle) is some(limit) {
        result is some(margin) and margin.spare <= limit - carried.on(part).highest
      }
    }
  }

  claim ((result?.spare else 0) >= 0) == every bridge in route.bridges { bears_all(bridge, rig) }

  possible = ranges_of(rig)
  prove every bridge in route.bridges { bears_all(bridge, rig) == bears_highest(bridge, rig) } by {
    highest_loads_decide(bridge, rig)
  }

  List
    .filled_by(route.bridges.size, at => tightest_at(route.bridges[at], at, rig.vehicle, possible))
    .filter_map(found => found)
    .min_by(margin => margin.spare)
}

fn tightest_at(bridge: Bridge, position: Int, vehicle: Vehicle, possible: Ranges) -> Margin? {
  claim if result is some(margin) {
    margin.bridge == position
      and bridge.sets(margin.part, vehicle, possible.on(margin.part).highest + margin.spare)
  }

  claim every part: Part {
    if bridge.limit(part, vehicle) is some(limit) {
      result is some(margin) and margin.spare <= limit - possible.on(part).highest
    }
  }

  margins = Part.all.filter_map(part => Margin {
    bridge: position,
    part,
    spare: (try bridge.limit(part, vehicle)) - possible.on(part).highest,
  })

  margins.min_by(margin => margin.spare)
}

fn hazard_with(specimen: Specimen, rig: Rig) -> Hazard? {
  hazard(rig.vehicle, rig.setup, weigh(specimen, rig.vehicle, rig.setup))
}

// Of the hazards that possible blades have, the one that `hazard` looks for first.
pub fn worst_hazard(rig: Rig) -> Hazard? {
  claim if result is not none {
    any specimen: Specimen {
      rig.blade.could_be(specimen) and hazard_with(specimen, rig) == result
    }
  }

  claim every specimen: Specimen {
    if rig.blade.could_be(specimen) and hazard_with(specimen, rig) is some(found) {
      result is some(worst) and Int(worst) <= Int(found)
    }
  }

  prove every specimen: Specimen {
    if rig.blade.could_be(specimen) and hazard_with(specimen, rig) is some(found) {
      any extreme in rig.blade.extremes() {
        hazard_with(extreme, rig) is some(other) and Int(other) <= Int(found)
      }
    }
  } by {
    all_are_bounded(rig.blade, rig.vehicle, rig.setup, specimen)
  }

  rig.blade.extremes().filter_map(extreme => hazard_with(extreme, rig)).min_by(found => Int(found))
}

pub type Cause = over(Margin) | stopped(Hazard) | under(Margin) | no_limits

// What the page says under a route's verdict. It's at worst if it's about more than one blade.
pub data Reason { cause: Cause, is_at_worst: Bool }

pub fn reason_for(route: Route, rig: Rig) -> Reason {
  // The reason never contradicts the verdict beside it.
  claim (result.cause is :under(_) | :no_limits) == is_open(route, rig)

  // A Closed route's is about the data sheet's blade alone, and any other's about them all.
  spec about = if verdict_on(route, rig) == :closed { rig.without_tolerances() } else { rig }
  claim result.is_at_worst == about.blade.has_tolerance()
  claim match result.cause {
    :over(margin) => tightest(route, about) == margin and margin.spare < 0
    :stopped(found) => worst_hazard(about) == found
    :under(margin) => tightest(route, about) == margin and margin.spare >= 0
    :no_limits => tightest(route, about) is none
  }

  if rig.blade.has_tolerance() and verdict_on(route, rig) == :closed {
    Reason { cause: worst_cause(route, rig.without_tolerances()), is_at_worst: false }
  } else {
    Reason { cause: worst_cause(route, rig), is_at_worst: rig.blade.has_tolerance() }
  }
}

// Leaving out the tolerances, as its reason does, never changes a Closed route's verdict.
pub proof fn stays_closed(route: Route, rig: Rig) {
  require verdict_on(route, rig) == :closed
  claim verdict_on(route, rig.without_tolerances()) == :closed
}

// Over all the possible blades, a broken limit comes first, and then a hazard.
fn worst_cause(route: Route, rig: Rig) -> Cause {
  claim (result is :under(_) | :no_limits) == is_open(route, rig)
  claim match result {
    :over(margin) => tightest(route, rig) == margin and margin.spare < 0
    :stopped(found) => worst_hazard(rig) == found
    :under(margin) => tightest(route, rig) == margin and margin.spare >= 0
    :no_limits => tightest(route, rig) is none
  }

  nearest = tightest(route, rig)
  if nearest is some(margin) and margin.spare < 0 { return :over(margin) }
  if worst_hazard(rig) is some(found) { return :stopped(found) }
  if nearest is some(margin) { :under(margin) } else { :no_limits }
}

// With no tolerances, each answer is the one that the data sheet's blade gives.
pub proof fn data_sheet_decides(route: Route, rig: Rig) {
  require rig.blade.weight_tolerance == 0 and rig.blade.balance_tolerance == 0

  spec loads =
    weigh(Specimen { weight: rig.blade.weight, balance: rig.blade.balance }, rig.vehicle, rig.setup)
  claim loads_of(rig) == loads and not rig.blade.has_tolerance()
  claim is_open(route, rig) == may_take(route, rig.vehicle, rig.setup, loads)
  claim worst_hazard(rig) == hazard(rig.vehicle, rig.setup, loads)
  claim every part: Part {
    ranges_of(rig).on(part).lowest == loads.on(part)
      and ranges_of(rig).on(part).highest == loads.on(part)
  }
}

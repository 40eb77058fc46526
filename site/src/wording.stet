// Puts verdicts into words.
import ./blade { Blade }
import ./loads { ballast_weight, groups }
import ./ranges { ranges_of }
import ./reasons { reason_for, worst_hazard }
import ./rig { Ballast, Rig, Setup }
import ./route { Route }
import ./units { cm_per_mark, kg, mark_metres, metres }
import ./vehicle { Vehicle, steering_noun }
import ./verdict { Hazard }

pub fn against(spare: Int) -> Text {
  if spare < 0 { "{kg(-spare)} over" } else { "{kg(spare)} under" }
}

// Ends whatever is said of all the possible blades, unless there's only the data sheet's.
pub fn at_worst(has_tolerance: Bool) -> Text {
  if has_tolerance { ", at worst" } else { "" }
}

pub fn blade_size(blade: Blade) -> Text {
  var size = "{metres(blade.length)} · {kg(blade.weight)}"
  if blade.weight_tolerance > 0 { size.add(" ± {kg(blade.weight_tolerance)}") }
  if blade.balance_tolerance > 0 { size.add(" · balance ± {metres(blade.balance_tolerance)}") }
  size
}

pub fn axle_counts(vehicle: Vehicle) -> Text {
  "{groups.map(part => "{part.axles(vehicle)}").join(" + ")} axles"
}

pub fn ballast(vehicle: Vehicle, carried: Ballast) -> Text {
  if carried.blocks == 0 { return "no ballast" }
  "{kg(ballast_weight(vehicle, carried))} {carried.mount.phrase}"
}

pub fn summary(vehicle: Vehicle, setup: Setup) -> Text {
  "{mark_metres(setup.front)} and {mark_metres(setup.rear)}, {ballast(vehicle, setup.ballast)}"
}

// A hazard that the data sheet's blade has comes before any that another blade might have.
pub fn warning(rig: Rig) -> Text? {
  worst_warning(rig.without_tolerances()) else worst_warning(rig)
}

fn worst_warning(rig: Rig) -> Text? {
  (vehicle, setup, ending) = (rig.vehicle, rig.setup, at_worst(rig.blade.has_tolerance()))
  match try worst_hazard(rig) {
    :hits_cab => "The root reaches {metres(setup.front * cm_per_mark - vehicle.cab_room)} into the cab. Slide the front support towards the root."
    :blade_tips => "The blade lifts off the rear support{ending}. Slide the front support towards the root, or take ballast off the root."
    :too_close => "The supports have to be at least {metres(vehicle.shortest_span)} apart."
    :drive_lifts => "The drive group lifts off the road{ending}. Take ballast off the nose."
    :light_steering => "The steering {steering_noun(vehicle.steer.axles)} is {kg(vehicle.steer_minimum - ranges_of(rig).steer.lowest)} short of its minimum{ending}. Add ballast to the truck, or slide a support towards the tip."
  }
}

fn in_short(found: Hazard, vehicle: Vehicle) -> Text {
  match found {
    :hits_cab => "The root hits the cab"
    :blade_tips => "The blade tips"
    :too_close => "The supports are too close"
    :drive_lifts => "The drive group lifts"
    :light_steering => "The steering {steering_noun(vehicle.steer.axles)} is too light"
  }
}

// Why a route isn't open, or how near it is to closing.
pub fn reason(route: Route, rig: Rig) -> Text {
  why = reason_for(route, rig)
  ending = at_worst(why.is_at_worst)
  match why.cause {
    :over(margin) | :under(margin) => "{margin.part.label(rig.vehicle)} {against(margin.spare)} at {route.bridge_label(margin.bridge)}{ending}"
    :stopped(found) => in_short(found, rig.vehicle) + ending
    :no_limits => "No limits entered"
  }
}

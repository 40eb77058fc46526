// The load on every single axle, as a permit application asks for it.
import ./blade { Blade, Specimen }
import ./loads { Part, weigh }
import ./ranges { ranges_of }
import ./rig { Rig }
import ./route { Bridge, Route }
import ./units { Kg }
import ./vehicle { Axles }
import ./verdict { is_open, loads_of }

pub table AxleGroup | label: Str | part: Part {
  steer             | "Steering" | :steer
  drive             | "Drive"    | :drive
  trailer           | "Trailer"  | :trailer
}

// `load` is with the data sheet's blade, and `at_worst` is the highest with any possible blade.
pub data Axle { number: Int, group: AxleGroup, load: Int, at_worst: Int }

// Every axle, from front to back.
pub fn axles_of(rig: Rig) -> List<Axle> {
  // Every axle is listed once, in order.
  spec on_truck = rig.vehicle.steer.axles + rig.vehicle.drive.axles
  claim result.size == on_truck + rig.vehicle.trailer.axles
  claim every position, axle in result {
    axle.number == position + 1
      and (axle.group == :steer) == (axle.number <= rig.vehicle.steer.axles)
      and (axle.group == :trailer) == (axle.number > on_truck)
  }

  // Each load is less than a kilogram from its exact share.
  spec carried = loads_of(rig)
  claim every axle in result {
    (load, count) = match axle.group {
      :steer => (carried.steer, rig.vehicle.steer.axles)
      :drive => (carried.drive, rig.vehicle.drive.axles)
      :trailer => (carried.trailer, rig.vehicle.trailer.axles)
    }

    (axle.load * count - load).abs() < count
  }

  // The loads add up to the total weight, to the kilogram.
  claim result.sum(axle => axle.load) == carried.steer + carried.drive + carried.trailer

  (steer, drive) = (rig.vehicle.steer.axles, rig.vehicle.drive.axles)
  axles_in(rig, :steer, ahead: 0)
    + axles_in(rig, :drive, ahead: steer)
    + axles_in(rig, :trailer, ahead: steer + drive)
}

// `ahead` is how many axles there are in front of the group.
fn axles_in(rig: Rig, group: AxleGroup, ahead: Int) -> List<Axle> {
  claim result.size == group.part.axles(rig.vehicle)
  claim result.sum(axle => axle.load) == loads_of(rig).on(group.part)
  claim every place, axle in result {
    sharing = group.part.axles(rig.vehicle)
    axle.number == ahead + place + 1
      and axle.group == group
      and axle.load == axle_share(loads_of(rig).on(group.part), sharing, place)
      and axle.at_worst == axle_share(ranges_of(rig).on(group.part).highest, sharing, place)
  }

  count = group.part.axles(rig.vehicle)
  load = loads_of(rig).on(group.part)

  // No axle's share falls as its group's load rises, so the group's worst blade is each axle's too.
  highest = ranges_of(rig).on(group.part).highest

  var listed = List<Axle>()
  for place in 0..count {
    invariant listed.sum(axle => axle.load)
      == place * load.floor_div(count) + min(place, load.floor_mod(count))

    listed.push(Axle {
      number: ahead + place + 1,
      group,
      load: axle_share(load, count, place),
      at_worst: axle_share(highest, count, place),
    })
  }

  listed
}

// What one of a group's axles carries, where the front one's `place` is 0. Shares that were each
// rounded wouldn't add up, so the kilograms that are left over go to the front axles, one each.
fn axle_share(load: Int, count: Axles, place: Int) -> Int {
  load.floor_div(count) + if place < load.floor_mod(count) { 1 } else { 0 }
}

// `other` is the same rig, but with one of the possible blades on its data sheet.
spec fn could_turn_up(other: Rig, rig: Rig) -> Bool {
  rig.blade.could_be(other.blade.data_sheet())
    and other.vehicle == rig.vehicle
    and other.setup == rig.setup
}

// With some possible blade, the list would have just this load at this position.
spec fn could_list(rig: Rig, position: Int, load: Int) -> Bool {
  any other: Rig {
    could_turn_up(other, rig) and axles_of(other).get(position)?.load == load
  }
}

// An axle's figure at worst is the highest load that the list would give it for any possible blade.
pub proof fn at_worst_is_highest(rig: Rig, position: Int) {
  require 0 <= position < axles_of(rig).size

  spec axle = axles_of(rig)[position]
  claim could_list(rig, position, axle.at_worst)
  claim every other: Rig {
    if could_turn_up(other, rig) { axles_of(other)[position].load <= axle.at_worst }
  }

  prove every other: Rig {
    if could_turn_up(other, rig) { axles_of(other)[position].load <= axle.at_worst }
  } by {
    axle_follows_group(rig, other, position)
  }

  // Some possible blade gives the group its highest load, and so gives the axle its figure at
  // worst.
  spec part = axle.group.part
  prove every specimen: Specimen {
    if rig.blade.could_be(specimen)
        and weigh(specimen, rig.vehicle, rig.setup).on(part) == ranges_of(rig).on(part).highest {
      could_list(rig, position, axle.at_worst)
    }
  } by {
    spec exact = Blade {
      length: rig.blade.length,
      weight: specimen.weight,
      balance: specimen.balance,
      zones: rig.blade.zones,
    }

    if Rig.of(exact, rig.vehicle, rig.setup) is some(other) {
      axle_follows_group(rig, other, position)
    }
  }
}

// An axle is at its worst whenever its group is, and is never above that.
proof fn axle_follows_group(rig: Rig, other: Rig, position: Int) {
  require could_turn_up(other, rig) and 0 <= position < axles_of(rig).size

  spec axle = axles_of(rig)[position]
  spec load = loads_of(other).on(axle.group.part)
  spec highest = ranges_of(rig).on(axle.group.part).highest
  claim axles_of(other)[position].load <= axle.at_worst
  claim if load == highest { axles_of(other)[position].load == axle.at_worst }

  spec count = axle.group.part.axles(rig.vehicle)
  spec place = match axle.group {
    :steer => position
    :drive => position - rig.vehicle.steer.axles
    :trailer => position - rig.vehicle.steer.axles - rig.vehicle.drive.axles
  }

  prove 0 <= place < count and axle.at_worst == axle_share(highest, count, place)
  prove axles_of(other)[position].load == axle_share(load, count, place)
}

// An application for an Open route never has a figure that's over a bridge's limit for each axle.
pub proof fn no_axle_is_over(route: Route, bridge: Bridge, limit: Kg, rig: Rig) {
  require is_open(route, rig) and route.bridges.has(bridge) and bridge.per_axle == limit
  claim every axle in axles_of(rig) { axle.load <= limit and axle.at_worst <= limit }

  prove every group: AxleGroup {
    ranges_of(rig).on(group.part).highest <= limit * group.part.axles(rig.vehicle)
  }

  prove every group: AxleGroup {
    every axle in axles_of(rig) {
      if axle.group == group { axle.load <= limit and axle.at_worst <= limit }
    }
  } by {
    share_is_within(loads_of(rig).on(group.part), group.part.axles(rig.vehicle), limit)
    share_is_within(ranges_of(rig).on(group.part).highest, group.part.axles(rig.vehicle), limit)
  }
}

proof fn share_is_within(load: Int, count: Axles, limit: Int) {
  require load <= limit * count
  claim every place in 0..count { axle_share(load, count, place) <= limit }
}

// The lowest and highest loads that a possible blade can give.
//
// Every possible balance point is between the supports. So more weight lightens nothing, and a
// balance point that's nearer the tip only moves load from the truck to the trailer. That holds
// after rounding too, so only the extreme blades have to be weighed.
import ./blade { Blade, Specimen }
import ./loads { Part, blade_moment, share, steering_takes_a_part, weigh }
import ./rig { Rig, Setup }
import ./vehicle { Vehicle }

pub data LoadRange { lowest: Int, highest: Int }

// The groups' highest loads come from different blades, so the total has a range of its own.
pub data Ranges { steer: LoadRange, drive: LoadRange, trailer: LoadRange, whole: LoadRange }

pub fn Ranges.on(self, part: Part) -> LoadRange {
  match part {
    :steer => @steer
    :drive => @drive
    :trailer => @trailer
    :whole => @whole
  }
}

// Some possible blade puts just this load on the part.
pub spec fn could_carry(rig: Rig, part: Part, load: Int) -> Bool {
  any specimen: Specimen {
    rig.blade.could_be(specimen) and weigh(specimen, rig.vehicle, rig.setup).on(part) == load
  }
}

pub fn ranges_of(rig: Rig) -> Ranges {
  // No possible blade's load is outside its range, and some possible blade reaches each end.
  claim every specimen: Specimen {
    every part: Part {
      if rig.blade.could_be(specimen) {
        result.on(part).lowest
          <= weigh(specimen, rig.vehicle, rig.setup).on(part)
          <= result.on(part).highest
      }
    }
  }

  claim every part: Part {
    could_carry(rig, part, result.on(part).lowest)
      and could_carry(rig, part, result.on(part).highest)
  }

  Ranges {
    steer: range_of(rig, :steer),
    drive: range_of(rig, :drive),
    trailer: range_of(rig, :trailer),
    whole: range_of(rig, :whole),
  }
}

fn range_of(rig: Rig, part: Part) -> LoadRange {
  claim every specimen: Specimen {
    if rig.blade.could_be(specimen) {
      result.lowest <= weigh(specimen, rig.vehicle, rig.setup).on(part) <= result.highest
    }
  }

  claim could_carry(rig, part, result.lowest) and could_carry(rig, part, result.highest)

  figures = rig.blade.extremes().map(extreme => weigh(extreme, rig.vehicle, rig.setup).on(part))
  (some(lowest), some(highest)) = (figures.min(), figures.max()) else panic("no blade was weighed")
  prove every specimen: Specimen {
    if rig.blade.could_be(specimen) {
      lowest <= weigh(specimen, rig.vehicle, rig.setup).on(part) <= highest
    }
  } by {
    extremes_bound(rig.blade, rig.vehicle, rig.setup, specimen, part)
  }

  LoadRange { lowest, highest }
}

// One extreme blade puts no more on the part than the specimen does, and one puts no less.
pub spec fn is_bounded(
  blade: Blade,
  vehicle: Vehicle,
  setup: Setup,
  specimen: Specimen,
  part: Part,
) -> Bool {
  load = weigh(specimen, vehicle, setup).on(part)
  (any extreme in blade.extremes() { weigh(extreme, vehicle, setup).on(part) <= load })
    and (any extreme in blade.extremes() { weigh(extreme, vehicle, setup).on(part) >= load })
}

pub proof fn all_are_bounded(blade: Blade, vehicle: Vehicle, setup: Setup, specimen: Specimen) {
  require setup.is_clamped(blade) and blade.could_be(specimen)
  claim every part: Part { is_bounded(blade, vehicle, setup, specimen, part) }

  prove every part: Part { is_bounded(blade, vehicle, setup, specimen, part) } by {
    extremes_bound(blade, vehicle, setup, specimen, part)
  }
}

proof fn extremes_bound(
  blade: Blade,
  vehicle: Vehicle,
  setup: Setup,
  specimen: Specimen,
  part: Part,
) {
  require setup.is_clamped(blade) and blade.could_be(specimen)
  claim is_bounded(blade, vehicle, setup, specimen, part)

  // The trailer gains from a balance point that's nearer the tip, and the truck from the opposite.
  spec shift = if part == :trailer { blade.balance_tolerance } else { -blade.balance_tolerance }
  spec low = Specimen {
    weight: blade.weight - blade.weight_tolerance,
    balance: blade.balance - shift,
  }

  spec high = Specimen {
    weight: blade.weight + blade.weight_tolerance,
    balance: blade.balance + shift,
  }

  prove blade.extremes().has(low) and blade.extremes().has(high)
  load_grows(vehicle, setup, part, low, specimen)
  load_grows(vehicle, setup, part, specimen, high)
}

// A part carries no less of a blade that's heavier, and whose balance point is nearer to it.
proof fn load_grows(vehicle: Vehicle, setup: Setup, part: Part, low: Specimen, high: Specimen) {
  require setup.front * 10 < low.balance < setup.rear * 10
  require setup.front * 10 < high.balance < setup.rear * 10
  require low.weight <= high.weight
  require if part == :trailer { low.balance <= high.balance } else { low.balance >= high.balance }

  spec before = weigh(low, vehicle, setup)
  spec after = weigh(high, vehicle, setup)
  claim before.on(part) <= after.on(part)

  spec first = blade_moment(low, vehicle, setup.front, setup.ballast)
  spec second = blade_moment(high, vehicle, setup.front, setup.ballast)
  if part == :trailer {
    share_grows_at_most(second, first, setup.span(), 0)
  } else {
    share_grows_at_most(first, second, setup.span(), high.weight - low.weight)
    steering_takes_a_part(vehicle, setup.ballast, before.front_support, after.front_support)
  }
}

proof fn share_grows_at_most(first: Int, second: Int, arm: Int, weight: Int) {
  require arm > 0 and second - first <= weight * arm
  claim share(second, arm) - share(first, arm) <= weight
}

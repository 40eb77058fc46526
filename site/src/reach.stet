// Finds every rear position that opens a route, without trying them all.
//
// As the rear support slides towards the tip, the trailer only gets lighter and the truck's groups
// only get heavier. So the positions that work are one unbroken stretch. It starts where the
// trailer is light enough and the truck heavy enough, and ends where the truck gets too heavy.
import ./blade { Specimen }
import ./loads { blade_moment, share, steering_takes_a_part, weigh }
import ./rig { Ballast, Setup }
import ./route { Limits, is_within }
import ./units { Mark, cm_per_mark, max_mark }
import ./vehicle { Vehicle }
import ./verdict { all_pass, passes }

// A vehicle, with everything about its setup but the rear support.
pub data Trial { vehicle: Vehicle, ballast: Ballast, front: Mark }

// The marks from `start` up to `end`, which isn't one of them. There may be none.
pub data Stretch { start: Int, end: Int }

pub fn Stretch.has(self, mark: Int) -> Bool { @start <= mark < @end }

pub fn Stretch.is_empty(self) -> Bool { @start >= @end }

pub fn Stretch.shared_with(self, other: Stretch) -> Stretch {
  Stretch { start: max(@start, other.start), end: min(@end, other.end) }
}

// What's left on each side of `other`. Either piece may be empty.
pub fn Stretch.without(self, other: Stretch) -> List<Stretch> {
  if other.is_empty() { return [self] }
  [
    Stretch { start: @start, end: min(@end, other.start) },
    Stretch { start: max(@start, other.end), end: @end },
  ]
}

type Edge = start | end

pub fn Trial.setup(self, rear: Mark) -> Setup {
  require @front < rear

  Setup { front: @front, rear, ballast: @ballast }
}

// The rear positions that pass these limits, whether or not they're in a clamping zone.
pub fn Trial.workable(self, blade: Specimen, limits: Limits) -> Stretch {
  claim every rear in @front + 1..=max_mark {
    result.has(rear) == passes(blade, @vehicle, @setup(rear), limits)
  }

  // The ballast at the root tips the blade, wherever the trailer is.
  if blade_moment(blade, @vehicle, @front, @ballast) <= 0 { return Stretch { start: 0, end: 0 } }
  Stretch { start: @find(:start, blade, limits), end: @find(:end, blade, limits) }
}

// The rear positions that would be workable with each one of these blades.
pub fn Trial.workable_with_all(self, blades: [Specimen], limits: Limits) -> Stretch {
  claim every rear in @front + 1..=max_mark {
    result.has(rear) == all_pass(blades, @vehicle, @setup(rear), limits)
  }

  var common = Stretch { start: 0, end: max_mark + 1 }
  for specimen in blades {
    common = common.shared_with(@workable(specimen, limits))
    if common.is_empty() { break }
  }

  common
}

fn Trial.is_past(self, edge: Edge, blade: Specimen, limits: Limits, rear: Mark) -> Bool {
  require @front < rear

  setup = @setup(rear)
  loads = weigh(blade, @vehicle, setup)
  match edge {
    :start => setup.span() >= @vehicle.shortest_span
      and loads.steer >= @vehicle.steer_minimum
      and @front * cm_per_mark <= @vehicle.cab_room
      and loads.drive > 0
      and is_within(loads.trailer, limits.trailer)
    :end => loads.rear_support <= 0
      or not is_within(loads.steer, limits.steer)
      or not is_within(loads.drive, limits.drive)
      or not is_within(loads.on(:whole), limits.whole)
  }
}

// A binary search for the first mark that's past an edge.
fn Trial.find(self, edge: Edge, blade: Specimen, limits: Limits) -> Int {
  proved require blade_moment(blade, @vehicle, @front, @ballast) > 0
  claim every rear in @front + 1..=max_mark {
    @is_past(edge, blade, limits, rear) == (rear >= result)
  }

  var low: Int = @front + 1, high: Int = max_mark + 1
  while low < high {
    // The edge is after `low - 1`, and no later than `high`.
    invariant low == @front + 1 or not @is_past(edge, blade, limits, low - 1)
    invariant high > max_mark or @is_past(edge, blade, limits, high)

    middle = (low + high) / 2
    if @is_past(edge, blade, limits, middle) { high = middle } else { low = middle + 1 }
  }

  // If an earlier mark were past the edge, `low - 1` would be too.
  prove every rear in @front + 1..low { not @is_past(edge, blade, limits, rear) } by {
    stays_past(self, edge, blade, limits, rear, low - 1)
  }

  // And since `low` is past it, so is every later mark.
  prove every rear in low..=max_mark { @is_past(edge, blade, limits, rear) } by {
    stays_past(self, edge, blade, limits, low, rear)
  }

  low
}

proof fn stays_past(
  trial: Trial,
  edge: Edge,
  blade: Specimen,
  limits: Limits,
  near: Mark,
  far: Mark,
) {
  require trial.front < near <= far
  require blade_moment(blade, trial.vehicle, trial.front, trial.ballast) > 0
  claim if trial.is_past(edge, blade, limits, near) { trial.is_past(edge, blade, limits, far) }

  load_moves_to_truck(trial, blade, near, far)
}

proof fn load_moves_to_truck(trial: Trial, blade: Specimen, near: Mark, far: Mark) {
  require trial.front < near <= far
  require blade_moment(blade, trial.vehicle, trial.front, trial.ballast) > 0

  spec short = weigh(blade, trial.vehicle, trial.setup(near))
  spec long = weigh(blade, trial.vehicle, trial.setup(far))
  claim long.rear_support <= short.rear_support
  claim long.steer >= short.steer
  claim long.drive >= short.drive

  spec moment = blade_moment(blade, trial.vehicle, trial.front, trial.ballast)
  longer_arm_takes_less(moment, trial.setup(near).span(), trial.setup(far).span())
  steering_takes_a_part(trial.vehicle, trial.ballast, short.front_support, long.front_support)
}

proof fn longer_arm_takes_less(moment: Int, short: Int, long: Int) {
  require moment > 0 and 0 < short <= long
  claim share(moment, long) <= share(moment, short)
}

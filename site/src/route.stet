// Routes, and the limits of their bridges.
import json { Json }
import ./loads { Part }
import ./units { Kg }
import ./vehicle { Vehicle }

// A limit that's none wasn't entered.
pub data Bridge is Json {
  name: Text,
  per_axle: Kg? = none,
  steer: Kg? = none,
  drive: Kg? = none,
  trailer: Kg? = none,
  whole: Kg? = none,
}

pub data Route is Json { key name: Text, bridges: List<Bridge> }

// The most that each part may weigh over a whole route, or none if nothing limits it.
pub data Limits { steer: Int?, drive: Int?, trailer: Int?, whole: Int? }

pub fn is_within(load: Int, limit: Int?) -> Bool { load <= (limit else load) }

fn lower(first: Int?, second: Int?) -> Int? {
  if first is some(limit) and is_within(limit, second) { first } else { second }
}

// The axles of a group share its load equally, so a limit for each axle is a limit for the group.
pub fn Bridge.limit(self, part: Part, vehicle: Vehicle) -> Int? {
  by_axles: Int? = if @per_axle is some(each_axle) { each_axle * part.axles(vehicle) } else { none }
  match part {
    :steer => lower(@steer, by_axles)
    :drive => lower(@drive, by_axles)
    :trailer => lower(@trailer, by_axles)
    :whole => @whole
  }
}

// The lowest of the bridges' limits.
pub fn Route.limit(self, part: Part, vehicle: Vehicle) -> Int? {
  @bridges.filter_map(bridge => bridge.limit(part, vehicle)).min()
}

pub fn Route.limits(self, vehicle: Vehicle) -> Limits {
  Limits {
    steer: @limit(:steer, vehicle),
    drive: @limit(:drive, vehicle),
    trailer: @limit(:trailer, vehicle),
    whole: @limit(:whole, vehicle),
  }
}

// Routes, and the limits of their bridges.
import json { Json }
import ./loads { Part }
import ./units { Kg }
import ./vehicle { Vehicle }

// A limit that's none wasn't entered.
pub data Bridge is Json {
  name: Text,
  per_axle: Kg? = none,
  steer: Kg? = none,
  drive: Kg? = none,
  trailer: Kg? = none,
  whole: Kg? = none,
}

pub data Route is Json { key name: Text, bridges: List<Bridge> }

// What the page calls a bridge. If another on the route has its name, its place tells them apart.
pub fn Route.bridge_label(self, position: Int) -> Text {
  name = @bridges[position].name
  is_shared = @bridges.count(other => other.name == name) > 1
  if is_shared { "{name} (bridge {position + 1})" } else { name }
}

// The most that each part may weigh over a whole route, or none if nothing limits it.
pub data Limits { steer: Int?, drive: Int?, trailer: Int?, whole: Int? }

pub fn is_within(load: Int, limit: Int?) -> Bool { load <= (limit else load) }

fn lower(first: Int?, second: Int?) -> Int? {
  if first is some(limit) and is_within(limit, second) { first } else { second }
}

// The figure was entered as a limit on this part, in its own field or as one for each axle.
pub spec fn Bridge.sets(self, part: Part, vehicle: Vehicle, figure: Int) -> Bool {
  (own, axles) = match part {
    :steer => (@steer, vehicle.steer.axles)
    :drive => (@drive, vehicle.drive.axles)
    :trailer => (@trailer, vehicle.trailer.axles)
    :whole => return @whole is some(total) and figure == total
  }

  (own is some(group) and figure == group)
    or (@per_axle is some(each_axle) and figure == each_axle * axles)
}

// The axles of a group share its load equally, so a limit for each axle is a limit for the group.
pub fn Bridge.limit(self, part: Part, vehicle: Vehicle) -> Int? {
  claim if result is some(lowest) { @sets(part, vehicle, lowest) }
  claim every figure: Int {
    if @sets(part, vehicle, figure) { result is some(lowest) and lowest <= figure }
  }

  by_axles: Int? = if @per_axle is some(each_axle) { each_axle * part.axles(vehicle) } else { none }
  match part {
    :steer => lower(@steer, by_axles)
    :drive => lower(@drive, by_axles)
    :trailer => lower(@trailer, by_axles)
    :whole => @whole
  }
}

// The lowest of the bridges' limits.
pub fn Route.limit(self, part: Part, vehicle: Vehicle) -> Int? {
  claim if result is some(lowest) {
    any bridge in @bridges { bridge.sets(part, vehicle, lowest) }
  }

  claim every bridge in @bridges {
    if bridge.limit(part, vehicle) is some(figure) { result is some(lowest) and lowest <= figure }
  }

  @bridges.filter_map(bridge => bridge.limit(part, vehicle)).min()
}

pub fn Route.limits(self, vehicle: Vehicle) -> Limits {
  Limits {
    steer: @limit(:steer, vehicle),
    drive: @limit(:drive, vehicle),
    trailer: @limit(:trailer, vehicle),
    whole: @limit(:whole, vehicle),
  }
}

pub fn Route.has_limits(self) -> Bool {
  // It has none just when nothing on it limits any part of a vehicle.
  claim every carrier: Vehicle {
    result == any part: Part { @limit(part, carrier) is not none }
  }

  @bridges.any(bridge => bridge != Bridge { name: bridge.name })
}

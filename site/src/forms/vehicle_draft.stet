// A vehicle as it stands in its form, where it may be half filled in.
import ../vehicle { Group, Vehicle, max_axles, max_blocks }
import ./entries { Metres, Mistake, filled, length_of }

pub data GroupDraft { axles: Int?, empty: Int? }

pub data VehicleDraft {
  steer: GroupDraft,
  drive: GroupDraft,
  trailer: GroupDraft,
  steer_minimum: Int?,
  wheelbase: Metres?,
  turntable: Metres?,
  cab_room: Metres?,
  shortest_span: Metres?,
  block_weight: Int?,
  blocks: Int?,
  nose: Metres?,
  deck: Metres?,
}

fn GroupDraft.of(group: Group) -> GroupDraft {
  GroupDraft { axles: group.axles, empty: group.empty }
}

fn GroupDraft.finish(self, name: Str) -> Group {
  Group {
    axles: filled(@axles, "the {name} axles", least: 1, most: max_axles),
    empty: filled(@empty, "the {name} group's empty weight"),
  }
}

pub fn VehicleDraft.of(vehicle: Vehicle) -> VehicleDraft {
  VehicleDraft {
    steer: GroupDraft.of(vehicle.steer),
    drive: GroupDraft.of(vehicle.drive),
    trailer: GroupDraft.of(vehicle.trailer),
    steer_minimum: vehicle.steer_minimum,
    wheelbase: Metres.units(vehicle.wheelbase),
    turntable: Metres.units(vehicle.turntable),
    cab_room: Metres.units(vehicle.cab_room),
    shortest_span: Metres.units(vehicle.shortest_span),
    block_weight: vehicle.block_weight,
    blocks: vehicle.blocks,
    nose: Metres.units(vehicle.nose),
    deck: Metres.units(vehicle.deck),
  }
}

spec fn GroupDraft.describes(self, group: Group) -> Bool {
  @axles == group.axles and @empty == group.empty
}

pub fn VehicleDraft.finish(self) -> Vehicle {
  // Each figure is the one that was typed in its own field.
  claim if succeeds {
    @steer.describes(result.steer)
      and @drive.describes(result.drive)
      and @trailer.describes(result.trailer)
      and @steer_minimum == result.steer_minimum
      and @wheelbase?.units == result.wheelbase
      and @turntable?.units == result.turntable
      and @cab_room?.units == result.cab_room
      and @shortest_span?.units == result.shortest_span
      and @block_weight == result.block_weight
      and @blocks == result.blocks
      and @nose?.units == result.nose
      and @deck?.units == result.deck
  }

  wheelbase = length_of(@wheelbase, "the wheelbase")
  turntable = length_of(@turntable, "the turntable's position")
  if wheelbase == 0 { fail Mistake { message: "The wheelbase can't be zero." } }
  if turntable > wheelbase {
    fail Mistake { message: "The turntable has to be between the steering and drive groups." }
  }

  Vehicle {
    steer: @steer.finish("steering"),
    drive: @drive.finish("drive"),
    trailer: @trailer.finish("trailer"),
    steer_minimum: filled(@steer_minimum, "the steering minimum"),
    wheelbase,
    turntable,
    cab_room: length_of(@cab_room, "the room behind the cab"),
    shortest_span: length_of(@shortest_span, "the shortest span"),
    block_weight: filled(@block_weight, "the block weight"),
    blocks: filled(@blocks, "the blocks available", most: max_blocks),
    nose: length_of(@nose, "the nose mount's position"),
    deck: length_of(@deck, "the deck mount's position"),
  }
}

// A form that's applied untouched is accepted, and changes nothing.
pub proof fn vehicle_reads_back(original: Vehicle) {
  claim VehicleDraft.of(original).finish() == original
}

test "a form that's applied untouched changes nothing" (any_vehicle: Vehicle) {
  expect VehicleDraft.of(any_vehicle).finish() == any_vehicle
}

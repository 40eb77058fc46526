// A vehicle as it stands in its form, where it may be half filled in.
import ../units { Cm }
import ../vehicle { Group, Vehicle, max_axles, max_blocks }
import ./entries {
  Mistake, count_of, length_of, length_text, read_cm, read_whole, weight_of, whole_text,
}

pub data GroupDraft { axles: Text, empty: Text }

pub data VehicleDraft {
  steer: GroupDraft,
  drive: GroupDraft,
  trailer: GroupDraft,
  steer_minimum: Text,
  wheelbase: Text,
  turntable: Text,
  cab_room: Text,
  shortest_span: Text,
  block_weight: Text,
  blocks: Text,
  nose: Text,
  deck: Text,
}

fn GroupDraft.of(group: Group) -> GroupDraft {
  GroupDraft { axles: whole_text(group.axles), empty: whole_text(group.empty) }
}

fn GroupDraft.finish(self, name: Str) -> Group {
  Group {
    axles: count_of(@axles, "the {name} axles", least: 1, most: max_axles),
    empty: weight_of(@empty, "the {name} group's empty weight"),
  }
}

pub fn VehicleDraft.of(vehicle: Vehicle) -> VehicleDraft {
  VehicleDraft {
    steer: GroupDraft.of(vehicle.steer),
    drive: GroupDraft.of(vehicle.drive),
    trailer: GroupDraft.of(vehicle.trailer),
    steer_minimum: whole_text(vehicle.steer_minimum),
    wheelbase: length_text(vehicle.wheelbase),
    turntable: length_text(vehicle.turntable),
    cab_room: length_text(vehicle.cab_room),
    shortest_span: length_text(vehicle.shortest_span),
    block_weight: whole_text(vehicle.block_weight),
    blocks: whole_text(vehicle.blocks),
    nose: length_text(vehicle.nose),
    deck: length_text(vehicle.deck),
  }
}

spec fn GroupDraft.describes(self, group: Group) -> Bool {
  read_whole(@axles) == group.axles and read_whole(@empty) == group.empty
}

pub fn VehicleDraft.finish(self) -> Vehicle {
  // Each figure is the one that was typed in its own field.
  claim if succeeds {
    @steer.describes(result.steer)
      and @drive.describes(result.drive)
      and @trailer.describes(result.trailer)
      and read_whole(@steer_minimum) == result.steer_minimum
      and read_cm(@wheelbase) == result.wheelbase
      and read_cm(@turntable) == result.turntable
      and read_cm(@cab_room) == result.cab_room
      and read_cm(@shortest_span) == result.shortest_span
      and read_whole(@block_weight) == result.block_weight
      and read_whole(@blocks) == result.blocks
      and read_cm(@nose) == result.nose
      and read_cm(@deck) == result.deck
  }

  wheelbase = length_of(@wheelbase, "the wheelbase")
  turntable = length_of(@turntable, "the turntable's position")
  check_turntable(turntable, wheelbase)

  Vehicle {
    steer: @steer.finish("steering"),
    drive: @drive.finish("drive"),
    trailer: @trailer.finish("trailer"),
    steer_minimum: weight_of(@steer_minimum, "the steering minimum"),
    wheelbase,
    turntable,
    cab_room: length_of(@cab_room, "the room behind the cab"),
    shortest_span: length_of(@shortest_span, "the shortest span"),
    block_weight: weight_of(@block_weight, "the block weight"),
    blocks: count_of(@blocks, "the blocks available", least: 0, most: max_blocks),
    nose: length_of(@nose, "the nose mount's position"),
    deck: length_of(@deck, "the deck mount's position"),
  }
}

pub fn check_turntable(turntable: Cm, wheelbase: Cm) {
  if wheelbase == 0 { fail Mistake { message: "The wheelbase can't be zero." } }
  if turntable > wheelbase {
    fail Mistake { message: "The turntable has to be between the steering and drive groups." }
  }
}

// A form that's applied untouched is accepted, and changes nothing.
pub proof fn vehicle_reads_back(original: Vehicle) {
  claim VehicleDraft.of(original).finish() == original
}

test "a form that's applied untouched changes nothing" (any_vehicle: Vehicle) {
  expect VehicleDraft.of(any_vehicle).finish() == any_vehicle
}

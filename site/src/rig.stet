// A blade on a vehicle. Whatever is done to a Rig, its supports stay in the clamping zones.
import json { Json }
import ./blade { Blade, Support }
import ./units { Mark, cm_per_mark }
import ./vehicle { Blocks, Mount, Vehicle }

pub data Ballast is Json { blocks: Blocks = 0, mount: Mount = :nose }

// All that the planner chooses.
pub data Setup is Json { front: Mark, rear: Mark, ballast: Ballast = Ballast {} } where front < rear

pub fn Setup.mark(self, support: Support) -> Mark {
  if support == :front { @front } else { @rear }
}

// The distance between the supports, in centimetres.
pub fn Setup.span(self) -> Int { (@rear - @front) * cm_per_mark }

pub fn Setup.is_clamped(self, blade: Blade) -> Bool {
  blade.allows(:front, @front) and blade.allows(:rear, @rear)
}

pub type Rig { pub readonly blade: Blade, pub readonly vehicle: Vehicle, pub readonly setup: Setup }
  claim any zone in @blade.zones { zone.from <= @setup.front <= zone.to }
  claim any zone in @blade.zones { zone.from <= @setup.rear <= zone.to }
  claim @setup.front * 10 < @blade.balance - @blade.balance_tolerance
  claim @setup.rear * 10 > @blade.balance + @blade.balance_tolerance
  claim @setup.ballast.blocks <= @vehicle.blocks

pub Rig is Json

// Gives none if the setup doesn't suit this blade and vehicle.
pub fn Rig.of(blade: Blade, vehicle: Vehicle, setup: Setup) -> Rig? {
  claim (result is not none) == (setup.is_clamped(blade) and setup.ballast.blocks <= vehicle.blocks)
  claim if result is some(rig) {
    rig.blade == blade and rig.vehicle == vehicle and rig.setup == setup
  }

  if not setup.is_clamped(blade) or setup.ballast.blocks > vehicle.blocks { return none }
  Rig { blade, vehicle, setup }
}

// The same rig, if its blade were sure to be the data sheet's.
pub fn Rig.without_tolerances(self) -> Rig {
  claim not result.blade.has_tolerance() and result.blade.data_sheet() == @blade.data_sheet()
  claim result.vehicle == @vehicle and result.setup == @setup

  Rig { ..self, blade: Blade { ..@blade, weight_tolerance: 0, balance_tolerance: 0 } }
}

// The support may stand on `found`, and on no mark that's nearer to `wanted`.
spec fn is_nearest(blade: Blade, support: Support, wanted: Mark, found: Mark) -> Bool {
  blade.allows(support, found) and every mark: Mark {
    if blade.allows(support, mark) { (found - wanted).abs() <= (mark - wanted).abs() }
  }
}

// The rig whose setup is nearest to `wanted`, or none if a support has no zone to stand in.
pub fn Rig.fitted(blade: Blade, vehicle: Vehicle, wanted: Setup) -> Rig? {
  claim (result is not none) == blade.can_be_carried()
  claim if result is some(rig) { rig.blade == blade and rig.vehicle == vehicle }
  claim if result is some(rig) {
    is_nearest(blade, :front, wanted.front, rig.setup.front)
      and is_nearest(blade, :rear, wanted.rear, rig.setup.rear)
      and rig.setup.ballast.mount == wanted.ballast.mount
      and rig.setup.ballast.blocks == min(wanted.ballast.blocks, vehicle.blocks)
  }

  // A setup that still fits isn't touched.
  claim if Rig.of(blade, vehicle, wanted) is not none { result?.setup == wanted }

  front = try blade.nearest(:front, wanted.front)
  rear = try blade.nearest(:rear, wanted.rear)
  ballast = Ballast { ..wanted.ballast, blocks: min(wanted.ballast.blocks, vehicle.blocks) }
  Rig { blade, vehicle, setup: Setup { front, rear, ballast } }
}

// Moves one support as near to `wanted` as the zones allow.
pub fn Rig.slide(edit self, support: Support, wanted: Mark) {
  claim if @blade.allows(support, wanted) { @setup.mark(support) == wanted }
  claim is_nearest(@blade, support, wanted, @setup.mark(support))

  // Nothing else changes.
  claim every other: Support {
    other == support or @setup.mark(other) == (old @setup).mark(other)
  }

  claim @setup.ballast == old @setup.ballast
  claim @blade == old @blade and @vehicle == old @vehicle

  mark = @blade.nearest(support, wanted) else panic("a support is standing outside the zones")
  match support {
    :front => @setup.front = mark
    :rear => @setup.rear = mark
  }
}

// Takes on this ballast, or as much of it as there is.
pub fn Rig.set_ballast(edit self, wanted: Ballast) {
  claim @setup.ballast.mount == wanted.mount
  claim @setup.ballast.blocks == min(wanted.blocks, @vehicle.blocks)

  // Nothing else changes.
  claim @setup.front == old @setup.front and @setup.rear == old @setup.rear
  claim @blade == old @blade and @vehicle == old @vehicle

  @setup.ballast = Ballast { ..wanted, blocks: min(wanted.blocks, @vehicle.blocks) }
}

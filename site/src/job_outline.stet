// Finds which rule a file breaks, when it can't be read as a Job.
//
// JSON's reader names only the fields that such a rule is about. An outline has just those fields,
// and none of the rules. It only words a refusal, and never decides one.
import json { Json }
import ./blade { Blade, Support, Zone }
import ./forms/blade_draft { BladeDraft, with_tolerances, zone_between }
import ./forms/entries { Mistake, Tenths }
import ./forms/vehicle_draft { check_turntable }
import ./units { Cm, Kg, Mark, cm_per_mark, metres }
import ./vehicle { Blocks }

data ZoneOutline is Json { from: Mark, to: Mark }

data BladeOutline is Json {
  length: Cm,
  weight: Kg,
  balance: Cm,
  zones: List<ZoneOutline>,
  weight_tolerance: Int = 0,
  balance_tolerance: Int = 0,
}

data VehicleOutline is Json { wheelbase: Cm, turntable: Cm, blocks: Blocks }
data BallastOutline is Json { blocks: Int = 0 }
data SetupOutline is Json { front: Int, rear: Int, ballast: BallastOutline = BallastOutline {} }
data RigOutline is Json { blade: BladeOutline, vehicle: VehicleOutline, setup: SetupOutline }
data RouteOutline is Json { name: Text }
data SavedOutline is Json { name: Text, setup: SetupOutline }
data JobOutline is Json { rig: RigOutline, routes: List<RouteOutline>, saved: List<SavedOutline> }

// Fails with the first rule that's broken. Text that isn't shaped like a job breaks none.
pub fn check_rules(text: Str) {
  outline = json.decode<JobOutline>(text) catch _ { return }
  outline.rig.check()
  check_names(outline.routes.map(entry => entry.name), "route")
  check_names(outline.saved.map(entry => entry.name), "saved setup")
  if outline.saved.first_where(entry => entry.setup.front >= entry.setup.rear) is some(crossed) {
    (front, rear) = (Tenths.units(crossed.setup.front), Tenths.units(crossed.setup.rear))
    fail Mistake {
      message: "In {crossed.name}, the front support, at {front} m, isn't ahead of the rear one, at {rear} m.",
    }
  }
}

fn RigOutline.check(self) {
  var zones = List<Zone>()
  for at, zone in @blade.zones {
    zones.push(zone_between(zone.from * cm_per_mark, zone.to * cm_per_mark, at + 1, @blade.length))
  }

  // Only the first fault is told, so the order matters. A support that's wrong for the data sheet
  // mustn't be blamed on a tolerance. And a tolerance that can't be right mustn't be blamed on a
  // support, or be used to say where the balance point could be.
  @setup.check_supports(zones, @blade.balance, tolerance: 0)
  @blade.check_tolerances(zones)
  @setup.check_supports(zones, @blade.balance, tolerance: @blade.balance_tolerance)

  check_turntable(@vehicle.turntable, @vehicle.wheelbase)
  if @setup.ballast.blocks > @vehicle.blocks {
    used = @setup.ballast.blocks.with_noun("block", "blocks")
    fail Mistake {
      message: "The setup has {used} of ballast, but the vehicle has {@vehicle.blocks}.",
    }
  }
}

fn BladeOutline.check_tolerances(self, zones: [Zone]) {
  for (name, tolerance) in [("weight", @weight_tolerance), ("balance", @balance_tolerance)] {
    if tolerance < 0 {
      fail Mistake { message: "The {name} tolerance is plus or minus, so it can't be negative." }
    }
  }

  // The data sheet's own figures go first, so that no tolerance is blamed for them.
  exact =
    BladeDraft.of(Blade { length: @length, weight: @weight, balance: @balance, zones }).finish()
  _ = with_tolerances(exact, @weight_tolerance, @balance_tolerance)
}

fn SetupOutline.check_supports(self, zones: [Zone], balance: Cm, tolerance: Int) {
  check_support(:front, @front, zones, balance, tolerance)
  check_support(:rear, @rear, zones, balance, tolerance)
}

fn check_support(support: Support, mark: Int, zones: [Zone], balance: Cm, tolerance: Int) {
  var faults = List<Text>()
  if not zones.any(zone => zone.from <= mark <= zone.to) {
    faults.push("outside the clamping zones")
  }

  // A file may have any number here.
  from_root = i128(mark) * cm_per_mark
  nearest = if support == :front { balance - tolerance } else { balance + tolerance }
  is_on_its_side = if support == :front { from_root < nearest } else { from_root > nearest }
  if not is_on_its_side {
    verb = if tolerance == 0 { "is" } else { "could be" }
    faults.push("on the wrong side of the balance point, which {verb} at {metres(nearest)}")
  }

  if faults.is_empty() { return }
  fail Mistake {
    message: "The {support.name} support, at {Tenths.units(mark)} m, is {faults.join(" and ")}.",
  }
}

fn check_names(names: [Text], kind: Str) {
  for at, name in names {
    if names[..at].has(name) {
      fail Mistake { message: "There's already a {kind} called {name}." }
    }
  }
}

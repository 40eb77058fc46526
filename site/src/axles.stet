// The load on every single axle, as a permit application asks for it.
import ./loads { Loads, Part }
import ./ranges { ranges_of }
import ./rig { Rig }
import ./vehicle { Axles, Vehicle }
import ./verdict { loads_of }

pub table AxleGroup | label: Str | part: Part {
  steer             | "Steering" | :steer
  drive             | "Drive"    | :drive
  trailer           | "Trailer"  | :trailer
}

// `load` is with the data sheet's blade, and `at_worst` is the highest with any possible blade.
pub data Axle { number: Int, group: AxleGroup, load: Int, at_worst: Int }

// Every axle, from front to back.
pub fn axles_of(rig: Rig) -> List<Axle> {
  (steer, drive) = (rig.vehicle.steer.axles, rig.vehicle.drive.axles)
  axles_in(rig, :steer, ahead: 0)
    + axles_in(rig, :drive, ahead: steer)
    + axles_in(rig, :trailer, ahead: steer + drive)
}

// `ahead` is how many axles there are in front of the group.
fn axles_in(rig: Rig, group: AxleGroup, ahead: Int) -> List<Axle> {
  count = group.part.axles(rig.vehicle)
  load = loads_of(rig).on(group.part)

  // No axle's share falls as its group's load rises, so the group's worst blade is each axle's too.
  highest = ranges_of(rig).on(group.part).highest
  List.filled_by(count, place => Axle {
    number: ahead + place + 1,
    group,
    load: axle_share(load, count, place),
    at_worst: axle_share(highest, count, place),
  })
}

// What one of a group's axles carries, where the front one's `place` is 0. Shares that were each
// rounded wouldn't add up, so the kilograms that are left over go to the front axles, one each.
fn axle_share(load: Int, count: Axles, place: Int) -> Int {
  load.floor_div(count) + if place < load.floor_mod(count) { 1 } else { 0 }
}

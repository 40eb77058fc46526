// The load on every single axle, as a permit application asks for it.
import ./loads { Loads, Part }
import ./rig { Rig }
import ./vehicle { Axles, Vehicle }
import ./verdict { loads_of }

pub table AxleGroup | label: Str | part: Part {
  steer             | "Steering" | :steer
  drive             | "Drive"    | :drive
  trailer           | "Trailer"  | :trailer
}

pub data Axle { number: Int, group: AxleGroup, load: Int }

// Every axle, from front to back.
pub fn axles_of(rig: Rig) -> List<Axle> {
  (steer, drive) = (rig.vehicle.steer.axles, rig.vehicle.drive.axles)
  axles_in(rig, :steer, ahead: 0)
    + axles_in(rig, :drive, ahead: steer)
    + axles_in(rig, :trailer, ahead: steer + drive)
}

// `ahead` is how many axles there are in front of the group.
fn axles_in(rig: Rig, group: AxleGroup, ahead: Int) -> List<Axle> {
  (count, load) = (group.part.axles(rig.vehicle), loads_of(rig).on(group.part))
  List.filled_by(count, place => Axle {
    number: ahead + place + 1,
    group,
    load: axle_share(load, count, place),
  })
}

// What one of a group's axles carries, where the front one's `place` is 0. Shares that were each
// rounded wouldn't add up, so the kilograms that are left over go to the front axles, one each.
fn axle_share(load: Int, count: Axles, place: Int) -> Int {
  load.floor_div(count) + if place < load.floor_mod(count) { 1 } else { 0 }
}

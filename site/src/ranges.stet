// The lowest and highest loads that a possible blade can give.
//
// Every possible balance point is between the supports. So more weight lightens nothing, and a
// balance point that's nearer the tip only moves load from the truck to the trailer. That holds
// after rounding too, so only the extreme blades have to be weighed.
import ./blade { Specimen }
import ./loads { Loads, Part, weigh }
import ./rig { Rig }

pub data LoadRange { lowest: Int, highest: Int }

// The groups' highest loads come from different blades, so the total has a range of its own.
pub data Ranges { steer: LoadRange, drive: LoadRange, trailer: LoadRange, whole: LoadRange }

pub fn Ranges.on(self, part: Part) -> LoadRange {
  match part {
    :steer => @steer
    :drive => @drive
    :trailer => @trailer
    :whole => @whole
  }
}

// Some possible blade puts just this load on the part.
pub spec fn could_carry(rig: Rig, part: Part, load: Int) -> Bool {
  any specimen: Specimen {
    rig.blade.could_be(specimen) and weigh(specimen, rig.vehicle, rig.setup).on(part) == load
  }
}

pub fn ranges_of(rig: Rig) -> Ranges {
  // No possible blade's load is outside its range, and some possible blade reaches each end.
  claim every specimen: Specimen {
    every part: Part {
      if rig.blade.could_be(specimen) {
        result.on(part).lowest
          <= weigh(specimen, rig.vehicle, rig.setup).on(part)
          <= result.on(part).highest
      }
    }
  }

  claim every part: Part {
    could_carry(rig, part, result.on(part).lowest)
      and could_carry(rig, part, result.on(part).highest)
  }

  extremes = rig.blade.extremes().map(extreme => weigh(extreme, rig.vehicle, rig.setup))
  Ranges {
    steer: range_over(extremes, :steer),
    drive: range_over(extremes, :drive),
    trailer: range_over(extremes, :trailer),
    whole: range_over(extremes, :whole),
  }
}

fn range_over(extremes: [Loads], part: Part) -> LoadRange {
  figures = extremes.map(extreme => extreme.on(part))
  (some(lowest), some(highest)) = (figures.min(), figures.max()) else panic("no blade was weighed")
  LoadRange { lowest, highest }
}

// Which pairs of positions open how many routes, and the search for the best setup.
import ./blade { Blade, Support }
import ./reach { Stretch, Trial }
import ./rig { Ballast, Setup }
import ./route { Route }
import ./units { Mark }
import ./vehicle { Mount, Vehicle }

// With the front support at `front`, each mark in `rear` opens just `opens` routes.
pub data Patch { front: Mark, rear: Stretch, opens: Int }

// The marks that a support may stand on, joined into unbroken stretches.
pub fn allowed_stretches(blade: Blade, support: Support) -> List<Stretch> {
  var stretches = List<Stretch>()
  for mark in blade.marks(support) {
    if edit stretches.last() is some(last) and last.end == mark {
      last.end += 1
    } else {
      stretches.push(Stretch { start: mark, end: mark + 1 })
    }
  }

  stretches
}

// Every allowed pair of positions that opens at least one of the routes.
pub fn patches(blade: Blade, vehicle: Vehicle, ballast: Ballast, routes: [Route]) -> List<Patch> {
  all_limits = routes.map(route => route.limits(vehicle))
  allowed = allowed_stretches(blade, :rear)
  var trial = Trial { blade, vehicle, ballast, front: 0 }, patched = List<Patch>()
  for front in blade.marks(:front) {
    trial.front = front
    workable =
      all_limits.map(limits => trial.workable(limits)).filter(found => found.start < found.end)
    for stretch in allowed { patched.append(cut_up(front, stretch, workable)) }
  }

  patched
}

// Cuts an allowed stretch wherever a route opens or closes.
fn cut_up(front: Mark, allowed: Stretch, workable: [Stretch]) -> List<Patch> {
  edges = workable.flat_map(stretch => [stretch.start, stretch.end])
  var found = List<Patch>(), start = allowed.start
  while start < allowed.end {
    end = edges.filter(edge => start < edge < allowed.end).min() else allowed.end
    opens = workable.count(stretch => stretch.has(start))
    if opens > 0 {
      found.push(Patch { front, rear: Stretch { start, end }, opens })
    }

    start = end
  }

  found
}

// The setup that opens the most routes with the fewest blocks, or none if nothing opens any. It's
// in the middle of the widest patch, where the trailer has the most room to be a little off.
pub fn best_setup(blade: Blade, vehicle: Vehicle, routes: [Route]) -> Setup? {
  var best: Setup? = none, most = 0
  for ballast in ballast_choices(vehicle) {
    if most == routes.size { break }
    found = patches(blade, vehicle, ballast, routes)
    patch = found.max_by(it => (it.opens, it.rear.end - it.rear.start)) else continue
    if patch.opens > most {
      most = patch.opens
      best = Setup { front: patch.front, rear: (patch.rear.start + patch.rear.end) / 2, ballast }
    }
  }

  best
}

// From the lightest to the heaviest.
fn ballast_choices(vehicle: Vehicle) -> List<Ballast> {
  var choices: List<Ballast> = [Ballast {}]
  for blocks in 1..=vehicle.blocks {
    for mount in Mount.all { choices.push(Ballast { blocks, mount }) }
  }

  choices
}

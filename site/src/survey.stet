// Which pairs of positions open how many routes, and the search for the best setup.
import ./blade { Blade, Specimen, Support }
import ./reach { Stretch, Trial }
import ./rig { Ballast, Setup }
import ./route { Limits, Route }
import ./units { Mark, max_mark }
import ./vehicle { Mount, Vehicle }
import ./verdict { all_pass, extremes_decide, open_count }

// With the front support at `front`, each mark in `rear` opens just `opens` routes.
pub data Patch { front: Mark, rear: Stretch, opens: Int }

spec fn Patch.covers(self, setup: Setup) -> Bool { @front == setup.front and @rear.has(setup.rear) }

// The patch isn't empty, and each setup in it is in the zones and opens as many routes as it says.
spec fn is_true(
  patch: Patch,
  blade: Blade,
  vehicle: Vehicle,
  ballast: Ballast,
  routes: [Route],
) -> Bool {
  is_real = patch.front < patch.rear.start < patch.rear.end <= max_mark + 1 and patch.opens > 0
  is_real and every setup: Setup {
    if patch.covers(setup) and setup.ballast == ballast {
      setup.is_clamped(blade) and patch.opens == open_count(blade, vehicle, setup, routes)
    }
  }
}

// The marks that a support may stand on, joined into unbroken stretches.
pub fn allowed_stretches(blade: Blade, support: Support) -> List<Stretch> {
  claim every stretch in result { 0 <= stretch.start < stretch.end <= max_mark + 1 }
  claim every mark: Mark {
    (any stretch in result { stretch.has(mark) }) == blade.allows(support, mark)
  }

  marks = blade.marks(support)
  var stretches = List<Stretch>()
  for at, mark in marks {
    invariant every stretch in stretches { 0 <= stretch.start < stretch.end <= max_mark + 1 }

    // The stretches hold only allowed marks, and all of those that have been seen.
    invariant every stretch in stretches {
      every other: Mark {
        if stretch.has(other) { blade.allows(support, other) }
      }
    }

    invariant every other in marks[..at] {
      any stretch in stretches { stretch.has(other) }
    }

    if edit stretches.last() is some(last) and last.end == mark {
      last.end += 1
    } else {
      stretches.push(Stretch { start: mark, end: mark + 1 })
    }
  }

  stretches
}

// Every allowed pair of positions that opens at least one of the routes.
pub fn patches(blade: Blade, vehicle: Vehicle, ballast: Ballast, routes: [Route]) -> List<Patch> {
  claim every patch in result { is_true(patch, blade, vehicle, ballast, routes) }

  // No workable position is left unshaded.
  claim every setup: Setup {
    if setup.ballast == ballast and open_count(blade, vehicle, setup, routes) > 0 {
      any patch in result { patch.covers(setup) }
    }
  }

  all_limits = routes.map(route => route.limits(vehicle))
  extremes = blade.extremes()

  // From here on, the limits stand in for the routes, and the extremes for every possible blade.
  prove every setup: Setup {
    if setup.is_clamped(blade) {
      pass_count(extremes, vehicle, setup, all_limits) == open_count(blade, vehicle, setup, routes)
    }
  } by {
    limits_count_alike(blade, vehicle, setup, routes, all_limits)
  }

  allowed = allowed_stretches(blade, :rear)
  fronts = blade.marks(:front)
  var trial = Trial { vehicle, ballast, front: 0 }
  var patched = List<Patch>()
  for at, front in fronts {
    invariant every setup: Setup {
      if fronts[..at].has(setup.front)
          and setup.ballast == ballast
          and open_count(blade, vehicle, setup, routes) > 0 {
        any patch in patched { patch.covers(setup) }
      }
    }

    trial.front = front
    patched.append(row(front, allowed, workable_stretches(trial, extremes, all_limits)))
  }

  patched
}

spec fn pass_count(
  blades: [Specimen],
  vehicle: Vehicle,
  setup: Setup,
  all_limits: [Limits],
) -> Int {
  all_limits.count(limits => all_pass(blades, vehicle, setup, limits))
}

spec fn count_at(stretches: [Stretch], mark: Int) -> Int {
  stretches.count(stretch => stretch.start <= mark < stretch.end)
}

// A stretch for each route that some rear position opens.
fn workable_stretches(trial: Trial, blades: [Specimen], all_limits: [Limits]) -> List<Stretch> {
  claim every rear in trial.front + 1..=max_mark {
    count_at(result, rear) == pass_count(blades, trial.vehicle, trial.setup(rear), all_limits)
  }

  var found = List<Stretch>()
  for limits in all_limits {
    stretch = trial.workable_with_all(blades, limits)
    if not stretch.is_empty() { found.push(stretch) }
  }

  found
}

spec fn Patch.is_cut_from(self, allowed: Stretch, workable: [Stretch]) -> Bool {
  allowed.start <= @rear.start < @rear.end <= allowed.end
    and @opens > 0
    and every mark in @rear.start..@rear.end { count_at(workable, mark) == @opens }
}

// The patches for one position of the front support.
fn row(front: Mark, allowed: [Stretch], workable: [Stretch]) -> List<Patch> {
  claim every patch in result {
    patch.front == front and any stretch in allowed { patch.is_cut_from(stretch, workable) }
  }

  claim every stretch in allowed {
    every mark in stretch.start..stretch.end {
      if count_at(workable, mark) > 0 {
        any patch in result { patch.rear.has(mark) }
      }
    }
  }

  var found = List<Patch>()
  for stretch in allowed { found.append(cut_up(front, stretch, workable)) }
  found
}

// Cuts an allowed stretch wherever a route opens or closes.
fn cut_up(front: Mark, allowed: Stretch, workable: [Stretch]) -> List<Patch> {
  claim every patch in result {
    patch.front == front and patch.is_cut_from(allowed, workable)
  }

  claim every mark in allowed.start..allowed.end {
    if count_at(workable, mark) > 0 {
      any patch in result { patch.rear.has(mark) }
    }
  }

  edges = workable.flat_map(stretch => [stretch.start, stretch.end])
  var found = List<Patch>(), start = allowed.start
  while start < allowed.end {
    invariant start >= allowed.start

    end = edges.filter(edge => start < edge < allowed.end).min() else allowed.end

    // No route opens or closes before `end`, so one count does for the whole patch.
    prove every mark in start..end { count_at(workable, mark) == count_at(workable, start) } by {
      count_is_steady(workable, start, mark)
    }

    opens = workable.count(stretch => stretch.has(start))
    if opens > 0 {
      found.push(Patch { front, rear: Stretch { start, end }, opens })
    }

    start = end
  }

  found
}

// `other` opens more routes than `best`, or as many with fewer blocks.
spec fn beats(other: Setup, best: Setup?, blade: Blade, vehicle: Vehicle, routes: [Route]) -> Bool {
  opens = open_count(blade, vehicle, other, routes)
  chosen = best else return opens > 0
  most = open_count(blade, vehicle, chosen, routes)
  opens > most or (opens == most and other.ballast.blocks < chosen.ballast.blocks)
}

// The setup that opens the most routes with the fewest blocks, or none if nothing opens any. It's
// in the middle of the widest patch, where the trailer has the most room to be a little off.
pub fn best_setup(blade: Blade, vehicle: Vehicle, routes: [Route]) -> Setup? {
  // It fits the blade and the vehicle, and opens something.
  claim if result is some(chosen) {
    chosen.is_clamped(blade)
      and chosen.ballast.blocks <= vehicle.blocks
      and open_count(blade, vehicle, chosen, routes) > 0
  }

  claim every other: Setup {
    if other.ballast.blocks <= vehicle.blocks { not beats(other, result, blade, vehicle, routes) }
  }

  choices = ballast_choices(vehicle)
  var best: Setup? = none, most = 0
  for at, ballast in choices {
    // No ballast that's been tried does better, and none that's to come is lighter.
    invariant match best {
      none => most == 0
      some(chosen) => most > 0
        and most == open_count(blade, vehicle, chosen, routes)
        and choices[..at].has(chosen.ballast)
    }

    invariant every other: Setup {
      if choices[..at].has(other.ballast) { not beats(other, best, blade, vehicle, routes) }
    }

    if most == routes.size { break }
    (setup, opens) = best_with(blade, vehicle, ballast, routes) else continue
    if opens > most {
      most = opens
      best = setup
    }
  }

  // With no blocks, only one mount was tried, since they all give the same loads.
  prove every other: Setup {
    if other.ballast.blocks == 0 { not beats(other, best, blade, vehicle, routes) }
  } by {
    bare_mounts_are_alike(blade, vehicle, other, routes)
  }

  best
}

// The best setup that has this ballast, and how many routes it opens.
fn best_with(blade: Blade, vehicle: Vehicle, ballast: Ballast, routes: [Route]) -> (Setup, Int)? {
  claim if result is some((chosen, opens)) {
    chosen.ballast == ballast and opens > 0 and opens == open_count(blade, vehicle, chosen, routes)
  }

  claim every other: Setup {
    if other.ballast == ballast {
      open_count(blade, vehicle, other, routes) <= (result?.1 else 0)
    }
  }

  found = patches(blade, vehicle, ballast, routes)
  patch = try found.max_by(it => (it.opens, it.rear.end - it.rear.start))
  (
    Setup { front: patch.front, rear: (patch.rear.start + patch.rear.end) / 2, ballast },
    patch.opens,
  )
}

// From the lightest to the heaviest.
fn ballast_choices(vehicle: Vehicle) -> List<Ballast> {
  claim every ballast: Ballast {
    result.has(ballast) == (ballast == Ballast {} or 0 < ballast.blocks <= vehicle.blocks)
  }

  claim every later in 0..result.size {
    every earlier in 0..later { result[earlier].blocks <= result[later].blocks }
  }

  var choices: List<Ballast> = [Ballast {}]
  for blocks in 1..=vehicle.blocks {
    for mount in Mount.all { choices.push(Ballast { blocks, mount }) }
  }

  choices
}

proof fn limits_count_alike(
  blade: Blade,
  vehicle: Vehicle,
  setup: Setup,
  routes: [Route],
  all_limits: [Limits],
) {
  require setup.is_clamped(blade) and all_limits.size == routes.size
  require every at in 0..routes.size {
    routes[at].limits(vehicle) returns _ and routes[at].limits(vehicle) == all_limits[at]
  }

  claim pass_count(blade.extremes(), vehicle, setup, all_limits)
    == open_count(blade, vehicle, setup, routes)

  if routes.size > 0 {
    spec last = routes.size - 1
    limits_count_alike(blade, vehicle, setup, routes[..last], all_limits[..last])
    extremes_decide(routes[last], blade, vehicle, setup)
  }
}

proof fn count_is_steady(stretches: [Stretch], from: Int, to: Int) {
  require every stretch in stretches { stretch.has(from) == stretch.has(to) }
  claim count_at(stretches, from) == count_at(stretches, to)
}

proof fn bare_mounts_are_alike(blade: Blade, vehicle: Vehicle, setup: Setup, routes: [Route]) {
  require setup.ballast.blocks == 0

  spec tried = Setup { ..setup, ballast: Ballast {} }
  claim open_count(blade, vehicle, setup, routes) == open_count(blade, vehicle, tried, routes)
}

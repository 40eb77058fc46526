// The pairs of positions at which a route is Weigh first, for the map to mark.
import ./blade { Blade, Specimen }
import ./loads { weigh }
import ./reach { Stretch, Trial }
import ./rig { Ballast, Setup }
import ./route { Limits, Route }
import ./survey { allowed_stretches }
import ./units { Mark, max_mark }
import ./vehicle { Vehicle }
import ./verdict { all_may_take, all_pass, extremes_decide, lowest_limits_decide, may_take, passes }

// The front support at `front`, with the rear one at each mark in `rear`.
pub data Strip { front: Mark, rear: Stretch }

spec fn Strip.covers(self, setup: Setup) -> Bool { @front == setup.front and @rear.has(setup.rear) }

// The setup is in the zones, and the data sheet's blade may take the route, but some other may not.
spec fn needs_weighing(route: Route, blade: Blade, vehicle: Vehicle, setup: Setup) -> Bool {
  setup.is_clamped(blade)
    and may_take(route, vehicle, setup, weigh(blade.data_sheet(), vehicle, setup))
    and not all_may_take(route, blade, vehicle, setup)
}

// Every allowed pair of positions at which the route is Weigh first.
pub fn strips_to_weigh(
  blade: Blade,
  vehicle: Vehicle,
  ballast: Ballast,
  route: Route,
) -> List<Strip> {
  claim every setup: Setup {
    if setup.ballast == ballast {
      (any strip in result { strip.covers(setup) }) == needs_weighing(route, blade, vehicle, setup)
    }
  }

  (limits, sheet, extremes) = (route.limits(vehicle), blade.data_sheet(), blade.extremes())
  prove every setup: Setup {
    if setup.is_clamped(blade) {
      needs_weighing(route, blade, vehicle, setup)
        == (passes(sheet, vehicle, setup, limits)
          and not all_pass(extremes, vehicle, setup, limits))
    }
  } by {
    lowest_limits_decide(route, sheet, vehicle, setup)
    extremes_decide(route, blade, vehicle, setup)
  }

  (fronts, allowed) = (blade.marks(:front), allowed_stretches(blade, :rear))
  var strips = List<Strip>()
  for at, front in fronts {
    invariant every setup: Setup {
      if setup.ballast == ballast {
        (any strip in strips { strip.covers(setup) })
          == (fronts[..at].has(setup.front) and needs_weighing(route, blade, vehicle, setup))
      }
    }

    doubtful = stretches_in_doubt(Trial { vehicle, ballast, front }, sheet, extremes, limits)
    strips.append(row(front, allowed, doubtful))
  }

  strips
}

// Where the data sheet's blade passes, but one of the others doesn't.
fn stretches_in_doubt(
  trial: Trial,
  sheet: Specimen,
  others: [Specimen],
  limits: Limits,
) -> List<Stretch> {
  claim every rear in trial.front + 1..=max_mark {
    (any stretch in result { stretch.has(rear) })
      == (passes(sheet, trial.vehicle, trial.setup(rear), limits)
        and not all_pass(others, trial.vehicle, trial.setup(rear), limits))
  }

  trial.workable(sheet, limits).without(trial.workable_with_all(others, limits))
}

// The strips for one position of the front support.
fn row(front: Mark, allowed: [Stretch], doubtful: [Stretch]) -> List<Strip> {
  claim every strip in result { strip.front == front and not strip.rear.is_empty() }
  claim every mark: Mark {
    (any strip in result { strip.rear.has(mark) })
      == ((any stretch in allowed { stretch.has(mark) })
        and (any stretch in doubtful { stretch.has(mark) }))
  }

  var found = List<Strip>()
  for stretch in allowed {
    for piece in doubtful {
      rear = stretch.shared_with(piece)
      if not rear.is_empty() { found.push(Strip { front, rear }) }
    }
  }

  found
}

// Reads a job from a file, which may have been written by hand.
//
// The forms' rules are checked here, and aren't on Job's type. There they would make a browser
// throw out a job that it had already kept.
import json
import unicode
import ./forms/blade_draft { BladeDraft }
import ./forms/entries { Mistake }
import ./forms/route_draft { RouteDraft }
import ./forms/vehicle_draft { VehicleDraft }
import ./job { Job, Saved }
import ./job_outline
import ./route { Route }

pub fn read_job(text: Str) -> Job {
  claim if succeeds {
    result.rig.blade.weight > 0 and are_well_named(result.routes)
  }

  // The reading is strict, since a limit whose name is misspelled would otherwise be skipped.
  opened = json.decode_strict<Job>(text) catch problem {
    job_outline.check_rules(text)
    fail Mistake { message: "{problem}" }
  }

  // Each part goes through its own form, so a rule that's added to a form holds for files too.
  _ = BladeDraft.of(opened.rig.blade).finish()
  _ = VehicleDraft.of(opened.rig.vehicle).finish()
  check_routes(opened.routes)
  check_saved(opened.saved)
  opened
}

// Each route has a name, and no two differ only in case or in the spaces around them.
spec fn are_well_named(routes: [Route]) -> Bool {
  every at in 0..routes.size {
    route_draft.is_free(unicode.trim(routes[at].name), routes[..at])
  }
}

fn check_routes(routes: [Route]) {
  claim if succeeds { are_well_named(routes) }

  for at, entry in routes {
    _ = RouteDraft.of(entry).finish(routes[..at])
    if entry.bridges.any(bridge => unicode.trim(bridge.name).is_empty()) {
      fail Mistake { message: "Give each bridge on {entry.name} a name." }
    }
  }
}

fn check_saved(saved: [Saved]) {
  for at, entry in saved {
    if unicode.trim(entry.name).is_empty() {
      fail Mistake { message: "Give each saved setup a name." }
    }

    if saved[..at].first_where(other => other.setup == entry.setup) is some(twin) {
      fail Mistake { message: "{twin.name} and {entry.name} are the same setup." }
    }
  }
}

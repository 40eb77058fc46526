// All that the planner has entered, which is what gets saved and undone.
import json { Json }
import ./rig { Rig }
import ./route { Route }

// A route is known by its name, so no two have the same one.
pub data Job is Json { rig: Rig, routes: List<Route> }
  where are_distinct(routes.map(each_route => each_route.name))

fn are_distinct(names: [Text]) -> Bool { Set.of(names).size == names.size }

// All that the planner has entered, which is what gets saved and undone.
import json { Json }
import ./rig { Rig, Setup }
import ./route { Route }

pub data Saved is Json { name: Text, setup: Setup }

// Routes and saved setups are known by their names, so no two of a kind have the same one.
pub data Job is Json { rig: Rig, routes: List<Route>, saved: List<Saved> }
  where are_distinct(routes.map(each_route => each_route.name))
    and are_distinct(saved.map(entry => entry.name))

fn are_distinct(names: [Text]) -> Bool { Set.of(names).size == names.size }

// Saves the current setup. A name that's taken gets a number, so nothing is ever overwritten.
pub fn Job.save_setup(edit self, wanted: Str) {
  claim @saved.last() is some(added)
    and added.setup == @rig.setup
    and @saved == old @saved + [added]
  claim @rig == old @rig and @routes == old @routes

  var name = Text(wanted), number = 1
  while @saved.any(entry => entry.name == name) {
    number += 1
    name = "{wanted} ({number})"
  }

  @saved.push(Saved { name, setup: @rig.setup })
}

// The route takes the place of the one that it replaces, or goes last if that isn't there.
pub fn Job.put_route(edit self, take added: Route, replacing: Text?) {
  spec earlier = old @routes
  claim @routes
    == if earlier.any(other => other.name == replacing) {
      earlier.map(other => if other.name == replacing { old added } else { other })
    } else {
      earlier + [old added]
    }

  claim @rig == old @rig and @saved == old @saved

  if @routes.find_where(other => other.name == replacing) is some(position) {
    @routes[position] = added
  } else {
    @routes.push(added)
  }
}

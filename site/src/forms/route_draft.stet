// A route as it stands in its form, where it may be half filled in.
import unicode
import ../route { Bridge, Route }
import ../units { Kg }
import ./entries { Mistake, spells, weight_of }

pub data BridgeDraft {
  key id: Int,
  name: Text = "",
  per_axle: Text = "",
  steer: Text = "",
  drive: Text = "",
  trailer: Text = "",
  whole: Text = "",
}

pub data RouteDraft { name: Text, bridges: List<BridgeDraft> }

pub fn RouteDraft.blank() -> RouteDraft {
  RouteDraft { name: "", bridges: [BridgeDraft { id: 0 }] }
}

spec fn is_shown_as(limit: Kg?, field: Str) -> Bool {
  weight = limit else return field.is_empty()
  parsed_int(field) == weight
}

spec fn BridgeDraft.shows(self, bridge: Bridge) -> Bool {
  @name == bridge.name
    and is_shown_as(bridge.per_axle, @per_axle)
    and is_shown_as(bridge.steer, @steer)
    and is_shown_as(bridge.drive, @drive)
    and is_shown_as(bridge.trailer, @trailer)
    and is_shown_as(bridge.whole, @whole)
}

pub fn RouteDraft.of(route: Route) -> RouteDraft {
  // The form opens with every bridge and every limit, since Apply drops whatever isn't in it.
  claim result.name == route.name and result.bridges.size == route.bridges.size
  claim every at in 0..route.bridges.size { result.bridges[at].shows(route.bridges[at]) }

  var bridges = List<BridgeDraft>()
  for id, bridge in route.bridges {
    bridges.push(BridgeDraft {
      id,
      name: bridge.name,
      per_axle: written(bridge.per_axle),
      steer: written(bridge.steer),
      drive: written(bridge.drive),
      trailer: written(bridge.trailer),
      whole: written(bridge.whole),
    })
  }

  RouteDraft { name: route.name, bridges }
}

pub fn RouteDraft.add_bridge(edit self) {
  @bridges.push(BridgeDraft { id: (@bridges.map(bridge => bridge.id).max() else 0) + 1 })
}

// A blank field is no limit. Any other spells its limit.
spec fn is_typed_as(limit: Kg?, entered: Str) -> Bool {
  weight = limit else return entered.is_blank()
  spells(entered, weight)
}

spec fn BridgeDraft.describes(self, bridge: Bridge) -> Bool {
  is_typed_as(bridge.per_axle, @per_axle)
    and is_typed_as(bridge.steer, @steer)
    and is_typed_as(bridge.drive, @drive)
    and is_typed_as(bridge.trailer, @trailer)
    and is_typed_as(bridge.whole, @whole)
}

spec fn BridgeDraft.names(self, bridge: Bridge) -> Bool {
  unicode.trim(@name).is_empty() or bridge.name == unicode.trim(@name)
}

// A route may have this name beside those routes.
pub spec fn is_free(name: Str, others: [Route]) -> Bool {
  not name.is_empty()
    and every other in others { unicode.name_key(other.name) != unicode.name_key(name) }
}

// `others` are the job's other routes, whose names this one can't have.
pub fn RouteDraft.finish(self, others: [Route]) -> Route {
  claim if succeeds {
    result.name == unicode.trim(@name) and is_free(result.name, others)
  }

  // Every bridge is kept, in order, and each figure goes into its own limit.
  claim if succeeds { result.bridges.size == @bridges.size }
  claim if succeeds {
    every at in 0..@bridges.size { @bridges[at].describes(result.bridges[at]) }
  }

  // A bridge keeps the name that was typed for it.
  claim if succeeds {
    every at in 0..@bridges.size { @bridges[at].names(result.bridges[at]) }
  }

  name = unicode.trim(@name)
  if name.is_empty() { fail Mistake { message: "Give the route a name." } }
  if others.any(other => unicode.name_key(other.name) == unicode.name_key(name)) {
    fail Mistake { message: "There's already a route called {name}." }
  }

  var bridges = List<Bridge>()
  for position, bridge in @bridges { bridges.push(bridge.finish(position + 1)) }

  Route { name, bridges }
}

fn BridgeDraft.finish(self, number: Int) -> Bridge {
  claim if succeeds { @describes(result) and @names(result) }

  typed = unicode.trim(@name)
  name = if typed.is_empty() { "Bridge {number}" } else { Text(typed) }
  place = if typed.is_empty() { "bridge {number}" } else { "{typed} (bridge {number})" }
  Bridge {
    per_axle: limit_of(@per_axle, "the limit for each axle at {place}"),
    steer: limit_of(@steer, "the steering limit at {place}"),
    drive: limit_of(@drive, "the drive group's limit at {place}"),
    trailer: limit_of(@trailer, "the trailer group's limit at {place}"),
    whole: limit_of(@whole, "the total weight limit at {place}"),
    name,
  }
}

fn written(limit: Kg?) -> Text { limit.map(weight => "{weight}") else "" }

fn limit_of(entered: Str, what: Str) -> Kg? {
  // Only a blank field ever means that there's no limit.
  claim if succeeds { (result is none) == entered.is_blank() }
  claim if succeeds { is_typed_as(result, entered) }

  if entered.is_blank() { return none }
  weight_of(entered, what)
}

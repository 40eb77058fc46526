// What's worked out from the job, once, for all the views that read it.
import ./desk
import ./ranges { ranges_of }
import ./route { Route }
import ./survey
import ./verdict { loads_of }
import ./weigh_first
import ./wording

pub live loads = loads_of(desk.current)
pub live load_ranges = ranges_of(desk.current)
pub live has_tolerance = desk.current.blade.has_tolerance()
pub live at_worst = wording.at_worst(@has_tolerance)

// The routes that the gauges, the shading and the search are about.
pub live in_view: List<Route> = if desk.focus is some(route) { [route] } else { desk.kept.routes }

// The shading doesn't depend on where the supports are, so a drag doesn't work it out again.
live ballast = desk.current.setup.ballast
pub live patches = survey.patches(desk.kept.rig.blade, desk.kept.rig.vehicle, @ballast, @in_view)

// Where the picked route is Weigh first. It's none if the map has no such thing to mark.
pub live strips_to_weigh: List<weigh_first.Strip>? = if desk.focus is some(route)
    and @has_tolerance {
  weigh_first.strips_to_weigh(desk.kept.rig.blade, desk.kept.rig.vehicle, @ballast, route)
} else {
  none
}

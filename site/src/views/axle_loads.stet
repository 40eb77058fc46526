// The load on each axle group against its limits, and what the total is made of.
import ../desk
import ../figures
import ../loads { Part, ballast_weight }
import ../units { kg }
import ../wording

data Cap { key route: Text, limit: Int }

pub view AxleLoads() {
  <section class="panel">
    <header><h2>"Axle loads"</h2><small>{desk.focus?.name else "All routes"}</small></header>
    for part in Part.all { <Reading part={part}/> }
  </section>
}

view Reading(part: Part) {
  live axles = part.axles(desk.current.vehicle)

  <div class="reading" data-part={part}>
    <div class="line">
      <h3>{part.label(desk.current.vehicle)}</h3>
      <strong class="load">{kg(figures.loads.on(part))}</strong>
    </div>
    if part == :steer and @axles >= 2 { <small class="spread">"on {@axles} axles together"</small> }
    if figures.has_tolerance {
      range = figures.load_ranges.on(part)
      <small class="range">"{range.lowest.with_commas()} to {kg(range.highest)}"</small>
    }
    <Gauge part={part}/>
    if part == :whole { <small id="makeup">{makeup()}</small> }
  </div>
}

fn caps_on(part: Part) -> List<Cap> {
  figures.in_view.filter_map(route => Cap {
    route: route.name,
    limit: try route.limit(part, desk.current.vehicle),
  })
}

// A bar for the load, with a tick at each route's limit. What's past the lowest limit is red.
// A bracket under it runs from the lowest possible load to the highest.
view Gauge(part: Part) {
  live load = figures.loads.on(part)
  live range = figures.load_ranges.on(part)
  live caps = caps_on(part)
  live lowest: Cap? = @caps.min_by(cap => cap.limit)
  live minimum = if part == :steer { desk.current.vehicle.steer_minimum } else { 0 }
  live full = max(max(@range.highest, @minimum), @caps.map(cap => cap.limit).max() else 0) + 1

  fn percent(weight: Int) -> F64 { F64(max(weight, 0)) / F64(@full) * 94.0 }

  <div class="gauge" aria-hidden="true">
    <span class="excess" style.width="{percent(@load)}%"></span>
    if @load >= @minimum {
      <span class="borne" style.width="{percent(min(@load, @lowest?.limit else @load))}%"></span>
    }
    if figures.has_tolerance {
      <span
        class="bracket"
        style.left="{percent(@range.lowest)}%"
        style.width="{percent(@range.highest) - percent(@range.lowest)}%"
      ></span>
    }
    if @minimum > 0 {
      <span
        class="tick least"
        style.left="{percent(@minimum)}%"
        data-tip="Minimum: {kg(@minimum)}"
      ></span>
    }
    for cap in @caps {
      <span
        class="tick"
        style.left="{percent(cap.limit)}%"
        data-tip="{cap.route}: {kg(cap.limit)}"
      ></span>
    }
  </div>
  if @lowest is some(cap) {
    <small class.failing={@range.highest > cap.limit}>
      "{wording.against(cap.limit - @range.highest)} the limit for {cap.route}{figures.at_worst}"
    </small>
  } else {
    <small>"No limit entered"</small>
  }
  if @range.lowest < @minimum and part == :steer {
    <small class="failing">
      "{kg(@minimum - @range.lowest)} short of its minimum{figures.at_worst}"
    </small>
  } else if part == :steer {
    <small>"{kg(@range.lowest - @minimum)} more than its minimum{figures.at_worst}"</small>
  }
}

fn makeup() -> Text {
  (blade, vehicle) = (desk.current.blade, desk.current.vehicle)
  empty = vehicle.steer.empty + vehicle.drive.empty + vehicle.trailer.empty
  ballast = ballast_weight(vehicle, desk.current.setup.ballast)
  "Blade {blade.weight.with_commas()} + vehicle {empty.with_commas()} + ballast {ballast.with_commas()}"
}

// The routes, and whether the current setup opens each one.
import icons { Icon }
import ../desk
import ../forms/route_form { RouteForm }
import ../route { Route }
import ../verdict { Verdict, is_open, verdict_on }
import ../wording

pub view RouteList() {
  var is_editing = false
  var edited: Route? = none
  live routes = desk.kept.routes
  live open_count = @routes.count(route => is_open(route, desk.current))

  <section class="panel">
    <header>
      <h2 id="open-count" aria-live="polite">
        if @routes.is_empty() {
          "Routes"
        } else {
          "{@open_count} of {@routes.size.with_noun("route", "routes")} open"
        }
      </h2>
      <button class="small screen-only" on.click={(@is_editing, @edited) = (true, none)}>
        <Icon name={icons.plus}/>"Add route"
      </button>
    </header>
    <ul tabindex="-1">
      for route in @routes {
        <RouteRow route={route} on.open={(@is_editing, @edited) = (true, route)}/>
      }
    </ul>
    if @routes.is_empty() {
      <p class="muted screen-only">"Add a route, with the limits of its bridges."</p>
    } else if desk.focus is none {
      <small class="muted screen-only">"Pick a route to see just its limits and positions."</small>
    }
    if desk.focus is not none {
      <button class="small screen-only" on.click={desk.pick(none)}>"Show all routes"</button>
    }
    if @is_editing {
      <RouteForm key={@edited?.name else ""} original={@edited} on.close={@is_editing = false}/>
    }
  </section>
}

view RouteRow(route: Route, on.open) {
  live is_picked = desk.focus?.name == route.name

  <li class="route" class.picked={@is_picked}>
    <button
      class="plain pick"
      aria-pressed={@is_picked}
      on.click={desk.pick(if @is_picked { none } else { route.name })}
    >
      <strong>{route.name}</strong>
      <VerdictBadge given={verdict_on(route, desk.current)}/>
      <small>{wording.reason(route, desk.current)}</small>
    </button>
    <div class="tools screen-only">
      <button class="ghost icon small" aria-label="Edit {route.name}" on.click={on.open()}>
        <Icon name={icons.pencil}/>
      </button>
      <button
        class="ghost icon small"
        aria-label="Remove {route.name}"
        on.click={desk.remove_route(route.name)}
      >
        <Icon name={icons.trash_2}/>
      </button>
    </div>
  </li>
}

pub view VerdictBadge(given: Verdict) {
  <span
    class="verdict"
    class.passing={given == :open}
    class.doubtful={given == :weigh_first}
    class.failing={given == :closed}
  >
    match given {
      :open => <Icon name={icons.circle_check}/>
      :weigh_first => <Icon name={icons.scale}/>
      :closed => <Icon name={icons.ban}/>
    }
    {given.label}
  </span>
}

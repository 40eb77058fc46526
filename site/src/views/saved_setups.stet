// Compares the saved setups by the routes that they open with today's blade, vehicle and limits.
import fields
import icons { Icon }
import unicode
import extra/data_table
import ../desk
import ../figures
import ../job { Saved }
import ../loads { groups }
import ../passages { passages }
import ../rig { Rig, Setup }
import ../route { Route }
import ../verdict { Verdict, loads_of, routes_opened, verdict_on }
import ../wording
import ./route_list { VerdictBadge }

data Contender { name: Text, opens: Int, setup: Setup }
Contender is fields.Fields

const route_prefix = "route "

// This is none if the blade or the vehicle has changed, and the setup no longer suits it.
fn rig_for(setup: Setup) -> Rig? { Rig.of(desk.kept.rig.blade, desk.kept.rig.vehicle, setup) }

fn verdict_for(route: Route, fitting: Rig?) -> Verdict {
  if fitting is some(rig) { verdict_on(route, rig) } else { :closed }
}

fn contender(saved: Saved) -> Contender {
  opens = routes_opened(desk.kept.rig.blade, desk.kept.rig.vehicle, saved.setup, desk.kept.routes)
  Contender { name: saved.name, opens, setup: saved.setup }
}

// A route with no limits is open, and mustn't be taken for one that has been checked.
fn route_label(route: Route) -> Text {
  if route.has_limits() { route.name } else { "{route.name} (no limits)" }
}

// The order matters to saved_setups.css, which picks columns by number, since a table's headings
// take no class. A printout keeps only the first two and the last but one. On screen, the routes
// scroll from the third on, and the first and the last stay put.
fn columns() -> List<data_table.Column> {
  var all: List<data_table.Column> = [
    data_table.column("name", "Setup", width: 215),
    data_table.column("opens", "Routes open", width: 125),
  ]
  for route in desk.kept.routes {
    all.push(data_table.column("{route_prefix}{route.name}", route_label(route), has_data: false))
  }

  all.push(data_table.column("loads", "Steering / drive / trailer", width: 215, has_data: false))
  all.push(data_table.actions_column("Actions", width: 120))
  all
}

pub view SavedSetups() {
  live table = data_table.table(
    desk.kept.saved.map(saved => contender(saved)),
    row => row.name,
    columns(),
    default_sort: "-opens",
    is_paged: false,
  )

  <section class="panel" id="saved">
    <header><h2>"Saved setups"</h2><SaveForm/></header>
    <data_table.Table
      table={@table}
      label="Saved setups"
      class="pin-first"
      empty="Save a few setups to compare the routes that they open."
    >
      view cell(row, field) { <Cell row={row} field={field}/> }
    </data_table.Table>
    for route in desk.kept.routes {
      if route.has_limits() { continue }
      <p class="unchecked">
        <Icon name={icons.triangle_alert}/>
        "{route.name} has no limits, so nothing on it has been checked."
      </p>
    }
  </section>
}

view SaveForm() {
  var name = ""
  live twin: Saved? = desk.kept.saved.first_where(saved => saved.setup == desk.kept.rig.setup)

  fn save() {
    typed = unicode.trim(@name)
    desk.save_setup(if typed.is_empty() { "Setup {desk.kept.saved.size + 1}" } else { Text(typed) })
    @name = ""
  }

  <form class="screen-only" on.submit={save()}>
    if @twin is some(saved) {
      <small class="muted" role="status">"Saved as “{saved.name}”"</small>
    }
    <input
      aria-label="Setup name"
      placeholder="Name the current setup"
      maxlength="60"
      value={edit @name}
    />
    <button disabled={@twin is not none}><Icon name={icons.bookmark_plus}/>"Save setup"</button>
  </form>
}

view Cell(row: Contender, field: Str) {
  live fitting = rig_for(row.setup)

  match field {
    "name" => <Title name={row.name} setup={row.setup}/>
    "loads" => <AxleCell setup={row.setup}/>
    "opens" => {
      <strong class="opens">"{row.opens} of {desk.kept.routes.size}"</strong>
      <RoutesOnPaper name={row.name} fitting={@fitting}/>
    }
    "actions" => <Actions name={row.name} fitting={@fitting}/>
    else => {
      route =
        desk.kept.routes.first_where(it => it.name == field.strip_prefix(route_prefix)) else return
      <VerdictBadge given={verdict_for(route, @fitting)}/>
    }
  }
}

view Title(name: Str, setup: Setup) {
  <div class="title">
    <strong>{name}</strong>
    <small class="muted">{wording.summary(desk.kept.rig.vehicle, setup)}</small>
  </div>
}

fn routes_with(wanted: Verdict, fitting: Rig?) -> List<Text> {
  desk.kept.routes
    .filter(route => verdict_for(route, fitting) == wanted)
    .map(route => route_label(route))
}

// A sheet of paper has no room for a column for each route, so there the Open ones are listed, and
// then those that are Weigh first. A long list may run on to another sheet, which has to make sense
// by itself. So it's in passages that are never split, and each names its setup and its verdict.
view RoutesOnPaper(name: Str, fitting: Rig?) {
  live opened = routes_with(:open, fitting)
  live to_weigh: List<Text> = if figures.has_tolerance {
    routes_with(:weigh_first, fitting)
  } else {
    []
  }

  live is_long = passages(@opened + @to_weigh).size > 1
  live whose: Text? = if @is_long { name } else { none }

  <Passages given={:open} routes={@opened} whose={@whose}/>
  <Passages given={:weigh_first} routes={@to_weigh} whose={@whose}/>
}

view Passages(given: Verdict, routes: [Text], whose: Text?) {
  live is_open = given == :open

  for at, passage in passages(routes) key at {
    <div class="paper-only" class.opened={@is_open} class.unweighed={not @is_open}>
      if whose is some(name) { <small class="whose">{name}</small> }

      // With no tolerances, only Open routes are listed, and the column's heading says so.
      if figures.has_tolerance {
        <strong class={if @is_open { "passing" } else { "doubtful" }}>
          "{given.label}: "
        </strong>
      }
      {passage.join(", ")}
    </div>
  }
}

view AxleCell(setup: Setup) {
  if rig_for(setup) is some(rig) {
    <span class="axles">
      "{groups.map(part => loads_of(rig).on(part).with_commas()).join(" / ")} kg"
    </span>
  } else if setup.is_clamped(desk.kept.rig.blade) {
    <span class="axles failing">"Needs more ballast than there is"</span>
  } else {
    <span class="axles failing">"This blade can't be clamped there"</span>
  }
}

view Actions(name: Str, fitting: Rig?) {
  live is_in_use = fitting?.setup == desk.kept.rig.setup

  <div class="actions">
    <button
      class="small"
      aria-label="Use {name}"
      disabled={fitting is none or @is_in_use}
      on.click={if fitting is some(rig) { desk.use_rig(rig) }}
    >
      if @is_in_use { "In use" } else { "Use" }
    </button>
    <button class="small ghost icon" aria-label="Remove {name}" on.click={desk.remove_setup(name)}>
      <Icon name={icons.trash_2}/>
    </button>
  </div>
}

// A table of every bridge's limits, and how the highest possible loads stand against them.
import fields
import extra/data_table
import ../desk
import ../figures
import ../loads { Part }
import ../route { Bridge }
import ../units { kg }
import ../wording

// Each number is what that part has to spare, so sorting a column finds its weakest bridge.
data Crossing {
  id: Text,
  route: Text,
  bridge: Text,
  steer: Int?,
  drive: Int?,
  trailer: Int?,
  whole: Int?,
}

Crossing is fields.Fields

fn Crossing.spare(self, part: Part) -> Int? {
  match part {
    :steer => @steer
    :drive => @drive
    :trailer => @trailer
    :whole => @whole
  }
}

fn spare_at(bridge: Bridge, part: Part) -> Int? {
  (try bridge.limit(part, desk.current.vehicle)) - figures.load_ranges.on(part).highest
}

fn crossings() -> List<Crossing> {
  var rows = List<Crossing>()
  for route in figures.in_view {
    for position, bridge in route.bridges {
      rows.push(Crossing {
        id: "{position} {route.name}",
        route: route.name,
        bridge: route.bridge_label(position),
        steer: spare_at(bridge, :steer),
        drive: spare_at(bridge, :drive),
        trailer: spare_at(bridge, :trailer),
        whole: spare_at(bridge, :whole),
      })
    }
  }

  rows
}

fn columns() -> List<data_table.Column> {
  names: List<data_table.Column> = [
    data_table.column("bridge", "Bridge", cell_class: "wrap"),
    data_table.column("route", "Route", cell_class: "wrap"),
  ]
  vehicle = desk.kept.rig.vehicle
  names + Part.all.map(
    part => data_table.column(part.name, part.label(vehicle), width: 215, numeric: true)
  )
}

pub view Bridges() {
  live table = data_table.table(crossings(), row => row.id, columns(), is_paged: false)

  <section class="panel" id="bridges">
    <header>
      <h2>"Bridge by bridge"</h2>
      <small class="muted">
        "Where a group has two limits, its own and one for each axle, the lower is shown."
      </small>
    </header>
    <data_table.Table table={@table} label="Bridges" empty="No bridges have been entered.">
      view cell(row, field) {
        if Part.from_name(field) is some(part) {
          <Standing part={part} spare={row.spare(part)}/>
        } else {
          {@table.cell_text(row, field)}
        }
      }
    </data_table.Table>
  </section>
}

view Standing(part: Part, spare: Int?) {
  if spare is some(left) {
    limit = kg(figures.load_ranges.on(part).highest + left)
    <span class="standing">
      <span class.failing={left < 0}>"{wording.against(left)}{figures.at_worst}"</span>
      if figures.has_tolerance {
        <small class="muted below">"limit {limit}"</small>
      } else {
        <small class="muted">" {limit}"</small>
      }
    </span>
  } else {
    <small class="muted">"no limit"</small>
  }
}

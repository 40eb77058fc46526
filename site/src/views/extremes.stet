// The blades that give the lowest and highest loads, so that the planner can check the ranges.
import fields
import extra/data_table
import ../blade { Specimen }
import ../desk
import ../loads { Loads, Part, weigh }
import ../units { kg, metres }

data Weighed { weight: Int, balance: Int, loads: Loads }
Weighed is fields.Fields

fn weighed(extreme: Specimen) -> Weighed {
  found = weigh(extreme, desk.current.vehicle, desk.current.setup)
  Weighed { weight: extreme.weight, balance: extreme.balance, loads: found }
}

fn column(field: Str, label: Str) -> data_table.Column {
  data_table.column(field, label, sortable: false, numeric: true, has_data: false)
}

fn columns() -> List<data_table.Column> {
  own: List<data_table.Column> = [
    column("weight", "Blade weight"), column("balance", "Balance point"),
  ]
  own + Part.all.map(part => column(part.name, part.label(desk.kept.rig.vehicle)))
}

pub view Extremes() {
  live table = data_table.table(
    desk.current.blade.extremes().map(extreme => weighed(extreme)),
    row => "{row.weight} {row.balance}",
    columns(),
    is_paged: false,
  )

  <div id="extremes">
    <h3>"The extreme blades"</h3>
    <p class="muted">
      "The sums above are for the data sheet's blade. Each lowest and highest load comes from one "
      "of the blades below. Each blade's own loads add up to its total, but the highest loads can come "
      "from different blades, so they needn't add up."
    </p>
    <data_table.Table table={@table} label="Extreme blades">
      view cell(row, field) {
        if Part.from_name(field) is some(part) {
          {kg(row.loads.on(part))}
        } else if field == "weight" {
          {kg(row.weight)}
        } else {
          {metres(row.balance)}
        }
      }
    </data_table.Table>
  </div>
}

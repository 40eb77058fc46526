// The load on each axle, for the planner to copy onto a permit application.
import fields
import extra/data_table
import ../axles { Axle, axles_of }
import ../desk
import ../figures
import ../loads { groups }
import ../units { kg }
import ../vehicle { max_axles }

// A table with no pages draws only the rows in view, so this has one page that holds every axle.
const one_page = data_table.Query { page_size: groups.size * max_axles }

data Entry { number: Text, group: Text, load: Text, at_worst: Text }
Entry is fields.Fields

fn entry(axle: Axle) -> Entry {
  Entry {
    number: "{axle.number}",
    group: axle.group.label,
    load: kg(axle.load),
    at_worst: kg(axle.at_worst),
  }
}

fn columns() -> List<data_table.Column> {
  var shown: List<data_table.Column> = [
    data_table.column("number", "Axle", sortable: false),
    data_table.column("group", "Group", sortable: false),
    data_table.column("load", "Load", sortable: false, numeric: true),
  ]
  if figures.has_tolerance {
    shown.push(data_table.column("at_worst", "At worst", sortable: false, numeric: true))
  }

  shown
}

pub view AxleList() {
  live table = data_table.table(
    axles_of(desk.current).map(entry),
    row => row.number,
    columns(),
    query: one_page,
  )

  <section class="panel" id="axle-list">
    <header><h2>"Axle by axle"</h2></header>
    <data_table.Table table={@table} label="Axle by axle" cards={false} class="entries"/>
    <small class="muted">
      "Where a group's load doesn't divide evenly, its front axles each take a kilogram more, so "
      "that the loads add up."
    </small>
  </section>
}

// The load on each axle group, and what the total is made of.
import ../desk
import ../loads { Part, ballast_weight }
import ../units { kg }

pub view AxleLoads() {
  <section class="panel">
    <header><h2>"Axle loads"</h2></header>
    for part in Part.all { <Reading part={part}/> }
  </section>
}

view Reading(part: Part) {
  <div class="reading" data-part={part}>
    <div class="line">
      <h3>{part.label}</h3>
      <strong class="load">{kg(desk.loads.on(part))}</strong>
    </div>
    if part == :whole { <small id="makeup">{makeup()}</small> }
  </div>
}

fn makeup() -> Text {
  (blade, vehicle) = (desk.current.blade, desk.current.vehicle)
  empty = vehicle.steer.empty + vehicle.drive.empty + vehicle.trailer.empty
  ballast = ballast_weight(vehicle, desk.current.setup.ballast)
  "Blade {blade.weight.with_commas()} + vehicle {empty.with_commas()} + ballast {ballast.with_commas()}"
}

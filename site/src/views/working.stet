// The lever arithmetic written out, so that the planner can check it with a calculator.
import ../desk
import ../figures
import ../loads { Part, ballast_on }
import ../units { cm_per_mark, kg, metres_number }
import ../vehicle { Mount }
import ./extremes { Extremes }

live vehicle = desk.current.vehicle
live setup = desk.current.setup

pub view Working() {
  <section class="panel">
    <header>
      <h2>"The arithmetic"</h2>
      <small class="muted">
        "Each lever rounds one end to the kilogram, and the other end takes the rest."
      </small>
    </header>
    <div class="levers"><BladeLever/><TruckLever/></div>
    if figures.has_tolerance { <Extremes/> }
    <small class="muted">
      "These are standing loads on a level road, with each group's axles sharing equally. "
      "Braking, slopes and wind aren't counted, and the example's figures are made up."
    </small>
  </section>
}

// The ballast's part in a sum, which is left out if there's none on that mount.
fn term(sign: Str, mount: Mount, arm: Int? = none) -> Text {
  weight = ballast_on(mount, @vehicle, @setup.ballast)
  if weight == 0 { return "" }
  " {sign} {arm.map(cm => times(weight, cm)) else weight.with_commas()}"
}

fn times(weight: Int, arm: Int) -> Text { "{weight.with_commas()} × {metres_number(arm)}" }

view BladeLever() {
  (blade, now) = (desk.current.blade, figures.loads)
  front = @setup.front * cm_per_mark
  moment = times(blade.weight, blade.balance - front) + term("−", :root, arm: front)
  rear = now.rear_support.with_commas()

  <div>
    <h3>"The blade, turning about its front support"</h3>
    <dl>
      <Sum
        name="Rear support"
        sum="({moment}) ÷ {metres_number(@setup.span())}"
        answer={now.rear_support}
      />
      <Sum
        name="Front support"
        sum="{blade.weight.with_commas()}{term("+", :root)} − {rear}"
        answer={now.front_support}
      />
      <Sum
        name="Trailer group"
        sum="{@vehicle.trailer.empty.with_commas()} + {rear}"
        answer={now.trailer}
      />
    </dl>
  </div>
}

view TruckLever() {
  now = figures.loads
  moment = times(now.front_support, @vehicle.turntable)
    + term("+", :nose, arm: @vehicle.wheelbase + @vehicle.nose)
    + term("+", :deck, arm: @vehicle.deck)
  carried = now.front_support.with_commas() + term("+", :nose) + term("+", :deck)
  share = now.steer - @vehicle.steer.empty

  <div>
    <h3>"The truck, turning about its drive group"</h3>
    <dl>
      <Sum
        name="Steering's share"
        sum="({moment}) ÷ {metres_number(@vehicle.wheelbase)}"
        answer={share}
      />
      <Sum
        name={Part.steer.label(@vehicle)}
        sum="{@vehicle.steer.empty.with_commas()} + {share.with_commas()}"
        answer={now.steer}
      />
      <Sum
        name="Drive group"
        sum="{@vehicle.drive.empty.with_commas()} + {carried} − {share.with_commas()}"
        answer={now.drive}
      />
    </dl>
  </div>
}

view Sum(name: Str, sum: Str, answer: Int) {
  <dt>{name}</dt>
  <dd class="sum">"{sum} = " <strong>{kg(answer)}</strong></dd>
}

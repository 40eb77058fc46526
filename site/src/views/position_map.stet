// A map of every pair of support positions, shaded by how many routes each opens.
import browser
import icons { Icon }
import widgets/toasts
import ../desk
import ../drag
import ../figures
import ../reach { Stretch }
import ../rig { Rig }
import ../survey { allowed_stretches, best_setup }
import ../units { Mark, mark_number }
import ../verdict { is_open }
import ../wording
import ./axis { Axis }

live fronts = allowed_stretches(desk.kept.rig.blade, :front)
live rears = allowed_stretches(desk.kept.rig.blade, :rear)
live upward = Axis.over(@fronts)
live across = Axis.over(@rears)

pub view PositionMap() {
  <section class="panel map">
    <header>
      <div>
        <h2>"Workable positions"</h2>
        <small class="muted" id="map-subject">
          "{desk.focus?.name else "All routes"}, with {wording.ballast(desk.current.vehicle, desk.current.setup.ballast)}"
        </small>
      </div>
      <button
        class="primary screen-only"
        data-tip="Opens the most routes, with the least ballast"
        disabled={figures.in_view.is_empty()}
        on.click={find_best()}
      >
        <Icon name={icons.crosshair}/>"Find best setup"
      </button>
    </header>
    <div class="chart">
      <small class="title upward">"Front support (m)"</small>
      <div class="ticks upward">
        for mark in @upward.ticks() {
          <small style.bottom="{@upward.percent(mark)}%">{mark_number(mark)}</small>
        }
      </div>
      <Plot/>
      <div class="ticks across">
        for mark in @across.ticks() {
          <small style.left="{@across.percent(mark)}%">{mark_number(mark)}</small>
        }
      </div>
      <small class="title across">"Rear support (m from the root)"</small>
    </div>
    <Legend/>
  </section>
}

fn find_best() {
  (blade, vehicle) = (desk.current.blade, desk.current.vehicle)
  setup = best_setup(blade, vehicle, figures.in_view) else {
    toasts.show(no_setup_found(), kind: :warning)
    return
  }

  best = Rig.of(blade, vehicle, setup) else panic("the search left the clamping zones")
  opened = desk.kept.routes.filter(route => is_open(route, best)).map(route => route.name)
  toasts.show("This opens {opened.join(", ")}, with {wording.ballast(vehicle, setup.ballast)}.")
  desk.use_rig(best)
}

fn no_setup_found() -> Text {
  if figures.has_tolerance {
    "No setup opens {desk.focus?.name else "a route"} within the tolerances."
  } else {
    "No position or ballast opens {desk.focus?.name else "any route"}."
  }
}

fn box(front: Stretch, rear: Stretch) -> Text {
  "M{rear.start} {front.start}H{rear.end}V{front.end}H{rear.start}Z"
}

fn line(front: Mark, rear: Stretch) -> Text { box(Stretch { start: front, end: front + 1 }, rear) }

// The positions that open just this many routes.
fn shading(opens: Int) -> Text {
  figures.patches
    .filter(patch => patch.opens == opens)
    .map(patch => line(patch.front, patch.rear))
    .join("")
}

// How far a shade is from the palest to the deepest, as a percentage.
fn depth(opens: Int) -> Int {
  if figures.in_view.size <= 1 { 60 } else { 100 * (opens - 1) / (figures.in_view.size - 1) }
}

fn point(event: PointerEvent) {
  drag.try_support(:front, @upward.mark_at(1.0 - event.y / event.height))
  drag.try_support(:rear, @across.mark_at(event.x / event.width))
}

fn is_on_dot(event: PointerEvent) -> Bool {
  browser.event_of(event.handle)?.target?.as<Element>()?.closest(".dot") is not none
}

view Plot() {
  live grip = drag.grip()
  live is_bare = figures.patches.is_empty() and (figures.strips_to_weigh?.is_empty() else true)

  fn press(event: PointerEvent) {
    if @grip.grab(event, finger_may_scroll: not is_on_dot(event)) { point(event) }
  }

  fn tap(event: PointerEvent) {
    if not @grip.awaits_tap { return }
    point(event)
    drag.settle()
  }

  <div
    class="plot hatched"
    role="presentation"
    on.pointerdown={press(event)}
    on.click={tap(event)}
    on.pointermove={if @grip.follows(event) { point(event) }}
    on.pointerup={@grip.let_go_if_held(keeps_move: true)}
    on.pointercancel={@grip.let_go_if_held(keeps_move: false)}
  >
    <svg
      viewBox="{@across.start} {-@upward.start - @upward.size} {@across.size} {@upward.size}"
      preserveAspectRatio="none"
      role="img"
      aria-label="A map of the workable positions"
    >
      <g transform="scale(1 -1)">
        <path
          class="allowed"
          d={@fronts.flat_map(front => @rears.map(rear => box(front, rear))).join("")}
        />

        // Where shades share a pixel, the later one wins, so those that open more routes go later.
        if figures.strips_to_weigh is some(strips) {
          <path class="to-weigh" d={strips.map(strip => line(strip.front, strip.rear)).join("")}/>
        }
        for opens in 1..=figures.in_view.size {
          <path
            class="shade"
            data-opens={opens}
            style.--depth="{depth(opens)}%"
            d={shading(opens)}
          />
        }
      </g>
    </svg>
    if @is_bare and not figures.in_view.is_empty() {
      <p class="nothing">"No position works with this ballast{figures.at_worst}."</p>
    }
    <div
      class="dot"
      style.--across="{@across.percent(desk.current.setup.rear)}%"
      style.--upward="{@upward.percent(desk.current.setup.front)}%"
    >
      <span class="pad"></span>
      <span class="here"></span>
    </div>
  </div>
}

view Legend() {
  <div class="legend">
    <small>"Routes open:"</small>
    <small><span class="swatch allowed"></span>"0"</small>
    for opens in 1..=figures.in_view.size {
      <small><span class="swatch shade" style.--depth="{depth(opens)}%"></span>"{opens}"</small>
    }
    if figures.strips_to_weigh is not none {
      <small><span class="swatch to-weigh"></span>"Weigh first"</small>
    }
    <small class="end"><span class="swatch hatched"></span>"No clamping"</small>
  </div>
}

// The side view of the rig, in which the truck and the trailer can be dragged along the blade.
import icons { Icon }
import ../blade { Support }
import ../desk
import ../drag
import ../figures
import ../loads { Part }
import ../units { kg, mark_metres, max_mark, metres }
import ../wording
import ./artwork { BladeArt, TrailerArt, TruckArt }
import ./framing { Frame, from_cm, from_mark, road }
import ./landscape { Landscape }

live blade = desk.current.blade
live frame = Frame(@blade, desk.current.vehicle)
live grip = drag.grip()

// The support that the grip last took hold of.
var dragged = Support.front

fn follow(event: PointerEvent) {
  if @grip.follows(event) and @grip.hold is some(start) {
    moved = @frame.marks_in(event.client_x - start.client_x, event.width)
    drag.try_support(@dragged, (start.setup.mark(@dragged) + moved).clamp(0, max_mark))
  }
}

pub view Scene() {
  if wording.warning(desk.current) is some(warning) {
    <p class="hazard" role="alert">{warning}</p>
  } else {
    <p class="hint screen-only">
      "Drag the truck or the trailer. They can clamp only in the " <mark>"yellow zones."</mark>
    </p>
  }
  <div
    class="scene"
    on.pointermove={follow(event)}
    on.pointerup={@grip.let_go_if_held(keeps_move: true)}
    on.pointercancel={@grip.let_go_if_held(keeps_move: false)}
  >
    <svg
      viewBox="0 0 {framing.width} {framing.height}"
      role="img"
      aria-label="The rig from the side"
    >
      <Landscape/>
      <g transform="translate({@frame.root} {road}) scale({@frame.scale})">
        <BladeArt blade={@blade}/>
        <TrailerArt rig={desk.current}/>
        <TruckArt rig={desk.current}/>
      </g>
      <Measures/>
      <Weights/>
    </svg>
    for support in Support.all { <Handle support={support}/> }
  </div>
}

fn nudge(support: Support, event: KeyEvent) {
  stride = if event.shift { 10 } else { 1 }
  count = match event.key {
    "ArrowLeft" | "ArrowDown" => -stride
    "ArrowRight" | "ArrowUp" => stride
    "Home" => -max_mark
    "End" => max_mark
    else => return
  }

  event.prevent_default()
  desk.step(support, count)
}

view Handle(support: Support) {
  live mark = desk.current.setup.mark(support)

  // Only an element with both on.pointerdown and on.pointermove keeps a pointer that leaves it, so
  // this has an empty one. The moves bubble up to the scene, whose width gives their scale.
  <div
    class="handle"
    role="slider"
    tabindex="0"
    aria-label={support.label}
    aria-valuemin="0"
    aria-valuemax={from_cm(@blade.length)}
    aria-valuenow={from_mark(@mark)}
    aria-valuetext="{mark_metres(@mark)} from the root"
    style.left="{@frame.x(from_mark(@mark)) / framing.width * 100.0}%"
    on.pointerdown={if @grip.grab(event) { @dragged = support }}
    on.pointermove={}
    on.keydown={nudge(support, event)}
  >
    <span><Icon name={icons.move_horizontal} class="screen-only"/>{mark_metres(@mark)}</span>
  </div>
}

// The two arms of the blade's lever, and how far its tip hangs out behind.
view Measures() {
  live front = desk.current.setup.front * units.cm_per_mark
  live rear = desk.current.setup.rear * units.cm_per_mark

  <Measure from={@front} to={@blade.balance} words="to the balance point"/>
  <Measure from={@blade.balance} to={@rear} words="to the rear support"/>
  <Measure from={@rear} to={@blade.length} words="overhang"/>
}

view Measure(from: Int, to: Int, words: Str) {
  live left = @frame.x(from_cm(from))
  live right = @frame.x(from_cm(to))

  <g class="measure">
    <path d="M{@left} 76v10m0 -5H{@right}m0 -5v10"/>
    if @right - @left > 200.0 {
      <text x={(@left + @right) / 2.0} y="75">
        if @right - @left > 270.0 { "{metres(to - from)} {words}" } else { {metres(to - from)} }
      </text>
    }
  </g>
}

view Weights() {
  live vehicle = desk.current.vehicle
  live drive = @frame.x(from_mark(desk.current.setup.front) + from_cm(@vehicle.turntable))
  live steer = @drive - from_cm(@vehicle.wheelbase) * @frame.scale
  live trailer = @frame.x(from_mark(desk.current.setup.rear))

  // Each label moves along if it would cover the one before.
  live drive_label = max(@drive, @steer + 94.0)

  <Weight part={:steer} x={@steer} label_x={@steer}/>
  <Weight part={:drive} x={@drive} label_x={@drive_label}/>
  <Weight part={:trailer} x={@trailer} label_x={max(@trailer, @drive_label + 94.0)}/>
}

view Weight(part: Part, x: F64, label_x: F64) {
  <g class="weight">
    <path d="M{x - 3.0} {road + 6.0}v12h-6l9 11l9 -11h-6v-12Z"/>
    <rect x={label_x - 45.0} y={road + 32.0} width="90" height="26" rx="6"/>
    <text x={label_x} y={road + 50.0}>{kg(figures.loads.on(part))}</text>
  </g>
}

// The side view of the rig, in which the truck and the trailer can be dragged along the blade.
import icons { Icon }
import ../blade { Support }
import ../desk
import ../loads { Part }
import ../units { Mark, kg, mark_metres, mark_number, max_mark, metres }
import ../wording
import ./artwork { BladeArt, TrailerArt, TruckArt }
import ./framing { Frame, from_cm, from_mark, road }
import ./landscape { Landscape }

// The support that's being dragged, and where it and the pointer were when the drag began.
data Grip { support: Support, mark: Mark, pointer: Int, pointer_x: F64 }

var grip: Grip? = none

live blade = desk.current.blade
live frame = Frame(@blade, desk.current.vehicle)

fn grab(support: Support, event: PointerEvent) {
  if event.button != 0 { return }
  mark = desk.current.setup.mark(support)
  @grip = Grip { support, mark, pointer: event.id, pointer_x: event.client_x }
  desk.try_support(support, mark)
}

fn drag(event: PointerEvent) {
  held = @grip else return
  if event.id != held.pointer or not desk.is_trying { return }
  moved = @frame.marks_in(event.client_x - held.pointer_x, event.width)
  desk.try_support(held.support, (held.mark + moved).clamp(0, max_mark))
}

fn let_go(keeps_move: Bool) {
  if @grip.take() is none { return }
  if keeps_move { desk.settle() } else { desk.abandon() }
}

pub view Scene() {
  if wording.warning(desk.current) is some(warning) {
    <p class="hazard" role="alert">{warning}</p>
  } else {
    <p class="hint screen-only">
      "Drag the truck or the trailer. They can clamp only in the " <mark>"yellow zones."</mark>
    </p>
  }
  <div
    class="scene"
    on.pointermove={drag(event)}
    on.pointerup={let_go(keeps_move: true)}
    on.pointercancel={let_go(keeps_move: false)}
  >
    <svg
      viewBox="0 0 {framing.width} {framing.height}"
      role="img"
      aria-label="The rig from the side"
    >
      <Landscape/>
      <g transform="translate({@frame.root} {road}) scale({@frame.scale})">
        <BladeArt blade={@blade}/>
        <TrailerArt rig={desk.current}/>
        <TruckArt rig={desk.current}/>
      </g>
      <Measures/>
      <Weights/>
    </svg>
    for support in Support.all { <Handle support={support}/> }
  </div>
}

fn nudge(support: Support, event: KeyEvent) {
  stride = if event.shift { 10 } else { 1 }
  count = match event.key {
    "ArrowLeft" | "ArrowDown" => -stride
    "ArrowRight" | "ArrowUp" => stride
    "Home" => -max_mark
    "End" => max_mark
    else => return
  }

  event.prevent_default()
  desk.step(support, count)
}

view Handle(support: Support) {
  live mark = desk.current.setup.mark(support)

  <div
    class="handle"
    role="slider"
    tabindex="0"
    aria-label={support.label}
    aria-valuemin="0"
    aria-valuemax={from_cm(@blade.length)}
    aria-valuenow={from_mark(@mark)}
    aria-valuetext="{mark_metres(@mark)} from the root"
    style.left="{@frame.x(from_mark(@mark)) / framing.width * 100.0}%"
    on.pointerdown={grab(support, event)}
    on.pointermove={}
    on.keydown={nudge(support, event)}
  >
    <span><Icon name={icons.move_horizontal} class="screen-only"/>{mark_metres(@mark)}</span>
  </div>
}

// The two arms of the blade's lever, and how far its tip hangs out behind.
view Measures() {
  live front = desk.current.setup.front * units.cm_per_mark
  live rear = desk.current.setup.rear * units.cm_per_mark

  <Measure from={@front} to={@blade.balance} words="to the balance point"/>
  <Measure from={@blade.balance} to={@rear} words="to the rear support"/>
  <Measure from={@rear} to={@blade.length} words="overhang"/>
}

view Measure(from: Int, to: Int, words: Str) {
  live left = @frame.x(from_cm(from))
  live right = @frame.x(from_cm(to))

  <g class="measure">
    <path d="M{@left} 76v10m0 -5H{@right}m0 -5v10"/>
    if @right - @left > 200.0 {
      <text x={(@left + @right) / 2.0} y="75">
        if @right - @left > 270.0 { "{metres(to - from)} {words}" } else { {metres(to - from)} }
      </text>
    }
  </g>
}

view Weights() {
  live vehicle = desk.current.vehicle
  live drive = @frame.x(from_mark(desk.current.setup.front) + from_cm(@vehicle.turntable))
  live steer = @drive - from_cm(@vehicle.wheelbase) * @frame.scale
  live trailer = @frame.x(from_mark(desk.current.setup.rear))

  // Each label moves along if it would cover the one before.
  live drive_label = max(@drive, @steer + 94.0)

  <Weight part={:steer} x={@steer} label_x={@steer}/>
  <Weight part={:drive} x={@drive} label_x={@drive_label}/>
  <Weight part={:trailer} x={@trailer} label_x={max(@trailer, @drive_label + 94.0)}/>
}

view Weight(part: Part, x: F64, label_x: F64) {
  <g class="weight">
    <path d="M{x - 3.0} {road + 6.0}v12h-6l9 11l9 -11h-6v-12Z"/>
    <rect x={label_x - 45.0} y={road + 32.0} width="90" height="26" rx="6"/>
    <text x={label_x} y={road + 50.0}>{kg(desk.loads.on(part))}</text>
  </g>
}

// The pictures of the blade, the truck and the trailer, in the metres of framing.stet.
import ../blade { Blade }
import ../rig { Rig }
import ../vehicle { Mount }
import ./framing { axle_spacing, from_cm, from_mark, outline, reach_of, underside }

const wheel_radius = 0.56
const degrees_per_metre = 102.3

pub view BladeArt(blade: Blade) {
  live balance = from_cm(blade.balance)

  <path class="shell-skin" d={outline(blade, 0.0, from_cm(blade.length))}/>
  for i, zone in blade.zones key i {
    <path class="zone" d={outline(blade, from_mark(zone.from), from_mark(zone.to))}/>
  }
  <g class="balance" transform="translate({@balance} {underside(blade, @balance) - 1.0})">
    <circle r="0.55"/>
    <path d="M0 0H0.55A0.55 0.55 0 0 1 0 0.55ZM0 0H-0.55A0.55 0.55 0 0 1 0 -0.55Z"/>
  </g>
}

pub view TruckArt(rig: Rig) {
  live support = from_mark(rig.setup.front)
  live drive = @support + from_cm(rig.vehicle.turntable)
  live steer = @drive - from_cm(rig.vehicle.wheelbase)
  live nose = @steer - from_cm(rig.vehicle.nose)
  live bumper = @steer - reach_of(rig.vehicle.steer.axles) - 0.8
  live tail = @drive + reach_of(rig.vehicle.drive.axles) + 0.2

  <path class="steel" d="M{@bumper} -1.3H{@tail}v0.55H{@bumper}Z"/>
  <path class="steel" d="M{@nose - 0.8} -0.75H{@steer}v0.16H{@nose - 0.8}Z"/>
  <rect class="hub" x={(@steer + @drive) / 2.0 - 1.1} y="-1.05" width="1.6" height="0.65" rx="0.2"/>
  <g transform="translate({@bumper} 0)">
    <path class="paint" d="M0 -0.5V-2.2L0.25 -3.4Q0.35 -3.7 0.7 -3.7H2.35V-0.5Z"/>
    <path class="glass" d="M0.17 -2.25L0.4 -3.25H1.5V-2.25Z"/>
    <path class="stripe" d="M0 -1.85H2.35v0.22H0Z"/>
    <rect class="beacon" x="0.8" y="-4" width="0.45" height="0.3" rx="0.1"/>
  </g>
  <Clamp x={@support} top={underside(rig.blade, @support)}/>
  <Wheels x={@steer} axles={rig.vehicle.steer.axles}/>
  <Wheels x={@drive} axles={rig.vehicle.drive.axles}/>
  <Stack rig={rig} mount={:nose} x={@nose} floor={-0.75} across={3}/>
  <Stack rig={rig} mount={:deck} x={@drive - from_cm(rig.vehicle.deck)} floor={-1.3} across={4}/>
  <Stack rig={rig} mount={:root} x={0.0} floor={-2.5} across={2}/>
}

pub view TrailerArt(rig: Rig) {
  live support = from_mark(rig.setup.rear)
  live half = reach_of(rig.vehicle.trailer.axles) + 0.3

  <rect class="paint" x={@support - @half} y="-1.55" width={2.0 * @half} height="0.6" rx="0.12"/>
  <rect class="beacon" x={@support + @half - 0.5} y="-1.85" width="0.35" height="0.3" rx="0.1"/>
  <Clamp x={@support} top={underside(rig.blade, @support)}/>
  <Wheels x={@support} axles={rig.vehicle.trailer.axles}/>
}

view Clamp(x: F64, top: F64) {
  <g class="clamp steel" transform="translate({x} 0)">
    <path d="M-0.8 -1.3L-0.15 {top}H0.15L0.8 -1.3Z"/>
    <rect x="-0.3" y={top - 0.7} width="0.6" height="0.95" rx="0.15"/>
  </g>
}

// The wheels turn as they roll along the road.
view Wheels(x: F64, axles: Int) {
  for axle in 0..axles {
    middle = x + (F64(axle) - F64(axles - 1) / 2.0) * axle_spacing
    <g
      class="wheel"
      transform="translate({middle} {-wheel_radius}) rotate({middle * degrees_per_metre})"
    >
      <circle class="tyre" r={wheel_radius}/>
      <circle class="hub" r="0.3"/>
      <path class="spokes" d="M-0.3 0H0.3M0 -0.3V0.3"/>
    </g>
  }
}

view Stack(rig: Rig, mount: Mount, x: F64, floor: F64, across: Int) {
  if rig.setup.ballast.mount == mount {
    for block in 0..rig.setup.ballast.blocks {
      <rect
        class="block"
        data-mount={mount}
        x={x + (F64(block % across) - F64(across) / 2.0) * 0.5}
        y={floor - F64(block / across + 1) * 0.4}
        width="0.5"
        height="0.4"
      />
    }
  }
}

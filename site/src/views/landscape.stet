// The hills behind the rig, and the bridge under it.
import ./framing { height, road, width }

pub view Landscape() {
  <path class="far" d="M0 150Q160 95 360 135T760 120T1120 105T1400 118V{height}H0Z"/>
  <Turbine x={1368} y={126} size={0.8} angle={15}/>
  <Turbine x={1290} y={128} size={0.42} angle={70}/>
  <Turbine x={40} y={140} size={0.6} angle={40}/>
  <path class="near" d="M0 175Q220 150 480 178T980 172T1400 168V{height}H0Z"/>
  for arch in 0..7 {
    <path class="arch" d="M{arch * 200} {road}h200.5v70h-12a88 52 0 0 0 -176 0h-12.5Z"/>
  }
  <rect class="deck" y={road} width={width} height="6"/>
}

view Turbine(x: Int, y: Int, size: F64, angle: Int) {
  <g class="turbine" transform="translate({x} {y}) scale({size})">
    <path d="M-2 12L-1 -60H1L2 12Z"/>
    for blade in 0..3 {
      <path
        transform="translate(0 -60) rotate({angle + blade * 120})"
        d="M-1 0L-2.5 -8L0 -38L1.2 0Z"
      />
    }
  </g>
}

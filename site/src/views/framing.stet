// Where things go in the side view. The rig is drawn to scale, in metres, with x running from the
// blade's root to its tip, and with the road at y = 0. As in any SVG, up is negative.
import ../blade { Blade }
import ../vehicle { Vehicle }

pub const width = 1400.0
pub const height = 270.0
pub const road = 200.0
pub const axle_spacing = 1.4

// Any larger, and a short blade's truck would be too tall for the picture.
const max_scale = 15.0

// `scale` is the picture's units to a metre, and `root` is where the blade starts in it.
pub data Frame { scale: F64, root: F64 }

pub fn from_cm(cm: Int) -> F64 { F64(cm) / 100.0 }

pub fn from_mark(mark: Int) -> F64 { F64(mark) / 10.0 }

// Half the length of a group of axles.
pub fn reach_of(axles: Int) -> F64 { F64(axles) * axle_spacing / 2.0 }

// The frame has room for every setup, so the picture holds still while a support is dragged.
pub fn Frame.new(blade: Blade, vehicle: Vehicle) -> Frame {
  ahead = from_cm(vehicle.wheelbase - vehicle.turntable)
    + max(from_cm(vehicle.nose), reach_of(vehicle.steer.axles))
    + 3.5
  length = ahead + from_cm(blade.length) + reach_of(vehicle.trailer.axles) + 1.0
  scale = min(width / length, max_scale)
  Frame { scale, root: (width - length * scale) / 2.0 + ahead * scale }
}

pub fn Frame.x(self, metres: F64) -> F64 { @root + metres * @scale }

// How many marks a pointer has moved by, if the picture is `shown_width` pixels wide.
pub fn Frame.marks_in(self, pixels: F64, shown_width: F64) -> Int {
  (pixels * width / shown_width / @scale * 10.0).round().to_int_clamped(-10_000, 10_000)
}

// The blade's shape is only an illustration: a round root, a wide shoulder and a long taper.
pub fn underside(blade: Blade, x: F64) -> F64 {
  along = x / from_cm(blade.length)
  -2.3 - 1.3 * along * along
}

fn topside(blade: Blade, x: F64) -> F64 {
  length = from_cm(blade.length)
  along = x / length
  rise = ((along - 0.04) / 0.18).clamp(0.0, 1.0)
  shoulder = rise * rise * (3.0 - 2.0 * rise)
  left = 1.0 - along
  taper = (0.8 + 2.2 * left + 3.6 * left * left) * (left / 0.03).clamp(0.0, 1.0).sqrt()
  chord = 2.9 * (1.0 - shoulder) + taper * shoulder
  underside(blade, x) - chord * length / 78.0
}

// The outline of the blade between two places, as an SVG path.
pub fn outline(blade: Blade, from: F64, to: F64) -> Text {
  steps = ((to - from) * 3.0).to_int_clamped(1, 240)
  places = List.filled_by(steps + 1, i => from + (to - from) * F64(i) / F64(steps))
  top = places.map(x => point(x, topside(blade, x)))
  bottom = places.reversed().map(x => point(x, underside(blade, x)))
  "M{(top + bottom).join("L")}Z"
}

fn point(x: F64, y: F64) -> Text { "{x.to_fixed(2)} {y.to_fixed(2)}" }

// The made-up job that a first visit opens with.
import ./blade { Blade, Zone }
import ./job { Job, Saved }
import ./rig { Ballast, Rig, Setup }
import ./route { Bridge, Route }
import ./vehicle { Group, Vehicle }

pub const long_blade = Blade {
  length: 7800,
  weight: 26_400,
  balance: 2460,
  zones: [
    Zone { from: 3, to: 17 },
    Zone { from: 22, to: 40 },
    Zone { from: 420, to: 505 },
    Zone { from: 530, to: 620 },
  ],
}

pub const truck = Vehicle {
  steer: Group { axles: 1, empty: 6200 },
  drive: Group { axles: 2, empty: 5400 },
  trailer: Group { axles: 4, empty: 11_800 },
  steer_minimum: 7500,
  wheelbase: 576,
  turntable: 54,
  cab_room: 400,
  shortest_span: 2000,
  block_weight: 250,
  blocks: 12,
  nose: 240,
  deck: 360,
}

// The moor wants the weight on the truck, and the valley wants it on the trailer, so no setup opens
// all four.
pub const routes: List<Route> = [
  Route {
    name: "Coast road",
    bridges: [
      Bridge { name: "Harbour swing bridge", per_axle: 10_500, whole: 56_000 },
      Bridge { name: "Saltmarsh viaduct", drive: 22_000, trailer: 24_500 },
    ],
  },
  Route {
    name: "Forest road",
    bridges: [
      Bridge { name: "Sawmill bridge", steer: 9500, drive: 19_800, trailer: 25_500 },
      Bridge { name: "Larch Burn culvert", per_axle: 11_000 },
    ],
  },
  Route {
    name: "Moor pass",
    bridges: [
      Bridge { name: "Quarry overpass", per_axle: 11_500, whole: 54_000 },
      Bridge { name: "High Tarn arch", drive: 23_000, trailer: 22_000 },
    ],
  },
  Route {
    name: "Valley lanes",
    bridges: [
      Bridge { name: "Old Mill bridge", drive: 17_000, trailer: 27_000 },
      Bridge { name: "Abbey causeway", per_axle: 10_000, whole: 52_000 },
    ],
  },
]

const saved: List<Saved> = [
  Saved { name: "Trailer far back", setup: Setup { front: 30, rear: 610 } },
  Saved {
    name: "Trailer tucked in",
    setup: Setup { front: 10, rear: 460, ballast: Ballast { blocks: 2, mount: :nose } },
  },
]

pub fn loaded() -> Rig {
  Rig.of(long_blade, truck, Setup { front: 30, rear: 550 })
    else panic("the example is out of its zones")
}

pub fn first_job() -> Job { Job { rig: loaded(), routes, saved } }

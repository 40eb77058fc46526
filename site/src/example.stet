// The made-up job that a first visit opens with.
import ./blade { Blade, Zone }
import ./job { Job }
import ./rig { Rig, Setup }
import ./vehicle { Group, Vehicle }

pub const long_blade = Blade {
  length: 7800,
  weight: 26_400,
  balance: 2460,
  zones: [
    Zone { from: 3, to: 17 },
    Zone { from: 22, to: 40 },
    Zone { from: 420, to: 505 },
    Zone { from: 530, to: 620 },
  ],
}

pub const truck = Vehicle {
  steer: Group { axles: 1, empty: 6200 },
  drive: Group { axles: 2, empty: 5400 },
  trailer: Group { axles: 4, empty: 11_800 },
  steer_minimum: 7500,
  wheelbase: 576,
  turntable: 54,
  cab_room: 400,
  shortest_span: 2000,
  block_weight: 250,
  blocks: 12,
  nose: 240,
  deck: 360,
}

pub fn loaded() -> Rig {
  Rig.of(long_blade, truck, Setup { front: 30, rear: 550 })
    else panic("the example is out of its zones")
}

pub fn first_job() -> Job { Job { rig: loaded() } }

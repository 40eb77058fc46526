// The truck, the steerable trailer and the ballast that travels with them.
import json { Json }
import ./units { Cm, Kg }

pub const max_axles = 24
pub const max_blocks = 24

pub type Axles = Int where 1 <= it <= max_axles
pub type Blocks = Int where 0 <= it <= max_blocks

// The places where ballast can be fixed.
pub table Mount | label: Str   | phrase: Str {
  nose          | "Nose"       | "on the nose"
  deck          | "Deck"       | "on the deck"
  root          | "Blade root" | "at the blade root"
}

pub Mount is Json

// `empty` is what the group weighs with no blade and no ballast.
pub data Group is Json { axles: Axles, empty: Kg }

pub data Vehicle is Json {
  steer: Group,
  drive: Group,
  trailer: Group,
  steer_minimum: Kg,
  // From the middle of the steering group to the middle of the drive group.
  wheelbase: Cm,
  // How far the front support's turntable is ahead of the drive group.
  turntable: Cm,
  // How far the root may reach ahead of the front support before it meets the cab.
  cab_room: Cm,
  // The least distance between the supports that keeps the trailer clear of the truck.
  shortest_span: Cm,
  block_weight: Kg,
  blocks: Blocks,
  // How far the nose mount is ahead of the steering group.
  nose: Cm,
  // How far the deck mount is ahead of the drive group.
  deck: Cm,
} where wheelbase > 0 and turntable <= wheelbase

// The steering's figures are for all of its axles together, so several are never called an axle.
pub fn steering_noun(axles: Int) -> Text {
  if axles >= 2 { "group" } else { "axle" }
}

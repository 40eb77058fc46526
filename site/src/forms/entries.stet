// What the forms' fields hold, and how it becomes the planner's whole numbers.
import ../units { Cm, Mark, max_cm, metres }

pub type Metres = Decimal(2)

// Why a form can't be accepted, in words for the planner.
pub data Mistake { message: Text }

pub fn filled(number: Int?, what: Str, least: Int = 0, most: Int = units.max_kg) -> Int {
  entered = number else fail Mistake { message: "Enter {what}." }
  if not (least <= entered <= most) {
    fail Mistake { message: "Enter {what} as a number from {least} to {most.with_commas()}." }
  }

  entered
}

pub fn length_of(distance: Metres?, what: Str) -> Cm {
  entered = distance else fail Mistake { message: "Enter {what}." }
  Cm.of(entered.units)
    else fail Mistake { message: "Enter {what} as a length from 0 to {metres(max_cm)}." }
}

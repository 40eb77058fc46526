// Every quantity is a whole number, so that sums are exact. The upper limits are far beyond any
// blade or truck, and are there to catch a slip of the finger.
pub const max_kg = 1_000_000
pub const max_cm = 20_000
pub const cm_per_mark = 10
pub const max_mark = max_cm / cm_per_mark

pub type Kg = Int where 0 <= it <= max_kg
pub type Cm = Int where 0 <= it <= max_cm

// A place on the blade, counted in tenths of a metre from the root. Supports stand on marks.
pub type Mark = Int where 0 <= it <= max_mark

pub fn kg(weight: Int) -> Text { "{weight.with_commas()} kg" }

// A length in metres, with no unit, and with a second decimal only where it's needed.
pub fn metres_number(cm: Int) -> Text {
  require cm >= 0

  if cm % 10 == 0 { "{cm / 100}.{cm % 100 / 10}" } else { "{cm / 100}.{(cm % 100).zero_pad(2)}" }
}

pub fn metres(cm: Int) -> Text { "{metres_number(cm)} m" }

pub fn mark_number(mark: Int) -> Text { metres_number(mark * cm_per_mark) }

pub fn mark_metres(mark: Int) -> Text { metres(mark * cm_per_mark) }

expect kg(26_400) == "26,400 kg"
expect metres(7800) == "78.0 m"
expect metres(405) == "4.05 m"
expect mark_metres(7) == "0.7 m"

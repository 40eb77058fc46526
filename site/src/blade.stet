// The blade, and where it may be clamped.
import json { Json }
import ./units { Cm, Kg, Mark, cm_per_mark, max_cm, max_kg, max_mark }

pub table Support | label: Str {
  front           | "Front support"
  rear            | "Rear support"
}

// A stretch of the blade that's strong enough to clamp. Both ends are part of it.
pub data Zone is Json { from: Mark, to: Mark } where from <= to

// `balance` is how far the centre of gravity is from the root. It and `weight` are the data
// sheet's, and the blade that turns up may differ from each by its tolerance, either way.
pub data Blade is Json {
  length: Cm,
  weight: Kg,
  balance: Cm,
  zones: List<Zone>,
  weight_tolerance: Kg = 0,
  balance_tolerance: Cm = 0,
}
  where zones.all(zone => zone.to * cm_per_mark <= length)
    and weight_tolerance <= min(weight, max_kg - weight)
    and balance_tolerance <= min(balance, max_cm - balance)

// One blade that might turn up, as the levers see it.
pub data Specimen { weight: Kg, balance: Cm }

pub fn Blade.data_sheet(self) -> Specimen { Specimen { weight: @weight, balance: @balance } }

pub fn Blade.has_tolerance(self) -> Bool { @weight_tolerance > 0 or @balance_tolerance > 0 }

// The specimen is a possible blade.
pub spec fn Blade.could_be(self, specimen: Specimen) -> Bool {
  (specimen.weight - @weight).abs() <= @weight_tolerance
    and (specimen.balance - @balance).abs() <= @balance_tolerance
}

// The possible blades that are at an end of both tolerances. With none, that's the data sheet's.
pub fn Blade.extremes(self) -> List<Specimen> {
  claim every specimen: Specimen {
    result.has(specimen)
      == ((specimen.weight - @weight).abs() == @weight_tolerance
        and (specimen.balance - @balance).abs() == @balance_tolerance)
  }

  (weights, balances) = (ends(@weight, @weight_tolerance), ends(@balance, @balance_tolerance))
  weights.flat_map(weight => balances.map(balance => Specimen { weight, balance }))
}

fn ends(figure: Int, tolerance: Int) -> List<Int> {
  if tolerance == 0 { [figure] } else { [figure - tolerance, figure + tolerance] }
}

// A support has to be in a zone, and on its own side of every possible balance point.
pub fn Blade.allows(self, support: Support, mark: Mark) -> Bool {
  // Many claims lean on this function, and would all still hold if it refused too much.
  spec is_in_zone = any zone in @zones { zone.from <= mark <= zone.to }
  claim if support == :front {
    result == (is_in_zone and mark * 10 < @balance - @balance_tolerance)
  }

  claim if support == :rear {
    result == (is_in_zone and mark * 10 > @balance + @balance_tolerance)
  }

  is_on_its_side = match support {
    :front => mark * cm_per_mark < @balance - @balance_tolerance
    :rear => mark * cm_per_mark > @balance + @balance_tolerance
  }

  is_on_its_side and @zones.any(zone => zone.from <= mark <= zone.to)
}

// Each support has somewhere to stand.
pub spec fn Blade.can_be_carried(self) -> Bool {
  (any mark: Mark { @allows(:front, mark) }) and (any mark: Mark { @allows(:rear, mark) })
}

// Every mark that a support may stand on, from the root to the tip.
pub fn Blade.marks(self, support: Support) -> List<Mark> {
  claim every mark: Mark { result.has(mark) == @allows(support, mark) }

  var marks = List<Mark>()
  for mark in 0..=max_mark {
    if @allows(support, mark) { marks.push(mark) }
  }

  marks
}

// The allowed mark that's closest to `wanted`, or none if the support has nowhere to stand.
pub fn Blade.nearest(self, support: Support, wanted: Mark) -> Mark? {
  claim if result is some(found) { @allows(support, found) }
  claim every mark: Mark {
    if @allows(support, mark) {
      result is some(found) and (found - wanted).abs() <= (mark - wanted).abs()
    }
  }

  @marks(support).min_by(mark => (mark - wanted).abs())
}

// The mark that's `count` allowed marks nearer the tip, or nearer the root if that's negative. It
// jumps the gaps between zones, and stops at the last mark there is.
pub fn Blade.step(self, support: Support, from: Mark, count: Int) -> Mark {
  require @allows(support, from)

  marks = @marks(support)
  position = marks.find(from) else panic("an allowed mark is missing from the list")
  marks[(position + count).clamp(0, marks.size - 1)]
}

// A blade as it stands in its form, where it may be half filled in.
import ../blade { Blade, Support, Zone }
import ../units { Cm, Mark, cm_per_mark, kg, max_kg, metres }
import ./entries {
  Mistake, length_of, length_text, read_cm, read_tolerance, read_whole, tolerance_of, weight_of,
  whole_text,
}

pub data ZoneDraft { key id: Int, from: Text = "", to: Text = "" }

pub data BladeDraft {
  length: Text,
  weight: Text,
  balance: Text,
  weight_tolerance: Text,
  balance_tolerance: Text,
  zones: List<ZoneDraft>,
}

pub fn BladeDraft.of(blade: Blade) -> BladeDraft {
  // The form opens with the blade's own figures, and no zone has grown or shrunk.
  claim read_cm(result.length) == blade.length
    and read_whole(result.weight) == blade.weight
    and read_cm(result.balance) == blade.balance
    and read_tolerance(result.weight_tolerance, :weight) == blade.weight_tolerance
    and read_tolerance(result.balance_tolerance, :balance) == blade.balance_tolerance
  claim every mark: Mark {
    result.covers(mark) == any zone in blade.zones { zone.from <= mark <= zone.to }
  }

  var zones = List<ZoneDraft>()
  for id, zone in blade.zones {
    (from, to) = (length_text(zone.from * cm_per_mark), length_text(zone.to * cm_per_mark))
    zones.push(ZoneDraft { id, from, to })
  }

  BladeDraft {
    length: length_text(blade.length),
    weight: whole_text(blade.weight),
    balance: length_text(blade.balance),
    weight_tolerance: if blade.weight_tolerance == 0 {
      ""
    } else {
      whole_text(blade.weight_tolerance)
    },
    balance_tolerance: if blade.balance_tolerance == 0 {
      ""
    } else {
      length_text(blade.balance_tolerance)
    },
    zones,
  }
}

pub fn BladeDraft.add_zone(edit self) {
  @zones.push(ZoneDraft { id: (@zones.map(zone => zone.id).max() else 0) + 1 })
}

// The mark is between the ends that were typed.
spec fn ZoneDraft.covers(self, mark: Mark) -> Bool {
  read_cm(@from) is some(from) and read_cm(@to) is some(to) and from <= mark * 10 <= to
}

// The zone is on the blade, and has a mark in it.
spec fn ZoneDraft.is_sound(self, blade_length: Int) -> Bool {
  read_cm(@from) is some(from)
    and read_cm(@to) is some(to)
    and 0 <= from <= to / 10 * 10 <= to <= blade_length
}

spec fn BladeDraft.covers(self, mark: Mark) -> Bool {
  any zone in @zones { zone.covers(mark) }
}

spec fn BladeDraft.is_sound(self) -> Bool {
  (some(length), some(weight), some(balance)) =
    (read_cm(@length), read_whole(@weight), read_cm(@balance)) else return false
  weight_play = read_tolerance(@weight_tolerance, :weight) else return false
  balance_play = read_tolerance(@balance_tolerance, :balance) else return false
  0 < balance - balance_play <= balance + balance_play < length <= 20_000
    and 1 <= weight - weight_play <= weight + weight_play <= 1_000_000
    and (every zone in @zones { zone.is_sound(length) })
    and (any mark: Mark { @covers(mark) and mark * 10 < balance - balance_play })
    and (any mark: Mark { @covers(mark) and mark * 10 > balance + balance_play })
}

pub fn BladeDraft.finish(self) -> Blade {
  claim succeeds == @is_sound()
  claim if succeeds {
    read_cm(@length) == result.length
      and read_whole(@weight) == result.weight
      and read_cm(@balance) == result.balance
      and read_tolerance(@weight_tolerance, :weight) == result.weight_tolerance
      and read_tolerance(@balance_tolerance, :balance) == result.balance_tolerance
  }

  // A mark is in one of the blade's zones just when it's in one that was typed.
  claim if succeeds {
    every mark: Mark {
      (any zone in result.zones { zone.from <= mark <= zone.to }) == @covers(mark)
    }
  }

  claim if succeeds { result.can_be_carried() }

  length = length_of(@length, "the blade's length")
  weight = weight_of(@weight, "the blade's weight", least: 1)
  balance = length_of(@balance, "the balance point")
  if not (0 < balance < length) {
    fail Mistake { message: "The balance point has to be between the root and the tip." }
  }

  weight_tolerance = tolerance_of(@weight_tolerance, :weight)
  balance_tolerance = tolerance_of(@balance_tolerance, :balance)

  var zones = List<Zone>()
  for position, zone in @zones { zones.push(zone.finish(position + 1, length)) }

  exact = Blade { length, weight, balance, zones }
  if exact.marks(:front).is_empty() {
    fail Mistake { message: "The truck needs a zone between the root and the balance point." }
  }

  if exact.marks(:rear).is_empty() {
    fail Mistake { message: "The trailer needs a zone between the balance point and the tip." }
  }

  finished = with_tolerances(exact, weight_tolerance, balance_tolerance)

  // Each support's first mark shows that it has somewhere to stand.
  prove @covers(finished.marks(:front)[0])
    and finished.marks(:front)[0] * 10 < balance - balance_tolerance
  prove @covers(finished.marks(:rear)[0])
    and finished.marks(:rear)[0] * 10 > balance + balance_tolerance
  finished
}

// Gives the blade these tolerances, or says why it can't have them.
pub fn with_tolerances(exact: Blade, weight_tolerance: Int, balance_tolerance: Int) -> Blade {
  require weight_tolerance >= 0 and balance_tolerance >= 0

  most = min(exact.weight - 1, max_kg - exact.weight)
  if weight_tolerance > most {
    fail Mistake {
      message: "The weight tolerance can be at most {kg(most)}, since every possible blade has to weigh from 1 to {kg(max_kg)}.",
    }
  }

  if balance_tolerance >= min(exact.balance, exact.length - exact.balance) {
    fail Mistake {
      message: "The balance tolerance is too large, since every possible balance point has to be between the root and the tip.",
    }
  }

  widened = Blade { ..exact, weight_tolerance, balance_tolerance }
  if widened.marks(:front).is_empty() {
    fail crowded_out(:front, exact.balance - balance_tolerance)
  }

  if widened.marks(:rear).is_empty() { fail crowded_out(:rear, exact.balance + balance_tolerance) }
  widened
}

fn crowded_out(support: Support, balance: Int) -> Mistake {
  Mistake {
    message: "The balance tolerance leaves the {support.name} support nowhere to stand, since the balance point could be at {metres(balance)}.",
  }
}

fn ZoneDraft.finish(self, number: Int, blade_length: Cm) -> Zone {
  claim succeeds == @is_sound(blade_length)
  claim if succeeds { read_cm(@from) is some(from) and result.from * 10 >= from }
  claim if succeeds { read_cm(@to) is some(to) and result.to * 10 <= to }
  claim if succeeds {
    every mark: Mark { (result.from <= mark <= result.to) == @covers(mark) }
  }

  start = length_of(@from, "the start of zone {number}")
  end = length_of(@to, "the end of zone {number}")
  zone_between(start, end, number, blade_length)
}

// The ends are rounded inwards to marks, so that a support is never outside what was entered.
pub fn zone_between(start: Cm, end: Cm, number: Int, blade_length: Cm) -> Zone {
  if start > end {
    fail Mistake { message: "Zone {number} ends before it starts." }
  }

  if end > blade_length { fail Mistake { message: "Zone {number} runs past the tip." } }

  (first, last) = (start.ceil_div(cm_per_mark), end / cm_per_mark)
  if first > last {
    fail Mistake { message: "Zone {number} is too short, since supports move in steps of 0.1 m." }
  }

  Zone { from: first, to: last }
}

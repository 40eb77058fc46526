import ../example

fn with_zones(ends: [(Str, Str)]) -> BladeDraft {
  BladeDraft {
    ..BladeDraft.of(example.long_blade),
    zones: ends.map(((from, to)) => ZoneDraft { id: 0, from, to }),
  }
}

fn complaint(draft: BladeDraft) -> Text {
  _ = draft.finish() catch mistake { return mistake.message }
  ""
}

expect BladeDraft.of(example.long_blade).finish() == example.long_blade

test "a zone's ends are rounded inwards" {
  expect with_zones([("1.01", "2.09"), ("50", "78")]).finish().zones
    == [Zone { from: 11, to: 20 }, Zone { from: 500, to: 780 }]
}

test "each mistake is explained" {
  good = with_zones([("1", "2"), ("50", "60")])
  expect complaint(BladeDraft { ..good, weight: "" }) == "Enter the blade's weight."
  expect complaint(BladeDraft { ..good, weight: "0" }).contains("from 1 to 1,000,000")
  expect complaint(BladeDraft { ..good, length: "78000" }).contains("from 0 to 200.0 m")
  expect complaint(BladeDraft { ..good, balance: "78" }).starts_with("The balance point")
  expect complaint(with_zones([("1", "2"), ("60", "50")])) == "Zone 2 ends before it starts."
  expect complaint(with_zones([("1", "2"), ("60", "78.01")])) == "Zone 2 runs past the tip."
  expect complaint(with_zones([("1.01", "1.09")])).starts_with("Zone 1 is too short")
  expect complaint(with_zones([("1", "24.6")])).starts_with("The trailer needs")
  expect complaint(with_zones([("24.6", "60")])).starts_with("The truck needs")
}

fn tolerating(weight_tolerance: Str, balance_tolerance: Str) -> BladeDraft {
  BladeDraft { ..BladeDraft.of(example.long_blade), weight_tolerance, balance_tolerance }
}

test "a tolerance is read like the other figures, and a blank is zero" {
  expect tolerating("1 500", ".3").finish()
    == Blade { ..example.long_blade, weight_tolerance: 1500, balance_tolerance: 30 }
  for nothing in ["", " ", "0"] {
    expect tolerating(nothing, nothing).finish() == example.long_blade
  }
}

test "a negative tolerance is refused for being negative" {
  expect complaint(tolerating("-5", ""))
    == "Enter the weight tolerance in whole kilograms, such as 500. It's plus or minus, so it can't be negative."
  expect complaint(tolerating("", "-0.01")).ends_with("can't be negative.")
  expect complaint(tolerating("2%", ""))
    == "Enter the weight tolerance in whole kilograms, such as 500."
}

test "a weight tolerance may reach either end of a weight's range, and go no further" {
  (weight, most, too_much) = each(("26400", "26,399", "26,400"), ("999000", "1,000", "1,001"))
  expect complaint(BladeDraft { ..tolerating(most, ""), weight }) == ""
  expect complaint(BladeDraft { ..tolerating(too_much, ""), weight })
    == "The weight tolerance can be at most {most} kg, since every possible blade has to weigh from 1 to 1,000,000 kg."
}

test "a balance tolerance has to stay on the blade, and leave each support a place" {
  for (balance, tolerance, expected) in [
    (
      "24.6",
      "24.3",
      "leaves the front support nowhere to stand, since the balance point could be at 0.3 m.",
    ),
    (
      "50",
      "12",
      "leaves the rear support nowhere to stand, since the balance point could be at 62.0 m.",
    ),
    ("24.6", "24.6", "is too large"),
    ("50", "28", "is too large"),
    ("24.6", "999", "is too large"),
  ] {
    said = complaint(BladeDraft { ..tolerating("", tolerance), balance })
    expect said.starts_with("The balance tolerance {expected}")
  }

  expect complaint(tolerating("", "24.29")) == ""
  expect complaint(BladeDraft { ..tolerating("", "11.99"), balance: "50" }) == ""
}

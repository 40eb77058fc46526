import ../example

fn with_zones(ends: [(Str, Str)]) -> BladeDraft {
  BladeDraft {
    ..BladeDraft.of(example.long_blade),
    zones: ends.map(((from, to)) => ZoneDraft { id: 0, from, to }),
  }
}

fn complaint(draft: BladeDraft) -> Text {
  _ = draft.finish() catch mistake { return mistake.message }
  ""
}

expect BladeDraft.of(example.long_blade).finish() == example.long_blade

test "a zone's ends are rounded inwards" {
  expect with_zones([("1.01", "2.09"), ("50", "78")]).finish().zones
    == [Zone { from: 11, to: 20 }, Zone { from: 500, to: 780 }]
}

test "each mistake is explained" {
  good = with_zones([("1", "2"), ("50", "60")])
  expect complaint(BladeDraft { ..good, weight: "" }) == "Enter the blade's weight."
  expect complaint(BladeDraft { ..good, weight: "0" }).contains("from 1 to 1,000,000")
  expect complaint(BladeDraft { ..good, length: "78000" }).contains("from 0 to 200.0 m")
  expect complaint(BladeDraft { ..good, balance: "78" }).starts_with("The balance point")
  expect complaint(with_zones([("1", "2"), ("60", "50")])) == "Zone 2 ends before it starts."
  expect complaint(with_zones([("1", "2"), ("60", "78.01")])) == "Zone 2 runs past the tip."
  expect complaint(with_zones([("1.01", "1.09")])).starts_with("Zone 1 is too short")
  expect complaint(with_zones([("1", "24.6")])).starts_with("The trailer needs")
  expect complaint(with_zones([("24.6", "60")])).starts_with("The truck needs")
}

// The zones are out of order, two overlap, and one straddles the balance point.
const odd_blade = Blade {
  length: 1000,
  weight: 500,
  balance: 400,
  zones: [
    Zone { from: 80, to: 82 },
    Zone { from: 38, to: 41 },
    Zone { from: 5, to: 6 },
    Zone { from: 81, to: 83 },
  ],
}

test "each support gets the zones on its own side of the balance point" {
  expect odd_blade.marks(:front) == [5, 6, 38, 39]
  expect odd_blade.marks(:rear) == [41, 80, 81, 82, 83]
}

test "no support may stand on or past any possible balance point" {
  expect Blade { ..odd_blade, balance_tolerance: 9 }.marks(:front) == [5, 6, 38, 39]
  expect Blade { ..odd_blade, balance_tolerance: 9 }.marks(:rear) == [41, 80, 81, 82, 83]
  expect Blade { ..odd_blade, balance_tolerance: 10 }.marks(:front) == [5, 6, 38]
  expect Blade { ..odd_blade, balance_tolerance: 10 }.marks(:rear) == [80, 81, 82, 83]
}

test "a support that's put outside the zones goes to the nearest edge" {
  expect odd_blade.nearest(:front, 21) == 6
  expect odd_blade.nearest(:front, 23) == 38
  expect odd_blade.nearest(:front, 82) == 39
  expect odd_blade.nearest(:rear, 82) == 82
  expect Blade { ..odd_blade, balance: 50 }.nearest(:front, 5) is none
}

test "a step jumps a gap, and stops at the end" {
  expect odd_blade.step(:front, 6, 1) == 38
  expect odd_blade.step(:rear, 80, -1) == 41
  expect odd_blade.step(:rear, 80, 10) == 83
  expect odd_blade.step(:front, 5, -1) == 5
}

test "there are four extreme blades, or two if a tolerance is zero" {
  (weight_tolerance, balance_tolerance, expected) = each(
    (0, 0, "500 at 400"),
    (7, 0, "493 at 400, 507 at 400"),
    (0, 2, "500 at 398, 500 at 402"),
    (7, 2, "493 at 398, 493 at 402, 507 at 398, 507 at 402"),
  )
  extremes = Blade { ..odd_blade, weight_tolerance, balance_tolerance }.extremes()
  expect extremes.map(it => "{it.weight} at {it.balance}").join(", ") == expected
}

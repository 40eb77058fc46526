import ./rig { Rig }
import ./specimens { every_possible, rough_rig, route_near }
import ./verdict { is_open }

test "the Weigh first positions agree with trying every possible blade" (seed: u32) {
  rough = rough_rig(seed)
  (tried, ballast) = (route_near(rough, seed), rough.setup.ballast)
  marked = strips_to_weigh(rough.blade, rough.vehicle, ballast, tried)
  for front in 0..12 {
    for rear in front + 1..=12 {
      expected = Rig.of(rough.blade, rough.vehicle, Setup { front, rear, ballast }) is some(moved)
        and is_open(tried, moved.without_tolerances())
        and every_possible(moved).any(exact => not is_open(tried, exact))
      expect marked.any(strip => strip.front == front and strip.rear.has(rear)) == expected
    }
  }
}

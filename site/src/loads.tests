import ./example

fn example_loads(ballast: Ballast) -> Loads {
  weigh(example.long_blade.data_sheet(), example.truck, Setup { front: 30, rear: 550, ballast })
}

// 26,400 × 21.6 ÷ 52 = 10,966.2 on the rear support, and 15,434 × 0.54 ÷ 5.76 = 1,446.9 on the
// steering axle.
const bare = Loads {
  front_support: 15_434,
  rear_support: 10_966,
  steer: 7647,
  drive: 19_387,
  trailer: 22_766,
}

expect example_loads(Ballast {}) == bare

test "a tonne on the nose presses the steering axle, and lifts the drive group" {
  expect example_loads(Ballast { blocks: 4, mount: :nose })
    == Loads { ..bare, steer: 7647 + 1417, drive: 19_387 - 417 }
}

test "a tonne on the deck is shared by the truck's groups" {
  expect example_loads(Ballast { blocks: 4, mount: :deck })
    == Loads { ..bare, steer: 7647 + 625, drive: 19_387 + 375 }
}

test "a tonne at the root lifts the trailer" {
  expect example_loads(Ballast { blocks: 4, mount: :root }) == Loads {
    front_support: 16_492,
    rear_support: 10_908,
    steer: 7746,
    drive: 20_346,
    trailer: 22_708,
  }
}

expect [share(14, 10), share(15, 10), share(-15, 10), share(-16, 10)] == [1, 2, -1, -2]

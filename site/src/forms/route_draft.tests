import ../example

fn complaint(draft: RouteDraft) -> Text {
  _ = draft.finish(example.routes) catch mistake { return mistake.message }
  ""
}

test "a form that's applied untouched changes nothing" (any_bridges: List<Bridge>) {
  named = any_bridges.map(bridge => Bridge { ..bridge, name: "Ford" })
  original = Route { name: "Bypass", bridges: named }
  expect RouteDraft.of(original).finish(example.routes) == original
}

test "a limit may be typed plainly, or with its thousands grouped" (weight: Kg) {
  grouped = weight.with_commas()
  for typed in ["{weight}", " {weight} ", grouped, grouped.replace(",", " ")] {
    expect limit_of(typed, "it") == weight
  }
}

test "a blank bridge is kept, and a limit of zero isn't taken for a blank" {
  bridges: List<BridgeDraft> = [
    BridgeDraft { id: 7, whole: " " },
    BridgeDraft {
      id: 3,
      name: " Ford ",
      per_axle: "1",
      steer: "2",
      drive: "3",
      trailer: "4",
      whole: "0",
    },
  ]
  expect RouteDraft { name: " Bypass ", bridges }.finish([]) == Route {
    name: "Bypass",
    bridges: [
      Bridge { name: "Bridge 1" },
      Bridge { name: "Ford", per_axle: 1, steer: 2, drive: 3, trailer: 4, whole: 0 },
    ],
  }
}

test "one limit that can't be read stops the whole route, and says where it is" {
  blank = BridgeDraft { id: 0 }
  (mistyped, field) = each(
    (BridgeDraft { id: 1, per_axle: "22 t" }, "limit for each axle"),
    (BridgeDraft { id: 1, steer: "22 t" }, "steering limit"),
    (BridgeDraft { id: 1, drive: "22 t" }, "drive group's limit"),
    (BridgeDraft { id: 1, trailer: "22 t" }, "trailer group's limit"),
    (BridgeDraft { id: 1, whole: "22 t" }, "total weight limit"),
  )
  expect complaint(RouteDraft { name: "Bypass", bridges: [blank, mistyped] })
    == "Enter the {field} at bridge 2 in whole kilograms from 0 to 1,000,000, such as 31,500."
}

import ./blade { Zone }
import ./example
import ./example_file { patched }

test "a support slides freely in a zone, and stops at its edge" {
  var rig = example.loaded()
  rig.slide(:rear, 451)
  expect rig.setup == Setup { front: 30, rear: 451 }
  rig.slide(:rear, 0)
  rig.slide(:front, 700)
  expect rig.setup == Setup { front: 40, rear: 420 }
}

test "a new blade or vehicle changes no more of the setup than it has to" {
  blade = Blade {
    ..example.long_blade,
    zones: [Zone { from: 0, to: 50 }, Zone { from: 400, to: 450 }],
  }

  wanted = Setup { front: 30, rear: 550, ballast: Ballast { blocks: 9, mount: :deck } }
  rig = Rig.fitted(blade, Vehicle { ..example.truck, blocks: 4 }, wanted)
  expect rig?.setup == Setup { front: 30, rear: 450, ballast: Ballast { blocks: 4, mount: :deck } }
  expect Rig.fitted(Blade { ..blade, balance: 4500 }, example.truck, wanted) is none
}

test "a balance tolerance moves each support as little as it can" {
  (balance_tolerance, expected) = each(
    (1739, Setup { front: 30, rear: 420 }),
    (1740, Setup { front: 30, rear: 421 }),
    (2240, Setup { front: 17, rear: 471 }),
  )
  blade = Blade { ..example.long_blade, balance_tolerance }
  expect Rig.fitted(blade, example.truck, Setup { front: 30, rear: 420 })?.setup == expected
}

test "a saved rig whose support is between two zones isn't read" {
  text = json.encode(example.loaded())
  expect json.try_decode<Rig>(text) == example.loaded()
  expect json.try_decode<Rig>(patched(text, `"rear":550`, `"rear":520`)) is none
}

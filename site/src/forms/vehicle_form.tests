import test_tabs { BrowserTab, css, open_tab }
import ../reading { axle_loads, verdicts }

with test_tabs

fn change(tab: BrowserTab, entries: [(Str, Str)]) {
  tab.click("Edit vehicle")
  for (field, text) in entries { tab.type(field, text) }
  tab.click("Apply")
}

test "every weight and dimension reaches the arithmetic" {
  tab = open_tab("/")
  change(tab, [
    ("Steering, empty", "7000"), ("Drive, empty", "5000"), ("Trailer, empty", "10000"),
    ("Wheelbase", "5"), ("Turntable", "2.5"), ("Block weight", "1000"), ("Nose mount", "1"),
    ("Deck mount", "2"),
  ])
  tab.type("Ballast blocks", "1")

  // The front support's 15,434 kg is now shared equally.
  expect axle_loads(tab) == ["15,917 kg", "12,517 kg", "20,966 kg", "49,400 kg"]
  tab.click("Deck")
  expect axle_loads(tab) == ["15,117 kg", "13,317 kg", "20,966 kg", "49,400 kg"]
}

test "a limit for each axle goes by how many axles each group has" {
  tab = open_tab("/")
  change(tab, [("Steering axles", "2"), ("Drive axles", "3"), ("Trailer axles", "1")])
  expect tab.texts(css("#bridges td small"))[..3] == ["21,000 kg", "31,500 kg", "10,500 kg"]
  expect verdicts(tab) == ["Closed", "Closed", "Closed", "Closed"]
}

test "a rig that doesn't fit together says why" {
  tab = open_tab("/")
  change(tab, [("Shortest span", "70")])
  expect tab.texts(css(".hazard")) == ["The supports have to be at least 70.0 m apart."]
  tab.click("Find best setup")
  expect tab.is_visible("No position or ballast opens any route.")
  change(tab, [("Room behind the cab", "2.75")])
  expect tab.has_text(css(".hazard"), "The root reaches 0.25 m into the cab.")
}

test "ballast that's no longer there comes off" {
  tab = open_tab("/")
  tab.type("Ballast blocks", "5")
  change(tab, [("Blocks available", "1")])
  expect tab.texts(css("#ballast")) == ["1 block, 250 kg"]
  expect tab.is_visible("Needs more ballast than there is")
}

test "a truck that can't be built is refused" {
  tab = open_tab("/")
  (typed, expected) = each(
    ("", "Enter the wheelbase."),
    ("0", "The wheelbase can't be zero."),
    ("0.5", "The turntable has to be between the steering and drive groups."),
  )
  change(tab, [("Wheelbase", typed)])
  expect tab.texts(css(".mistake")) == [expected]
}

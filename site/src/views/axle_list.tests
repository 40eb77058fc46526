import test_tabs { BrowserTab, css, open_tab }
import ../helpers {
  axle_loads, change_vehicle, enter, expect_whole_list, kilograms, listed_loads, pick_route,
  set_axles, set_supports, set_tolerances, verdicts,
}

with test_tabs

fn rows(tab: BrowserTab) -> List<Text> { tab.texts(css("#axle-list tbody tr")) }

// The rows of the axles from `first` to `last`, which differ only in their numbers.
fn alike(first: Int, last: Int, rest: Str) -> List<Text> {
  List.filled_by(last - first + 1, place => "{first + place} {rest}")
}

test "every axle is listed, whichever route is picked, and with no routes" {
  tab = open_tab("/")
  set_supports(tab, "3.5", "57.5")
  expected = alike(1, 1, "Steering 7,708 kg")
    + alike(2, 3, "Drive 9,988 kg")
    + alike(4, 7, "Trailer 5,529 kg")
  expect tab.texts(css("#axle-list h2, #axle-list th")) == ["Axle by axle", "Axle", "Group", "Load"]
  expect rows(tab) == expected

  pick_route(tab, "Moor pass")
  expect rows(tab) == expected
  for name in tab.texts(css(".route strong")) { tab.click("Remove {name}") }
  expect verdicts(tab) == [] and rows(tab) == expected
}

test "the list follows the ballast" {
  tab = open_tab("/")
  set_supports(tab, "3.5", "57.5")
  tab.type("Ballast blocks", "2")
  tab.click("Deck")
  expect rows(tab)
    == alike(1, 1, "Steering 8,020 kg")
      + alike(2, 3, "Drive 10,082 kg")
      + alike(4, 7, "Trailer 5,529 kg")
}

test "each steering axle is listed, but their minimum is still for all of them together" {
  tab = open_tab("/")
  set_axles(tab, 2, 3, 5)
  enter(tab, "Rear support in metres", "58.5")
  expect rows(tab)
    == alike(1, 2, "Steering 3,856 kg")
      + alike(3, 5, "Drive 6,671 kg")
      + alike(6, 10, "Trailer 4,415 kg")
  expect tab.count(css(".hazard")) == 0
}

test "the list is still there with a hazard" {
  tab = open_tab("/")
  enter(tab, "Rear support in metres", "47.0")
  expect tab.has_text(css(".hazard"), "The steering axle is 40 kg short of its minimum.")
  expect rows(tab)
    == alike(1, 1, "Steering 7,460 kg")
      + alike(2, 3, "Drive 8,790 kg")
      + alike(4, 7, "Trailer 6,190 kg")
}

test "all 72 axles of the longest vehicle are listed" {
  tab = open_tab("/")
  set_axles(tab, 24, 24, 24)
  set_supports(tab, "3.3", "60.4")
  expect rows(tab)
    == alike(1, 24, "Steering 323 kg")
      + alike(25, 48, "Drive 850 kg")
      + alike(49, 72, "Trailer 902 kg")
}

test "a negative load has its minus sign" {
  tab = open_tab("/")
  change_vehicle(tab, [("Block weight", "4,000")])
  tab.type("Ballast blocks", "12")

  // 48,000 kg on the nose lifts 48,000 × 2.4 ÷ 5.76 = 20,000 kg off the drive group's 19,387 kg.
  expect axle_loads(tab)[1] == "-613 kg"
  expect rows(tab)[1..3] == ["2 Drive -306 kg", "3 Drive -307 kg"]
}

test "the list adds up to the gauges in the middle of a drag, and Escape puts it back" {
  tab = open_tab("/")
  before = listed_loads(tab)
  tab.point_at("Rear support", 8.0, 8.0)
  tab.pointer_down()
  tab.point_at("Rear support", 48.0, 8.0)

  during = listed_loads(tab).map(load => kilograms(load))
  expect listed_loads(tab) != before
  expect axle_loads(tab) == [during[0], during[1..3].sum(), during[3..].sum(), during.sum()].map(kg)
  tab.press("escape")
  expect listed_loads(tab) == before
}

test "with a tolerance, each entry has its load at worst too" {
  tab = open_tab("/")
  set_supports(tab, "3.5", "57.5")
  set_tolerances(tab)
  expect rows(tab)
    == alike(1, 1, "Steering 7,708 kg 7,751 kg")
      + alike(2, 3, "Drive 9,988 kg 10,194 kg")
      + alike(4, 7, "Trailer 5,529 kg 5,615 kg")

  for (weight, balance) in [("1", ""), ("", "0.01")] {
    set_tolerances(tab, weight: weight, balance: balance)
    expect tab.texts(css("#axle-list th")) == ["Axle", "Group", "Load", "At worst"]
  }

  set_tolerances(tab, weight: "", balance: "")
  expect tab.texts(css("#axle-list th")) == ["Axle", "Group", "Load"]
}

test "a route is Open only while its limit for each axle covers the figure at worst" {
  tab = open_tab("/")
  set_supports(tab, "3.5", "57.5")
  set_tolerances(tab)
  for button in ["Edit Coast road", "Remove bridge 2", "Apply"] { tab.click(button) }
  for (limit, expected) in [("10,194", "Open"), ("10,193", "Weigh first")] {
    tab.click("Edit Coast road")
    enter(tab, "Each axle", limit)
    expect verdicts(tab)[0] == expected and rows(tab)[1] == "2 Drive 9,988 kg 10,194 kg"
  }
}

test "a phone has a line for each of 72 axles, and cuts none off" {
  tab = open_tab("/")
  set_axles(tab, 24, 24, 24)
  set_supports(tab, "3.3", "60.4")
  set_tolerances(tab)
  tab.resize(320, 640)
  expect_whole_list(tab, 72)
}

test "a phone shows the heaviest blade's figures without scrolling sideways" {
  tab = open_tab("/")
  tab.click("Edit blade")
  enter(tab, "Weight", "900,000")
  set_tolerances(tab, weight: "100,000")
  tab.resize(320, 640)
  expect kilograms(listed_loads(tab)[1]) > 100_000
  expect_whole_list(tab, 7)
}

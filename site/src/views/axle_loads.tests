import test_tabs { css, open_tab }
import ../helpers { axle_loads, enter, pick_route, set_tolerances }

with test_tabs

test "the gauges go by the lowest limit of all, or by the route that's picked" {
  tab = open_tab("/")
  expect tab.texts(css(".reading small"))[..5] == [
    "1,853 kg under the limit for Forest road",
    "147 kg more than its minimum",
    "2,387 kg over the limit for Valley lanes",
    "766 kg over the limit for Moor pass",
    "2,200 kg under the limit for Valley lanes",
  ]

  pick_route(tab, "Forest road")
  expect tab.texts(css("[data-part=drive] small")) == ["413 kg under the limit for Forest road"]
  expect tab.texts(css("[data-part=whole] small"))[0] == "No limit entered"
  expect tab.count(css(".reading .failing")) == 0
  tab.click("Show all routes")
  expect tab.count(css(".reading .failing")) == 2
}

test "a gauge's bar turns red at the limit's tick, and is as long as the load" {
  tab = open_tab("/")
  pick_route(tab, "Valley lanes")
  whole = tab.bounding_box(css("[data-part=drive] .excess"))
  borne = tab.bounding_box(css("[data-part=drive] .borne"))
  tick = tab.bounding_box(css("[data-part=drive] .tick"))
  expect (borne.width - whole.width * 17_000.0 / 19_387.0).abs() < 1.0
  expect (borne.x + borne.width - tick.x - tick.width / 2.0).abs() < 1.0
}

test "each gauge adds its range, and its notes go by the worse end" {
  tab = open_tab("/")
  set_tolerances(tab)
  expect axle_loads(tab) == ["7,647 kg", "19,387 kg", "22,766 kg", "49,800 kg"]
  expect tab.texts(css(".range"))
    == ["7,606 to 7,689 kg", "18,986 to 19,792 kg", "22,409 to 23,129 kg", "49,300 to 50,300 kg"]
  expect tab.texts(css(".gauge ~ small")) == [
    "1,811 kg under the limit for Forest road, at worst",
    "106 kg more than its minimum, at worst",
    "2,792 kg over the limit for Valley lanes, at worst",
    "1,129 kg over the limit for Moor pass, at worst",
    "1,700 kg under the limit for Valley lanes, at worst",
    "Blade 26,400 + vehicle 23,400 + ballast 0",
  ]
}

test "a note turns red as soon as any possible blade breaks its rule" {
  tab = open_tab("/")
  set_tolerances(tab)
  pick_route(tab, "Forest road")
  expect tab.count(css(".reading .failing")) == 0
  enter(tab, "Rear support in metres", "50.0")
  expect tab.texts(css(".range"))[0].starts_with("7,497 to ")
  expect tab.texts(css(".reading .failing")) == ["3 kg short of its minimum, at worst"]

  // 26,900 × 21.3 ÷ 52.1 = 10,998 kg on the rear support, which leaves the drive group 19,811 kg.
  enter(tab, "Rear support in metres", "55.1")
  expect tab.texts(css(".reading .failing")) == ["11 kg over the limit for Forest road, at worst"]
}

test "a range is drawn to its bar's scale, and stays on the gauge" {
  tab = open_tab("/")
  set_tolerances(tab, weight: "20,000")
  gauge = tab.bounding_box(css("[data-part=whole] .gauge"))
  bar = tab.bounding_box(css("[data-part=whole] .excess"))
  bracket = tab.bounding_box(css("[data-part=whole] .bracket"))
  expect (bracket.x - bar.x - bar.width * 29_800.0 / 49_800.0).abs() < 1.0
  expect (bracket.width - bar.width * 40_000.0 / 49_800.0).abs() < 1.0
  expect bracket.x + bracket.width <= gauge.x + gauge.width
}

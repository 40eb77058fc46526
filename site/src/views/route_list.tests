import test_tabs { css, open_tab }
import ../helpers { axle_loads, enter, pick_route, set_tolerances, verdicts }

with test_tabs

test "each route has its verdict, and the limit that decides it" {
  tab = open_tab("/")
  expect tab.texts(css("#open-count")) == ["2 of 4 routes open"]
  expect verdicts(tab) == ["Open", "Open", "Closed", "Closed"]
  expect tab.texts(css(".route small")) == [
    "Drive group 1,613 kg under at Harbour swing bridge",
    "Drive group 413 kg under at Sawmill bridge",
    "Trailer group 766 kg over at High Tarn arch",
    "Drive group 2,387 kg over at Old Mill bridge",
  ]
}

test "light steering closes a route that the bridges allow, until ballast mends it" {
  tab = open_tab("/")
  enter(tab, "Rear support in metres", "44")
  expect verdicts(tab) == ["Closed", "Closed", "Closed", "Closed"]
  expect tab.texts(css(".route small"))[3] == "The steering axle is too light"
  expect tab.has_text(css(".hazard"), "The steering axle is 129 kg short of its minimum.")
  expect tab.texts(css("[data-part=steer] .failing")) == ["129 kg short of its minimum"]

  tab.type("Ballast blocks", "1")
  expect verdicts(tab) == ["Closed", "Closed", "Closed", "Open"]
  expect tab.count(css(".hazard")) == 0
}

test "the gauges go by the lowest limit of all, or by the route that's picked" {
  tab = open_tab("/")
  expect tab.texts(css(".reading small"))[..5] == [
    "1,853 kg under the limit for Forest road",
    "147 kg more than its minimum",
    "2,387 kg over the limit for Valley lanes",
    "766 kg over the limit for Moor pass",
    "2,200 kg under the limit for Valley lanes",
  ]

  pick_route(tab, "Forest road")
  expect tab.texts(css("[data-part=drive] small")) == ["413 kg under the limit for Forest road"]
  expect tab.texts(css("[data-part=whole] small"))[0] == "No limit entered"
  expect tab.count(css(".reading .failing")) == 0
  tab.click("Show all routes")
  expect tab.count(css(".reading .failing")) == 2
}

test "the table of bridges has each limit, and what's to spare" {
  tab = open_tab("/")
  pick_route(tab, "Moor pass")
  expect tab.texts(css("#bridges td")) == [
    "Quarry overpass",
    "Moor pass",
    "3,853 kg under 11,500 kg",
    "3,613 kg under 23,000 kg",
    "23,234 kg under 46,000 kg",
    "4,200 kg under 54,000 kg",
    "High Tarn arch",
    "Moor pass",
    "no limit",
    "3,613 kg under 23,000 kg",
    "766 kg over 22,000 kg",
    "no limit",
  ]
}

test "a gauge's bar turns red at the limit's tick, and is as long as the load" {
  tab = open_tab("/")
  pick_route(tab, "Valley lanes")
  whole = tab.bounding_box(css("[data-part=drive] .excess"))
  borne = tab.bounding_box(css("[data-part=drive] .borne"))
  tick = tab.bounding_box(css("[data-part=drive] .tick"))
  expect (borne.width - whole.width * 17_000.0 / 19_387.0).abs() < 1.0
  expect (borne.x + borne.width - tick.x - tick.width / 2.0).abs() < 1.0
}

test "a route is Weigh first while its limit is between the data sheet's load and the highest" {
  set_time_limit(120s)
  tab = open_tab("/")
  set_tolerances(tab)
  for button in ["Edit Forest road", "Remove bridge 2", "Apply"] { tab.click(button) }
  for (limit, word, colour, count) in [
    ("19,792", "Open", "passing", 2),
    ("19,791", "Weigh first", "doubtful", 1),
    ("19,387", "Weigh first", "doubtful", 1),
    ("19,386", "Closed", "failing", 1),
  ] {
    tab.click("Edit Forest road")
    enter(tab, "Drive group", limit)
    expect tab.texts(css(".route:nth-child(2) .verdict.{colour}")) == [word]
    expect tab.texts(css("#open-count")) == ["{count} of 4 routes open"]
  }
}

test "with tolerances, each route but a Closed one gives its reason at worst" {
  tab = open_tab("/")
  set_tolerances(tab)
  expect verdicts(tab) == ["Open", "Open", "Closed", "Closed"]
  expect tab.texts(css(".route small"))[1..3] == [
    "Drive group 8 kg under at Sawmill bridge, at worst",
    "Trailer group 766 kg over at High Tarn arch",
  ]

  enter(tab, "Front support in metres", "1.2")
  enter(tab, "Rear support in metres", "61.9")
  tab.type("Ballast blocks", "3")
  expect tab.texts(css(".route small"))[1..3] == [
    "Drive group 388 kg over at Sawmill bridge, at worst",
    "Trailer group 303 kg over at High Tarn arch, at worst",
  ]
}

test "steering that could be too light is warned of, and leaves no route Open" {
  tab = open_tab("/")
  set_tolerances(tab)
  tab.click("Add route")
  enter(tab, "Route name", "Site track")
  enter(tab, "Rear support in metres", "50.0")
  expect axle_loads(tab)[0] == "7,538 kg"
  expect tab.has_text(css(".hazard"), "The steering axle is 3 kg short of its minimum, at worst.")
  expect verdicts(tab) == ["Weigh first", "Weigh first", "Closed", "Closed", "Weigh first"]
  for at in [0, 1, 4] {
    expect tab.texts(css(".route small"))[at] == "The steering axle is too light, at worst"
  }

  expect tab.texts(css("#open-count")) == ["0 of 5 routes open"]
}

test "the table of bridges compares each limit with the highest load, and still shows the limit" {
  tab = open_tab("/")
  set_tolerances(tab)
  pick_route(tab, "Moor pass")
  cells = tab.texts(css("#bridges td"))
  expect cells[5] == "3,700 kg under, at worst limit 54,000 kg"
  expect cells[10] == "1,129 kg over, at worst limit 22,000 kg"
}

test "a picked route that's removed is picked again after Undo, but not after a reload" {
  tab = open_tab("/")
  (subject, picked) = (css("#map-subject"), css(".picked strong"))
  pick_route(tab, "Moor pass")
  tab.click("Remove Moor pass")
  expect tab.texts(subject) == ["All routes, with no ballast"]
  tab.click("Undo")
  expect tab.texts(subject) == ["Moor pass, with no ballast"] and tab.texts(picked) == ["Moor pass"]
  tab.reload()
  expect tab.texts(subject) == ["All routes, with no ballast"] and tab.texts(picked) == []
}

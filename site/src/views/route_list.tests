import test_tabs { css, open_tab }
import ../helpers { axle_loads, enter, pick_route, set_tolerances, verdicts }

with test_tabs

test "each route has its verdict, and the limit that decides it" {
  tab = open_tab("/")
  expect tab.texts(css("#open-count")) == ["2 of 4 routes open"]
  expect verdicts(tab) == ["Open", "Open", "Closed", "Closed"]
  expect tab.texts(css(".route small")) == [
    "Drive group 1,613 kg under at Harbour swing bridge",
    "Drive group 413 kg under at Sawmill bridge",
    "Trailer group 766 kg over at High Tarn arch",
    "Drive group 2,387 kg over at Old Mill bridge",
  ]
}

test "light steering closes a route that the bridges allow, until ballast mends it" {
  tab = open_tab("/")
  enter(tab, "Rear support in metres", "44")
  expect verdicts(tab) == ["Closed", "Closed", "Closed", "Closed"]
  expect tab.texts(css(".route small"))[3] == "The steering axle is too light"
  expect tab.has_text(css(".hazard"), "The steering axle is 129 kg short of its minimum.")
  expect tab.texts(css("[data-part=steer] .failing")) == ["129 kg short of its minimum"]

  tab.type("Ballast blocks", "1")
  expect verdicts(tab) == ["Closed", "Closed", "Closed", "Open"]
  expect tab.count(css(".hazard")) == 0
}

test "a picked route that's removed is picked again after Undo, but not after a reload" {
  tab = open_tab("/")
  (subject, picked) = (css("#map-subject"), css(".picked strong"))
  pick_route(tab, "Moor pass")
  tab.click("Remove Moor pass")
  expect tab.texts(subject) == ["All routes, with no ballast"]
  tab.click("Undo")
  expect tab.texts(subject) == ["Moor pass, with no ballast"] and tab.texts(picked) == ["Moor pass"]
  tab.reload()
  expect tab.texts(subject) == ["All routes, with no ballast"] and tab.texts(picked) == []
}

test "a route is Weigh first while its limit is between the data sheet's load and the highest" {
  set_time_limit(120s)
  tab = open_tab("/")
  set_tolerances(tab)
  for button in ["Edit Forest road", "Remove bridge 2", "Apply"] { tab.click(button) }
  for (limit, word, colour, count) in [
    ("19,792", "Open", "passing", 2),
    ("19,791", "Weigh first", "doubtful", 1),
    ("19,387", "Weigh first", "doubtful", 1),
    ("19,386", "Closed", "failing", 1),
  ] {
    tab.click("Edit Forest road")
    enter(tab, "Drive group", limit)
    expect tab.texts(css(".route:nth-child(2) .verdict.{colour}")) == [word]
    expect tab.texts(css("#open-count")) == ["{count} of 4 routes open"]
  }
}

test "with tolerances, each route but a Closed one gives its reason at worst" {
  tab = open_tab("/")
  set_tolerances(tab)
  expect verdicts(tab) == ["Open", "Open", "Closed", "Closed"]
  expect tab.texts(css(".route small"))[1..3] == [
    "Drive group 8 kg under at Sawmill bridge, at worst",
    "Trailer group 766 kg over at High Tarn arch",
  ]

  enter(tab, "Front support in metres", "1.2")
  enter(tab, "Rear support in metres", "61.9")
  tab.type("Ballast blocks", "3")
  expect tab.texts(css(".route small"))[1..3] == [
    "Drive group 388 kg over at Sawmill bridge, at worst",
    "Trailer group 303 kg over at High Tarn arch, at worst",
  ]
}

test "steering that could be too light is warned of, and leaves no route Open" {
  tab = open_tab("/")
  set_tolerances(tab)
  tab.click("Add route")
  enter(tab, "Route name", "Site track")
  enter(tab, "Rear support in metres", "50.0")
  expect axle_loads(tab)[0] == "7,538 kg"
  expect tab.has_text(css(".hazard"), "The steering axle is 3 kg short of its minimum, at worst.")
  expect verdicts(tab) == ["Weigh first", "Weigh first", "Closed", "Closed", "Weigh first"]
  for at in [0, 1, 4] {
    expect tab.texts(css(".route small"))[at] == "The steering axle is too light, at worst"
  }

  expect tab.texts(css("#open-count")) == ["0 of 5 routes open"]
}

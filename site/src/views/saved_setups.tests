import test_tabs { BrowserTab, css, open_tab }
import ../example
import ../example_file { example_with_routes }
import ../helpers { axle_loads, enter, set_tolerances, supports, verdicts }

with test_tabs

test "saved setups are compared by the routes that they open, with the best first" {
  tab = open_tab("/")
  enter(tab, "Rear support in metres", "59.2")
  tab.type("Ballast blocks", "4")
  tab.type("Setup name", " Three ways ")
  tab.click("Save setup")
  tab.reload()

  expect tab.texts(css("#saved .title strong"))
    == ["Three ways", "Trailer far back", "Trailer tucked in"]
  expect tab.texts(css("#saved .title small"))[0] == "3.0 m and 59.2 m, 1,000 kg on the nose"
  expect tab.texts(css("#saved .opens")) == ["3 of 4", "2 of 4", "1 of 4"]
  expect tab.texts(css("#saved .verdict")).join(" ")
    == "Open Open Open Closed " + "Open Closed Open Closed " + "Closed Closed Closed Open"
  expect tab.texts(css("#saved .axles"))[1] == "7,753 / 20,415 / 21,632 kg"
}

test "a saved setup shows all three verdicts, and only Open counts" {
  tab = open_tab("/")
  set_tolerances(tab)
  enter(tab, "Front support in metres", "1.2")
  enter(tab, "Rear support in metres", "61.9")
  tab.type("Ballast blocks", "3")
  for button in ["Remove Trailer far back", "Remove Trailer tucked in", "Save setup"] {
    tab.click(button)
  }

  expect tab.texts(css("#saved .opens")) == ["1 of 4"]
  expect tab.texts(css("#saved .verdict")) == ["Open", "Weigh first", "Weigh first", "Closed"]
}

test "a route with no limits is counted, and said to have none, on screen and on paper" {
  tab = open_tab("/")
  tab.click("Add route")
  tab.type("Route name", "Site track")
  if each(false, true) { tab.click("Remove bridge 1") }
  tab.click("Apply")
  note = "Site track has no limits, so nothing on it has been checked."
  expect verdicts(tab)[4] == "Open"
  expect tab.texts(css("#saved .opens")) == ["3 of 5", "2 of 5"]
  expect tab.texts(css("#saved th"))[5..7] == ["Valley lanes", "Site track (no limits)"]
  expect tab.texts(css("#saved .unchecked")) == [note]

  tab.set_printing(true)
  expect tab.texts(css("#saved .opened"))[0] == "Coast road, Moor pass, Site track (no limits)"
  expect tab.texts(css("#saved .unchecked")) == [note]
}

test "using a setup brings back its supports and its ballast" {
  tab = open_tab("/")
  tab.click("Use Trailer tucked in")
  expect supports(tab) == ("1.0", "46.0")
  expect axle_loads(tab)[3] == "50,300 kg"
  expect tab.is_disabled("Use Trailer tucked in")
}

test "a setup can't be saved twice, and a name that's reused overwrites nothing" {
  tab = open_tab("/")
  tab.click("Save setup")
  expect tab.is_disabled("Save setup") and tab.is_visible("Saved as “Setup 3”")
  enter(tab, "Setup name", "Setup 3")
  expect tab.count(css("#saved .title")) == 3

  tab.click("Rear support towards the tip")
  tab.click("Save setup")
  expect tab.is_visible("Saved as “Setup 3 (2)”") and tab.count(css("#saved .title")) == 4
}

test "with no blocks, a different mount is still a different setup" {
  tab = open_tab("/")
  tab.click("Save setup")
  tab.click("Deck")
  tab.click("Save setup")
  expect tab.is_enabled("Use Setup 3") and tab.is_disabled("Use Setup 4")
}

test "with no saved setups, the table says what it's for" {
  tab = open_tab("/")
  tab.click("Remove Trailer far back")
  expect tab.texts(css("#saved .title strong")) == ["Trailer tucked in"]
  tab.click("Remove Trailer tucked in")
  expect tab.is_visible("Save a few setups to compare the routes that they open.")
}

// The example with this many routes, whose names are `stem` and a number.
fn open_with_routes(count: Int, stem: Str) -> BrowserTab {
  routes =
    List.filled_by(count, at => Route { ..example.routes[at % 4], name: "{stem}{6300 + at}" })
  tab = open_tab("/")
  tab.store(:unsent, "job", example_with_routes(routes))
  tab
}

test "with 12 routes, their names are whole and Use is in view" {
  tab = open_with_routes(12, "Diversion via B")
  tab.resize(1280, 720)
  expect not tab.overflows_horizontally(css("#saved th"))
  use = tab.bounding_box("Use Trailer far back")
  expect use.x + use.width < 1250.0
}

test "neither table cuts off any name, on any screen" {
  set_time_limit(120s)
  stem = each("The long way round by the coast and over the moor, via B", "W".repeat(56))
  tab = open_with_routes(each(2, 30), stem)
  for width in [360, 800, 1280, 1920] {
    tab.resize(width, 720)
    expect not tab.overflows_horizontally(css("#bridges td"))
    expect not tab.overflows_horizontally(css("html, #saved th, #saved td"))
  }
}

test "on a laptop, each setup's name and Use stay in view however the routes are scrolled" {
  set_time_limit(120s)
  tab = open_with_routes(each(12, 30), "Diversion via B")
  for width in [1024, 1280, 1440] {
    tab.resize(width, 720)
    for distance in [-9000.0, 300.0, 9000.0] {
      tab.scroll_by(css("#saved .title strong", text: "Trailer far back"), distance, 0.0)
      panel = tab.bounding_box(css("#saved"))
      boxes = tab.bounding_boxes(css("#saved .title, #saved .actions button"))
      expect boxes.size == 6
      expect boxes.all(box => panel.x <= box.x and box.x + box.width <= panel.x + panel.width)
    }

    // The last column that scrolls has come out from under the buttons.
    loads = tab.bounding_boxes(css("#saved .axles"))[0]
    expect loads.x + loads.width <= tab.bounding_boxes(css("#saved .actions"))[0].x
  }
}

import test_tabs { BrowserTab, css, open_tab }
import ../helpers { pick_route, place_on_map, set_tolerances, supports, verdicts }

with test_tabs

fn point_to(tab: BrowserTab, front: F64, rear: F64) {
  (x, y) = place_on_map(tab, front, rear)
  tab.point_at(css(".plot"), x, y)
}

// The parts of one shade that are in the row for a front support at 3.0 m.
fn shaded_row(tab: BrowserTab, opens: Int) -> List<Text> {
  row_of(tab, `.shade[data-opens="` + "{opens}" + `"]`)
}

fn row_of(tab: BrowserTab, selector: Str) -> List<Text> {
  path = tab.attribute(css(selector), "d") else panic("no shade")
  path.split('Z').list().filter(part => part.contains(" 30H")).map(part => Text(part))
}

test "the shading changes just where a route opens or closes" {
  // The steering is heavy enough from 48.5 m, and the coast road opens there too. The forest road
  // closes at 57.3 m, and the moor pass opens at 59.0 m.
  tab = open_tab("/")
  expect shaded_row(tab, 2) == ["M485 30H506V31H485", "M530 30H573V31H530", "M590 30H621V31H590"]
  expect shaded_row(tab, 1) == ["M573 30H590V31H573"]
  expect shaded_row(tab, 3) == []

  pick_route(tab, "Moor pass")
  expect shaded_row(tab, 1) == ["M590 30H621V31H590"]
}

test "the shading follows the ballast" {
  tab = open_tab("/")
  pick_route(tab, "Valley lanes")
  expect tab.is_visible("No position works with this ballast.")
  tab.type("Ballast blocks", "1")
  expect not tab.is_visible("No position works with this ballast.")
  expect shaded_row(tab, 1) == ["M420 30H453V31H420"]
  expect tab.texts(css("#map-subject")) == ["Valley lanes, with 250 kg on the nose"]
}

test "the shading is drawn where the axes say" {
  // The moor pass needs the front support at 1.1 m or more, and the rear at 57.4 m or more.
  tab = open_tab("/")
  pick_route(tab, "Moor pass")
  (plot, shade) = (tab.bounding_box(css(".plot")), tab.bounding_box(css("path.shade")))
  expect (shade.y - plot.y).abs() < 1.0
  expect (shade.height - plot.height * 30.0 / 38.0).abs() < 1.0
  expect (shade.x - plot.x - plot.width * 154.0 / 201.0).abs() < 1.0
}

test "a picked route's Weigh first positions are marked, with a key" {
  tab = open_tab("/")
  pick_route(tab, "Forest road")
  expect tab.count(css(".to-weigh")) == 0
  set_tolerances(tab)
  expect row_of(tab, "path.to-weigh") == ["M485 30H502V31H485", "M551 30H573V31H551"]
  expect tab.texts(css(".legend small:has(.to-weigh)")) == ["Weigh first"]
  tab.click("Show all routes")
  expect tab.count(css(".to-weigh")) == 0
}

test "the map says that no position works only where it has nothing to mark" {
  tab = open_tab("/")
  set_tolerances(tab, weight: "3,000")
  pick_route(tab, "Valley lanes")
  expect tab.texts(css(".nothing")) == ["No position works with this ballast, at worst."]
  tab.type("Ballast blocks", "1")
  expect shaded_row(tab, 1) == [] and row_of(tab, "path.to-weigh") == ["M420 30H453V31H420"]
  expect tab.count(css(".nothing")) == 0
}

test "dragging on the map moves both supports, and the dot stays under the pointer" {
  tab = open_tab("/")
  tab.resize(1440, 1000)
  point_to(tab, 3.5, 45.0)
  tab.pointer_down()
  point_to(tab, 1.0, 60.0)
  tab.pointer_up()
  point_to(tab, 3.5, 45.0)
  expect supports(tab) == ("1.0", "60.0")

  (plot, dot) = (tab.bounding_box(css(".plot")), tab.bounding_box(css(".here")))
  tab.point_at(css(".plot"), dot.x + dot.width / 2.0 - plot.x, dot.y + dot.height / 2.0 - plot.y)
  tab.pointer_down()
  expect supports(tab) == ("1.0", "60.0")
  point_to(tab, 1.8, 52.5)
  expect supports(tab) == ("1.7", "53.0")
  tab.press("escape")
  tab.pointer_up()
  expect supports(tab) == ("1.0", "60.0")
}

test "the best setup opens three routes, or the one that's picked" {
  tab = open_tab("/")
  tab.click("Find best setup")
  expect verdicts(tab) == ["Open", "Open", "Open", "Closed"]
  expect tab.is_visible("This opens Coast road, Forest road, Moor pass, with 750 kg on the nose.")

  pick_route(tab, "Valley lanes")
  tab.click("Find best setup")
  expect verdicts(tab)[3] == "Open"
  expect tab.texts(css("#ballast")) == ["1 block, 250 kg"]
}

test "with tolerances, the shading and the best setup go by the routes that are Open" {
  tab = open_tab("/")
  set_tolerances(tab)
  pick_route(tab, "Forest road")
  expect shaded_row(tab, 1) == ["M502 30H506V31H502", "M530 30H551V31H530"]

  tab.click("Show all routes")
  tab.click("Find best setup")
  expect tab.texts(css("#ballast, #open-count")) == ["0 blocks, 0 kg", "2 of 4 routes open"]

  set_tolerances(tab, weight: "", balance: "0.10")
  tab.click("Find best setup")
  expect tab.texts(css("#ballast, #open-count")) == ["4 blocks, 1,000 kg", "3 of 4 routes open"]
  expect tab.texts(css("#map-subject")) == ["All routes, with 1,000 kg on the nose"]
}

test "if no setup opens a route within the tolerances, the search says so and moves nothing" {
  tab = open_tab("/")
  for name in ["Coast road", "Forest road", "Moor pass"] { tab.click("Remove {name}") }
  set_tolerances(tab, weight: "3,000")
  before = tab.stored(:unsent, "job")
  tab.click("Find best setup")
  expect tab.is_visible("No setup opens a route within the tolerances.")

  pick_route(tab, "Valley lanes")
  tab.click("Find best setup")
  expect tab.is_visible("No setup opens Valley lanes within the tolerances.")
  expect supports(tab) == ("3.0", "55.0") and tab.stored(:unsent, "job") == before
}

// The page as it's laid out for paper, in one long piece. test/sheets.mjs splits it into sheets.
import test_tabs { BrowserTab, css, open_tab }
import ./example_file { example_with_routes, patched }
import ./helpers {
  axle_loads, enter, expect_whole_list, pick_route, set_axles, set_supports, set_tolerances,
  verdicts,
}
import ./printer { Printer }
import ./route { Bridge, Route }

with test_tabs

// An upright A4 sheet with margins of 1 cm, in pixels.
const sheet_width = 718

fn put_on_paper(tab: BrowserTab) {
  tab.resize(sheet_width, 1047)
  tab.set_printing(true)
}

// Nothing runs off the sheet, and no cell of a table cuts off or crushes what's in it.
fn expect_to_fit(tab: BrowserTab) {
  expect not tab.overflows_horizontally(css("html, .panel, td"))
  expect tab.bounding_boxes(css("table")).all(box => box.x + box.width <= F64(sheet_width))
  expect tab.bounding_boxes(css("#saved .title")).all(box => box.width >= 120.0)
  expect tab.bounding_boxes(css("#bridges td")).all(box => box.width >= 80.0)
}

test "a printout has the setup, the loads, the verdicts and every limit" {
  tab = open_tab("/")
  figures = css(".route small, .reading small, #bridges td, #saved .axles, .sum")
  on_screen = tab.texts(figures)
  expect not tab.is_visible(css("#saved .opened, .particulars"))
  put_on_paper(tab)

  expect tab.texts(css(".particulars div")) == [
    "Blade 78.0 m · 26,400 kg",
    "Vehicle 1 + 2 + 4 axles",
    "Front support 3.0 m from the root",
    "Rear support 55.0 m from the root",
    "Ballast 0 blocks, no ballast",
  ]
  expect axle_loads(tab) == ["7,647 kg", "19,387 kg", "22,766 kg", "49,800 kg"]
  expect verdicts(tab) == ["Open", "Open", "Closed", "Closed"]
  expect tab.texts(figures) == on_screen and on_screen.size == 66
  expect tab.texts(css("#saved th")) == ["Setup", "Routes open", "Steering / drive / trailer"]
  expect tab.texts(css("#saved .opened")) == ["Coast road, Moor pass", "Valley lanes"]
  expect tab.is_visible(css(".plot svg")) and tab.is_visible(css(".legend"))
  expect_to_fit(tab)
}

test "a printout has no controls or hints, and still says where the ballast is" {
  tab = open_tab("/")
  tab.click("Use Trailer tucked in")
  if each(false, true) { pick_route(tab, "Moor pass") }

  // A route's row and a column's heading take clicks, but are drawn as plain words.
  controls = css("button:not(.pick, th button), input, select, th svg, .handle svg")
  hints = ["Drag the", "Slide the", "Pick a route", "Show all routes"]
  expect tab.is_visible(controls) and hints.count(hint => tab.has_text(css("main"), hint)) == 3
  put_on_paper(tab)
  expect not tab.is_visible(controls) and not hints.any(hint => tab.has_text(css("main"), hint))
  expect tab.texts(css(".particulars dd"))[2..]
    == ["1.0 m from the root", "46.0 m from the root", "2 blocks, 500 kg on the nose"]
}

test "a printout has space between the routes that are open and the loads beside them" {
  tab = open_tab("/")
  put_on_paper(tab)
  opened = tab.bounding_boxes(css("#saved .opened"))[0]
  expect tab.bounding_boxes(css("#saved .axles"))[0].x - opened.x - opened.width >= 32.0
}

test "a printout keeps the warning about a hazard" {
  tab = open_tab("/")
  enter(tab, "Rear support in metres", "44")
  put_on_paper(tab)
  expect tab.has_text(css(".hazard"), "The steering axle is 129 kg short of its minimum.")
}

test "a printout has the tolerances, the ranges, and the Weigh first routes apart" {
  tab = open_tab("/")
  set_tolerances(tab)
  enter(tab, "Front support in metres", "1.2")
  enter(tab, "Rear support in metres", "61.9")
  tab.type("Ballast blocks", "3")
  for button in ["Remove Trailer far back", "Remove Trailer tucked in", "Save setup"] {
    tab.click(button)
  }

  figures = css(".reading small, .route small, #bridges td, #extremes td")
  on_screen = tab.texts(figures)
  put_on_paper(tab)

  expect tab.texts(css(".particulars dd"))[0] == "78.0 m · 26,400 kg ± 500 kg · balance ± 0.3 m"
  expect tab.texts(figures) == on_screen and on_screen.has("50,050 to 51,050 kg")
  expect tab.texts(css("#saved .opened")) == ["Open: Coast road"]
  expect tab.texts(css("#saved .unweighed")) == ["Weigh first: Forest road, Moor pass"]
  expect_to_fit(tab)
}

test "a saved setup has a list of Open or Weigh first routes only if it has such a route" {
  tab = open_tab("/")
  set_tolerances(tab)
  for rear in ["50.0", "44.0"] {
    enter(tab, "Rear support in metres", rear)
    tab.click("Save setup")
  }

  put_on_paper(tab)
  for (name, expected) in [
    ("Setup 3", "0 of 4 Weigh first: Coast road, Forest road"),
    ("Setup 4", "0 of 4"),
    ("Trailer far back", "2 of 4 Open: Coast road, Moor pass"),
  ] {
    row = tab.texts(css("#saved .title strong")).find(name) else panic("it should be listed")
    expect tab.texts(css("#saved td:has(.opens)"))[row] == expected
  }
}

test "a printout has both figures for every axle, even with 24 in each group" {
  set_time_limit(120s)
  tab = open_tab("/")
  (steer, drive, trailer, front, rear) = each((1, 2, 4, "3.5", "57.5"), (24, 24, 24, "3.3", "60.4"))
  set_axles(tab, steer, drive, trailer)
  set_supports(tab, front, rear)
  set_tolerances(tab)
  on_screen = tab.texts(css("#axle-list td"))
  put_on_paper(tab)

  count = steer + drive + trailer
  expect tab.texts(css("#axle-list td")) == on_screen and on_screen.size == 4 * count
  expect_whole_list(tab, count)
  expect_to_fit(tab)
}

test "a printout of a large job loses no route and no bridge" {
  set_time_limit(120s)

  // The saved setups weigh 49,800 and 50,300 kg, so one opens the last four and one the last two.
  routes = List.filled_by(14, number => Route {
    name: "Road {number}",
    bridges: List.filled(8, Bridge {
      name: "Llanfairpwllgwyngyllgogerychwyrndrobwllllantysiliogogogoch",
      per_axle: 1_000_000,
      whole: 47_300 + 250 * number,
    }),
  })

  tab = open_tab("/")
  tab.store(:unsent, "job", example_with_routes(routes))
  put_on_paper(tab)

  expect verdicts(tab).size == 14
  expect tab.count(css("#bridges td small")) == 14 * 8 * 4
  expect_to_fit(tab)
  expect tab.texts(css("#saved .opened"))
    == ["Road 10, Road 11, Road 12, Road 13", "Road 12, Road 13"]
}

test "a printout with tolerances fits the sheet with many bridges and the heaviest blade" {
  set_time_limit(120s)
  strong = Bridge { name: "Ford", per_axle: 1_000_000, whole: 1_000_000 }
  routes =
    List.filled_by(14, number => Route { name: "Road {number}", bridges: List.filled(8, strong) })
  kept = patched(example_with_routes(routes), "26400", "900000")
  tab = open_tab("/")
  tab.store(:unsent, "job", kept)
  set_tolerances(tab, weight: "100,000")
  put_on_paper(tab)

  expect verdicts(tab) == List.filled(14, Text("Weigh first"))
  expect tab.count(css("#bridges td small")) == 14 * 8 * 4
  expect_to_fit(tab)
}

test "no menu or message covers the printout" {
  tab = open_tab("/")
  tab.click("Find best setup")
  tab.click("More")
  expect tab.is_visible(css(".toast")) and tab.is_visible("Print")
  tab.set_printing(true)
  expect not tab.is_visible(css(".toast"))
  expect not tab.is_visible("Print")
}

type FakePrinter {}

FakePrinter is Printer {
  fn print(self) {}
}

test "the menu's Print asks for one printout" with Printer = FakePrinter {} {
  tab = open_tab("/")
  tab.click("More")
  expect Printer.print.calls.size == 0
  tab.click("Print")
  expect Printer.print.calls.size == 1
}

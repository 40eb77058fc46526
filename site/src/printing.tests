// The page as it's laid out for paper. A test can't split it into sheets.
import json
import test_tabs { BrowserTab, css, open_tab }
import ./example
import ./job { Job }
import ./printer { Printer }
import ./reading { axle_loads, enter, supports, verdicts }
import ./route { Bridge, Route }

with test_tabs

// An upright A4 sheet with margins of 1 cm, in pixels.
const sheet_width = 718

fn put_on_paper(tab: BrowserTab) {
  tab.resize(sheet_width, 1047)
  tab.set_printing(true)
}

// Nothing runs off the sheet, and no cell of a table cuts off or crushes what's in it.
fn expect_to_fit(tab: BrowserTab) {
  expect not tab.overflows_horizontally(css("html, .panel, td"))
  expect tab.bounding_boxes(css("table")).all(box => box.x + box.width <= F64(sheet_width))
  expect tab.bounding_boxes(css("#saved .title")).all(box => box.width >= 120.0)
  expect tab.bounding_boxes(css("#bridges td")).all(box => box.width >= 80.0)
}

test "a printout has the setup, the loads, the verdicts and every limit" {
  tab = open_tab("/")
  figures = css(".route small, .reading small, #bridges td, #saved .axles, .sum")
  on_screen = tab.texts(figures)
  expect not tab.is_visible(css("#saved .opened"))
  put_on_paper(tab)

  expect supports(tab) == ("3.0", "55.0")
  expect axle_loads(tab) == ["7,647 kg", "19,387 kg", "22,766 kg", "49,800 kg"]
  expect verdicts(tab) == ["Open", "Open", "Closed", "Closed"]
  expect tab.texts(figures) == on_screen and on_screen.size == 66
  expect tab.texts(css("#saved th")) == ["Setup", "Routes open", "Steering / drive / trailer"]
  expect tab.texts(css("#saved .opened")) == ["Coast road, Moor pass", "Valley lanes"]
  expect tab.is_visible(css(".plot svg")) and tab.is_visible(css(".legend"))
  expect_to_fit(tab)
}

test "a printout keeps the warning about a hazard" {
  tab = open_tab("/")
  enter(tab, "Rear support in metres", "44")
  put_on_paper(tab)
  expect tab.has_text(css(".hazard"), "The steering axle is 129 kg short of its minimum.")
}

test "a printout of a large job loses no route and no bridge" {
  set_time_limit(120s)

  // The saved setups weigh 49,800 and 50,300 kg, so one opens the last four and one the last two.
  routes = List.filled_by(14, number => Route {
    name: "Road {number}",
    bridges: List.filled(8, Bridge {
      name: "Llanfairpwllgwyngyllgogerychwyrndrobwllllantysiliogogogoch",
      per_axle: 1_000_000,
      whole: 47_300 + 250 * number,
    }),
  })

  tab = open_tab("/")
  tab.store(:unsent, "job", json.encode(Job { ..example.first_job(), routes }))
  put_on_paper(tab)

  expect verdicts(tab).size == 14
  expect tab.count(css("#bridges td small")) == 14 * 8 * 4
  expect_to_fit(tab)
  expect tab.texts(css("#saved .opened"))
    == ["Road 10, Road 11, Road 12, Road 13", "Road 12, Road 13"]
}

test "no menu or message covers the printout" {
  tab = open_tab("/")
  tab.click("Find best setup")
  tab.click("More")
  expect tab.is_visible(css(".toast")) and tab.is_visible("Print")
  tab.set_printing(true)
  expect not tab.is_visible(css(".toast"))
  expect not tab.is_visible("Print")
}

type FakePrinter {}

FakePrinter is Printer {
  fn print(self) {}
}

test "the menu's Print asks for one printout" with Printer = FakePrinter {} {
  tab = open_tab("/")
  tab.click("More")
  expect Printer.print.calls.size == 0
  tab.click("Print")
  expect Printer.print.calls.size == 1
}

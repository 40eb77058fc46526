// What the page tests share.
import test_tabs { BrowserTab, css }

pub fn enter(tab: BrowserTab, field: Str, text: Str) {
  tab.type(field, text)
  tab.press("enter")
}

pub fn supports(tab: BrowserTab) -> (Text, Text) {
  (tab.value("Front support in metres"), tab.value("Rear support in metres"))
}

// The steering, drive and trailer groups, and then the total.
pub fn axle_loads(tab: BrowserTab) -> List<Text> { tab.texts(css(".reading .load")) }

// The loads under "Axle by axle", from front to back.
pub fn listed_loads(tab: BrowserTab) -> List<Text> { tab.texts(css("#axle-list td:nth-child(3)")) }

pub fn kilograms(shown: Str) -> Int {
  shown.replace(",", "").replace(" kg", "").to_int() else panic("it should be a weight")
}

pub fn verdicts(tab: BrowserTab) -> List<Text> { tab.texts(css(".route .verdict")) }

pub fn pick_route(tab: BrowserTab, name: Str) { tab.click(css(".route strong", text: name)) }

pub fn set_supports(tab: BrowserTab, front: Str, rear: Str) {
  enter(tab, "Front support in metres", front)
  enter(tab, "Rear support in metres", rear)
}

pub fn set_axles(tab: BrowserTab, steer: Int, drive: Int, trailer: Int) {
  tab.click("Edit vehicle")
  tab.type("Steering axles", "{steer}")
  tab.type("Drive axles", "{drive}")
  tab.type("Trailer axles", "{trailer}")
  tab.click("Apply")
}

pub fn set_tolerances(tab: BrowserTab, weight: Str = "500", balance: Str = "0.30") {
  tab.click("Edit blade")
  tab.type("Weight tolerance", weight)
  tab.type("Balance tolerance", balance)
  tab.click("Apply")
}

// Each axle has a single line inside the list's panel, with nothing cut off or scrolled away.
pub fn expect_whole_list(tab: BrowserTab, count: Int) {
  panel = tab.bounding_box(css("#axle-list"))
  lines = tab.bounding_boxes(css("#axle-list tbody tr"))
  expect lines.size == count and lines.all(line => 16.0 <= line.height <= 48.0)
  expect lines.all(line => line.y + line.height <= panel.y + panel.height)
  expect not tab.overflows_horizontally(css("html, #axle-list, #axle-list :is(.entries, th, td)"))
}

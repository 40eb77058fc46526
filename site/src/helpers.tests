// What the page tests share: ways to read the page, and then ways to use it.
import test_tabs { BrowserTab, css }

pub fn supports(tab: BrowserTab) -> (Text, Text) {
  (tab.value("Front support in metres"), tab.value("Rear support in metres"))
}

// The steering, drive and trailer groups, and then the total.
pub fn axle_loads(tab: BrowserTab) -> List<Text> { tab.texts(css(".reading .load")) }

// The loads under "Axle by axle", from front to back.
pub fn listed_loads(tab: BrowserTab) -> List<Text> { tab.texts(css("#axle-list td:nth-child(3)")) }

pub fn kilograms(shown: Str) -> Int {
  shown.replace(",", "").replace(" kg", "").to_int() else panic("it should be a weight")
}

pub fn verdicts(tab: BrowserTab) -> List<Text> { tab.texts(css(".route .verdict")) }

// What the blade's form has for its two tolerances.
pub fn tolerances(tab: BrowserTab) -> (Text, Text) {
  tab.click("Edit blade")
  shown = (tab.value("Weight tolerance"), tab.value("Balance tolerance"))
  tab.click("Cancel")
  shown
}

// The page is asking whether to replace the job.
pub fn is_asking(tab: BrowserTab) -> Bool { tab.is_visible("Keep my job") }

pub fn question(tab: BrowserTab) -> Text { tab.texts(css("dialog")).join(" ") }

// The newest is first.
pub fn message(tab: BrowserTab) -> Text {
  (tab.texts(css(".toast")).first() else panic("no message")).replace(" ×", "")
}

// Where a position is on the example's map, which has 201 marks across from 42.0 m, and 38 up from
// 0.3 m.
pub fn place_on_map(tab: BrowserTab, front: F64, rear: F64) -> (F64, F64) {
  map = tab.bounding_box(css(".plot"))
  ((rear - 41.95) / 20.1 * map.width, (4.05 - front) / 3.8 * map.height)
}

pub fn enter(tab: BrowserTab, field: Str, text: Str) {
  tab.type(field, text)
  tab.press("enter")
}

pub fn pick_route(tab: BrowserTab, name: Str) { tab.click(css(".route strong", text: name)) }

pub fn set_supports(tab: BrowserTab, front: Str, rear: Str) {
  enter(tab, "Front support in metres", front)
  enter(tab, "Rear support in metres", rear)
}

// Types each text in the field with that label, and applies the form.
pub fn change_vehicle(tab: BrowserTab, entries: [(Str, Str)]) {
  tab.click("Edit vehicle")
  for (field, text) in entries { tab.type(field, text) }
  tab.click("Apply")
}

pub fn set_axles(tab: BrowserTab, steer: Int, drive: Int, trailer: Int) {
  change_vehicle(tab, [
    ("Steering axles", "{steer}"),
    ("Drive axles", "{drive}"),
    ("Trailer axles", "{trailer}"),
  ])
}

pub fn set_tolerances(tab: BrowserTab, weight: Str = "500", balance: Str = "0.30") {
  tab.click("Edit blade")
  tab.type("Weight tolerance", weight)
  tab.type("Balance tolerance", balance)
  tab.click("Apply")
}

pub fn download(tab: BrowserTab) {
  tab.click("More")
  tab.click("Download this job")
}

pub fn open_text(tab: BrowserTab, text: Str) {
  tab.add_file("job.json", "application/json", text.bytes)
  tab.type("Open a job", "job.json")
}

pub fn go_back_to_example(tab: BrowserTab) {
  tab.click("More")
  tab.click("Go back to the example")
}

// Each axle has a single line inside the list's panel, with nothing cut off or scrolled away.
pub fn expect_whole_list(tab: BrowserTab, count: Int) {
  panel = tab.bounding_box(css("#axle-list"))
  lines = tab.bounding_boxes(css("#axle-list tbody tr"))
  expect lines.size == count and lines.all(line => 16.0 <= line.height <= 48.0)
  expect lines.all(line => line.y + line.height <= panel.y + panel.height)
  expect not tab.overflows_horizontally(css("html, #axle-list, #axle-list :is(.entries, th, td)"))
}

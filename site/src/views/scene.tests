import test_tabs { BrowserTab, css, open_tab }
import ../helpers { supports }

with test_tabs

// The example is drawn at 15 of the picture's 1400 units to a metre.
fn pull_trailer(tab: BrowserTab, distance: F64) {
  scene = tab.bounding_box(css(".scene"))
  handle = tab.bounding_box("Rear support")
  (x, y) = (handle.x - scene.x + 20.0, handle.y - scene.y + 60.0)
  tab.point_at(css(".scene"), x, y)
  tab.pointer_down()
  tab.point_at(css(".scene"), x + distance * 15.0 * scene.width / 1400.0, y)
}

test "the picture shows the supports, the arms, the loads and the ballast" {
  tab = open_tab("/")
  tab.type("Ballast blocks", "4")
  tab.click("Deck")
  expect tab.count(css(`.clamp[transform="translate(3 0)"]`)) == 1
  expect tab.count(css(`.clamp[transform="translate(55 0)"]`)) == 1
  expect tab.texts(css(".measure"))
    == ["21.6 m to the balance point", "30.4 m to the rear support", "23.0 m overhang"]
  expect tab.texts(css(".weight")) == ["8,272 kg", "19,762 kg", "22,766 kg"]
  expect tab.count(css(".wheel")) == 7
  expect tab.count(css(".block")) == 4 and tab.count(css(".block[data-mount=deck]")) == 4
}

test "the trailer follows a drag, as far as its zone goes" {
  tab = open_tab("/")
  pull_trailer(tab, -10.0)
  expect supports(tab) == ("3.0", "45.0")
  tab.pointer_up()
  pull_trailer(tab, -20.0)
  tab.pointer_up()
  tab.point_at(css(".scene"), 900.0, 100.0)
  tab.reload()
  expect supports(tab) == ("3.0", "42.0")
}

test "Escape puts a dragged support back, and ends the drag" {
  tab = open_tab("/")
  pull_trailer(tab, -10.0)
  tab.press("escape")
  tab.point_at(css(".scene"), 500.0, 100.0)
  tab.pointer_up()
  expect supports(tab) == ("3.0", "55.0")
}

test "the keys move a support" {
  tab = open_tab("/")
  tab.press_in("Rear support", "shift+right")
  tab.press("left")
  tab.press_in("Front support", "home")
  expect supports(tab) == ("0.3", "55.9")
}

test "a support at the end of a zone is drawn at the end of that zone" {
  tab = open_tab("/")
  tab.press_in("Rear support", "end")
  zone = tab.bounding_box(css(".zone[d^='M53.00']"))
  handle = tab.bounding_box("Rear support")
  expect (zone.x + zone.width - handle.x - handle.width / 2.0).abs() < 2.0
  expect tab.count(css(".zone")) == 4
  expect tab.count(css(".balance[transform^='translate(24.6 ']")) == 1
}

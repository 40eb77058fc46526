import test_tabs { css, open_tab }
import ./reading { axle_loads, enter, supports }

with test_tabs

test "the first visit shows the example's loads, and their sum" {
  tab = open_tab("/")
  expect supports(tab) == ("3.0", "55.0")
  expect axle_loads(tab) == ["7,647 kg", "19,387 kg", "22,766 kg", "49,800 kg"]
  expect tab.texts(css("#makeup")) == ["Blade 26,400 + vehicle 23,400 + ballast 0"]
}

test "a change is there after a reload, and in another tab" {
  (tab, other) = (open_tab("/"), open_tab("/"))
  enter(tab, "Rear support in metres", "48")
  tab.reload()
  expect supports(tab) == ("3.0", "48.0")
  expect supports(other) == ("3.0", "48.0")
}

test "the page still works when the browser can't save" {
  tab = open_tab("/")
  tab.set_storage_full(true)
  enter(tab, "Rear support in metres", "48")
  expect axle_loads(tab)[2] == "24,472 kg"
}

test "the page fits a phone, a tablet and a laptop" {
  tab = open_tab("/")
  for width in [360, 800, 1280] {
    tab.resize(width, 800)
    expect not tab.overflows_horizontally(css("html"))
    trailer = tab.bounding_box("Rear support")
    expect trailer.x + trailer.width < F64(width)
  }
}

test "the example isn't passed off as a saved job that couldn't be read" {
  tab = open_tab("/")
  tab.store(:local, "job", "damaged")
  tab.reload()
  expect tab.is_visible("The job that was saved here couldn't be read, so this is the example.")
}

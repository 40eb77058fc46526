import test_tabs { css, open_tab }
import ../helpers { axle_loads, enter, supports }

with test_tabs

test "bringing the trailer forward moves load on to it" {
  tab = open_tab("/")
  enter(tab, "Rear support in metres", "48")

  // 26,400 × 21.6 ÷ 45 = 12,672 kg on the rear support.
  expect axle_loads(tab) == ["7,487 kg", "17,841 kg", "24,472 kg", "49,800 kg"]
}

test "a position outside the zones is corrected each time, and the page says so" {
  tab = open_tab("/")
  for typed in ["51.0", "51.5"] {
    enter(tab, "Rear support in metres", typed)
    expect supports(tab) == ("3.0", "50.5")
    expect tab.is_visible("The rear support can't clamp at {typed} m, so it's at 50.5 m.")
  }

  enter(tab, "Front support in metres", "-4")
  enter(tab, "Rear support in metres", "99999")
  expect supports(tab) == ("0.3", "62.0")
}

test "a position that's midway between two zones goes to the one nearer the root" {
  tab = open_tab("/")
  tab.click("Edit blade")
  enter(tab, "Zone 2 starts", "2.3")
  enter(tab, "Front support in metres", "2.0")
  expect tab.is_visible("The front support can't clamp at 2.0 m, so it's at 1.7 m.")
  expect axle_loads(tab)[..3] == ["7,612 kg", "19,045 kg", "23,143 kg"]
}

test "the arrows move a support a tenth of a metre, and across a gap" {
  tab = open_tab("/")
  enter(tab, "Front support in metres", "1.7")
  tab.click("Front support towards the tip")
  tab.click("Rear support towards the root")
  expect supports(tab) == ("2.2", "54.9")
}

test "ballast adds to the total, and its mount decides who carries it" {
  tab = open_tab("/")
  tab.type("Ballast blocks", "4")
  expect tab.texts(css("#ballast")) == ["4 blocks, 1,000 kg"]
  expect axle_loads(tab) == ["9,064 kg", "18,970 kg", "22,766 kg", "50,800 kg"]
  tab.click("Blade root")
  tab.reload()
  expect axle_loads(tab) == ["7,746 kg", "20,346 kg", "22,708 kg", "50,800 kg"]
  expect tab.texts(css("#makeup")) == ["Blade 26,400 + vehicle 23,400 + ballast 1,000"]
}

test "ballast that's set by the keys is kept" {
  tab = open_tab("/")
  tab.press_in("Ballast blocks", "right")
  tab.reload()
  expect tab.texts(css("#ballast")) == ["1 block, 250 kg"]
}

test "the setup that's saved is the one that's shown, after a touch on the slider is cut short" {
  tab = open_tab("/")
  tab.finger_down("Ballast blocks", 8.0, 8.0)
  tab.finger_move("Ballast blocks", 150.0, 8.0)
  tab.cancel_touch()
  shown = axle_loads(tab)
  tab.click("Save setup")
  expect tab.is_disabled("Use Setup 3") and axle_loads(tab) == shown
}

// What has to hold for everything that can be dragged.
import test_tabs { BrowserTab, css, open_tab }
import ./helpers { axle_loads, change_vehicle, go_back_to_example }

with test_tabs

table Grip | selector: Str                         | pull: F64 {
  truck    | ".handle[aria-label='Front support']" | -20.0
  trailer  | ".handle[aria-label='Rear support']"  | 40.0
  map      | ".plot"                               | 100.0
  dot      | ".here"                               | -60.0
  ballast  | "input[type=range]"                   | 100.0
}

type Ending = let_go | escaped | lifted | interrupted

// Returns the loads that were shown just before the drag ended.
fn drag(tab: BrowserTab, grip: Grip, ending: Ending) -> List<Text> {
  (target, start, end) = (css(grip.selector), 8.0, 8.0 + grip.pull)
  if ending is :let_go | :escaped {
    tab.point_at(target, start, 8.0)
    tab.pointer_down()
    tab.point_at(target, end, 8.0)
  } else {
    tab.finger_down(target, start, 8.0)
    tab.finger_move(target, end, 8.0)
  }

  during = axle_loads(tab)
  match ending {
    :let_go => tab.pointer_up()
    :lifted => tab.finger_up()
    :interrupted => tab.cancel_touch()
    :escaped => {
      tab.press("escape")
      tab.point_at(target, end + 1.0, 8.0)
      tab.pointer_up()
    }
  }

  during
}

test "a drag is either kept or put back, and what's then shown is what was saved" {
  set_time_limit(120s)
  grip = each(Grip.all)
  tab = open_tab("/")
  before = axle_loads(tab)
  for ending in Ending.all {
    // Away from the dot, only a mouse drags.
    if grip == :map and ending is :lifted | :interrupted { continue }
    during = drag(tab, grip, ending)
    expect during != before

    expected = if ending is :let_go | :lifted { during } else { before }
    expect axle_loads(tab) == expected
    tab.reload()
    expect axle_loads(tab) == expected

    go_back_to_example(tab)
    if expected != before { tab.click("Replace my job") }
  }
}

test "the slider still takes keys, however its last drag ended" {
  set_time_limit(120s)
  tab = open_tab("/")
  for ending in Ending.all {
    _ = drag(tab, :ballast, ending)
    tab.press_in("Ballast blocks", "end")
    expect tab.texts(css("#ballast")) == ["12 blocks, 3,000 kg"]
  }
}

test "the slider is let go even if the pointer has left it" {
  tab = open_tab("/")
  tab.point_at("Ballast blocks", 8.0, 8.0)
  tab.pointer_down()
  tab.point_at("Ballast blocks", -60.0, 120.0)
  tab.press("escape")
  tab.pointer_up()
  tab.press_in("Ballast blocks", "right")
  expect tab.texts(css("#ballast")) == ["1 block, 250 kg"]
}

test "a finger that scrolls the page from the slider adds no ballast, but a tap does" {
  tab = open_tab("/")
  tab.finger_down("Ballast blocks", 150.0, 8.0)
  tab.finger_move("Ballast blocks", 150.0, -150.0)
  tab.finger_up()
  expect tab.texts(css("#ballast")) == ["0 blocks, 0 kg"] and tab.value("Ballast blocks") == "0"
  tab.tap("Ballast blocks")
  tab.reload()
  expect tab.texts(css("#ballast")) == ["6 blocks, 1,500 kg"]
}

test "a press on the slider while there are no blocks starts no drag" {
  tab = open_tab("/")
  change_vehicle(tab, [("Blocks available", "0")])
  (controls, slider) = (tab.bounding_box(css(".controls")), tab.bounding_box("Ballast blocks"))
  tab.point_at(css(".controls"), slider.x - controls.x + 8.0, slider.y - controls.y + 8.0)
  tab.pointer_down()
  tab.point_at(css(".controls"), 5.0, 5.0)
  tab.pointer_up()

  tab.click("Undo")
  tab.press_in("Ballast blocks", "right")
  expect tab.texts(css("#ballast")) == ["1 block, 250 kg"]
}

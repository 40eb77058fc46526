// The page under fingers, on a phone.
import test_tabs { BrowserTab, css, open_blank_tab }
import ./helpers { place_on_map, supports }

with test_tabs

fn open_phone() -> BrowserTab {
  tab = open_blank_tab()
  tab.add_touch_screen()
  tab.resize(390, 800)
  tab.visit("/")
  tab
}

// Scrolls the target to the middle of the screen.
fn bring_into_view(tab: BrowserTab, target: Str) {
  tab.hover(target)
  tab.scroll_by(target, 0.0, tab.bounding_box(target).y - 300.0)
}

fn is_untouched(tab: BrowserTab) -> Bool {
  supports(tab) == ("3.0", "55.0")
    and tab.is_disabled("Undo")
    and tab.stored(:unsent, "job") is none
}

test "a swipe from the map scrolls the page, and neither it nor a pinch moves a support" {
  tab = open_phone()
  map = css(".plot")
  bring_into_view(tab, map)
  before = tab.bounding_box(map)
  tab.finger_down(map, 240.0, 260.0)
  tab.finger_move(map, 240.0, 60.0)
  tab.finger_up()
  expect is_untouched(tab)
  expect tab.bounding_box(map).y < before.y - 150.0

  tab.finger_down(map, 110.0, 220.0)
  tab.finger_down(map, 160.0, 220.0, finger: 2)
  tab.finger_move(map, 40.0, 220.0)
  tab.finger_move(map, 230.0, 220.0, finger: 2)
  tab.finger_up()
  tab.finger_up(finger: 2)
  expect is_untouched(tab)
}

test "a tap on the map moves the supports there, and so does a drag from the dot, as one step" {
  set_time_limit(120s)
  tab = open_phone()
  map = css(".plot")
  bring_into_view(tab, map)
  (dot_x, dot_y) = place_on_map(tab, 3.0, 55.0)

  // A finger may land a little off the dot, and a tap may be right beside it.
  for (front, rear, miss) in [
    (1.0, 46.0, none),
    (2.9, 56.0, none),
    (3.8, 55.0, some(0.0)),
    (1.0, 60.0, some(16.0)),
    (3.7, 48.0, some(-16.0)),
  ] {
    (x, y) = place_on_map(tab, front, rear)
    if miss is some(pixels) {
      tab.finger_down(map, dot_x + pixels, dot_y + pixels)
      tab.finger_move(map, x, y)
    } else {
      tab.finger_down(map, x, y)
    }

    tab.finger_up()
    expect supports(tab) == (front.to_fixed(1), rear.to_fixed(1))
    tab.press("ctrl+z")
    expect supports(tab) == ("3.0", "55.0") and tab.is_disabled("Undo")
  }
}

// In a pinch, the finger that's on the control comes down either first or second.
type Gesture = swipe | pinch_from | pinch_to

fn make(tab: BrowserTab, gesture: Gesture, x: F64, y: F64) {
  page = css("main")
  if gesture == :swipe {
    // No swipe is quite straight.
    tab.finger_down(page, x, y)
    tab.finger_move(page, x + 12.0, y - 70.0)
    tab.finger_up()
    return
  }

  away = if x < 195.0 { 1.0 } else { -1.0 }
  if gesture == :pinch_from { tab.finger_down(page, x, y) }
  tab.finger_down(page, x + away * 60.0, y + 30.0, finger: 2)
  if gesture == :pinch_to { tab.finger_down(page, x, y) }
  tab.finger_move(page, x - away * 25.0, y)
  tab.finger_move(page, x + away * 120.0, y + 60.0, finger: 2)
  tab.finger_up(finger: 2)
  tab.finger_up()
}

test "no swipe or pinch changes the job, whichever control it starts on" {
  set_time_limit(300s)
  gesture = each(Gesture.all)
  tab = open_phone()
  tab.resize(390, 3000)

  // A swipe from the dot is a drag.
  controls = css("button, input, .handle, .plot" + if gesture == :swipe { "" } else { ", .here" })
  boxes = tab.bounding_boxes(controls).filter(box => 80.0 < box.y < 2800.0)
  expect boxes.size > 25
  for box in boxes {
    make(tab, gesture, box.x + box.width / 2.0, box.y + box.height / 2.0)
    expect is_untouched(tab) and tab.value("Ballast blocks") == "0"
    if gesture == :swipe {
      expect tab.bounding_box(css("main")).y < -30.0
      tab.scroll_by(css(".plot"), 0.0, -200.0)
    }
  }
}

test "a finger on the slider stays abandoned after a second finger has come and gone" {
  tab = open_phone()
  other = each(Text("Rear support"), css(".here"), css("h1"))
  tab.resize(390, 3000)
  tab.finger_down("Ballast blocks", 8.0, 8.0)
  tab.finger_move("Ballast blocks", 100.0, 8.0)
  expect tab.texts(css("#ballast")) != ["0 blocks, 0 kg"]
  tab.finger_down(other, 8.0, 8.0, finger: 2)
  tab.finger_up(finger: 2)
  tab.finger_move("Ballast blocks", 200.0, 8.0)
  tab.finger_up()
  expect is_untouched(tab) and tab.texts(css("#ballast")) == ["0 blocks, 0 kg"]
}

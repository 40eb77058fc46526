import test_tabs { css, open_tab }
import ../helpers { supports }

with test_tabs

test "Undo and Redo go through the changes one at a time" {
  tab = open_tab("/")
  expect tab.is_disabled("Undo")
  tab.click("Use Trailer far back")
  tab.click("Remove Trailer far back")
  tab.click("Undo")
  expect tab.count(css("#saved .title")) == 2 and supports(tab) == ("3.0", "61.0")
  tab.press("ctrl+z")
  expect supports(tab) == ("3.0", "55.0") and tab.is_disabled("Undo")
  tab.click("Redo")
  expect supports(tab) == ("3.0", "61.0")
}

test "a whole drag is one step" {
  tab = open_tab("/")
  tab.point_at(css(".plot"), 10.0, 10.0)
  tab.pointer_down()
  for x in [40.0, 80.0, 120.0] { tab.point_at(css(".plot"), x, 30.0) }
  tab.pointer_up()
  tab.click("Undo")
  expect supports(tab) == ("3.0", "55.0") and tab.is_disabled("Undo")
}

test "neither Undo nor a drag that's under way erases another tab's work" {
  (tab, other) = (open_tab("/"), open_tab("/"))
  tab.click("Use Trailer far back")
  tab.point_at(css(".plot"), 10.0, 10.0)
  tab.pointer_down()
  other.click("Use Trailer tucked in")
  tab.pointer_up()
  expect supports(tab) == ("1.0", "46.0") and tab.is_disabled("Undo")
}

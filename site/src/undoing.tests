// Undo's keys, wherever they're pressed.
import test_tabs { BrowserTab, css, open_tab }
import ./reading { axle_loads, enter, supports, verdicts }

with test_tabs

const rear_field = "Rear support in metres"

// The rear support's field, the three groups' loads, and the verdict on Moor pass.
fn standing(tab: BrowserTab) -> Text {
  "{supports(tab).1}: {axle_loads(tab)[..3].join(", ")}, {verdicts(tab)[2]}"
}

test "in a support's field, Ctrl+Z is Undo and Ctrl+Shift+Z is Redo" {
  set_time_limit(120s)
  at_55 = "55.0: 7,647 kg, 19,387 kg, 22,766 kg, Closed"
  at_61 = "61.0: 7,753 kg, 20,415 kg, 21,632 kg, Open"
  tab = open_tab("/")
  (typed, clears_first) = each(("61.0", false), ("61", false), ("61.0", true))
  if clears_first { tab.type(rear_field, "") }
  enter(tab, rear_field, typed)
  tab.press("ctrl+z")
  expect standing(tab) == at_55 and tab.is_disabled("Undo")
  tab.press("ctrl+shift+z")
  expect standing(tab) == at_61 and tab.is_disabled("Redo")

  // What hasn't been entered is only dropped, and leaving the field doesn't bring it back.
  tab.type(rear_field, "58")
  tab.press("ctrl+z")
  expect standing(tab) == at_61 and tab.is_focused(rear_field)
  tab.press("tab")
  expect standing(tab) == at_61 and tab.is_disabled("Redo")
}

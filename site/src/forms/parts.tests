// What has to hold for every form.
import test_tabs { BrowserTab, css, open_tab }

with test_tabs

table Editor | button: Str       | field: Str {
  blade      | "Edit blade"      | "[aria-label='Weight']"
  vehicle    | "Edit vehicle"    | "[aria-label='Steering minimum']"
  coast      | "Edit Coast road" | "[aria-label='Bridge 1'] [aria-label='Total weight']"
  moor       | "Edit Moor pass"  | "[aria-label='Bridge 1'] [aria-label='Total weight']"
}

fn Editor.fill(self, tab: BrowserTab, figure: Int) {
  tab.click(@button)
  tab.type(css(@field), "{figure}")
}

// The field's figure in the job that the browser keeps.
fn Editor.kept(self) -> Text {
  tab = open_tab("/")
  tab.click(@button)
  tab.value(css(@field))
}

test "any two forms that are open at once keep both changes, unless the planner says otherwise" {
  set_time_limit(180s)
  (early, late) = (each(Editor.all), each(Editor.all))
  (tab, other) = (open_tab("/"), open_tab("/"))
  late.fill(tab, 2222)
  early.fill(other, 1111)
  other.click("Apply")
  tab.click("Apply")
  expect early.kept() == "1111"

  if early == late {
    tab.click("Keep editing")
    expect early.kept() == "1111"
    tab.click("Apply")
    tab.click("Replace them")
  }

  expect late.kept() == "2222" and not tab.is_visible("Apply")
}

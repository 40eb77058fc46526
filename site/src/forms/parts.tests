// What has to hold for every form.
import test_tabs { BrowserTab, css, open_tab }

with test_tabs

table Editor | button: Str       | field: Str {
  blade      | "Edit blade"      | "[aria-label='Weight']"
  vehicle    | "Edit vehicle"    | "[aria-label='Steering minimum']"
  coast      | "Edit Coast road" | "[aria-label='Bridge 1'] [aria-label='Total weight']"
  moor       | "Edit Moor pass"  | "[aria-label='Bridge 1'] [aria-label='Total weight']"
}

fn Editor.fill(self, tab: BrowserTab, figure: Int) {
  tab.click(@button)
  tab.type(css(@field), "{figure}")
}

// The figure that the form has when it's opened afresh.
fn Editor.kept(self, tab: BrowserTab) -> Int? {
  tab.click(@button)
  figure = tab.value(css(@field)).to_int()
  tab.click("Cancel")
  figure
}

test "any two forms that are open at once keep both changes, unless the planner says otherwise" {
  set_time_limit(300s)
  (tab, other) = (open_tab("/"), open_tab("/"))
  var figure = 1000
  for early in Editor.all {
    for late in Editor.all {
      figure += 2
      late.fill(tab, figure + 1)
      early.fill(other, figure)
      other.click("Apply")
      tab.click("Apply")
      if early == late { tab.click("Keep editing") }
      expect early.kept(other) == figure

      if early == late {
        tab.click("Apply")
        tab.click("Replace them")
      }

      expect late.kept(other) == figure + 1
    }
  }
}

test "no form loses what was typed to Escape, unless the planner agrees" {
  set_time_limit(120s)
  tab = open_tab("/")
  for editor in Editor.all {
    editor.fill(tab, 1234)
    for _ in 0..5 { tab.press("escape") }
    expect tab.count(css(".editor")) == 1
    tab.click("Keep editing")
    expect tab.value(css(editor.field)) == "1234"

    tab.press("escape")
    tab.click("Discard")
    expect tab.count(css(".editor")) == 0 and tab.is_disabled("Undo")
  }
}

test "the browser asks before it leaves any form that has been typed in" {
  set_time_limit(120s)
  tab = open_tab("/")
  for earlier, editor in Editor.all {
    editor.fill(tab, 1234)
    tab.reload()
    expect tab.browser_messages() == List.filled(earlier + 1, "Leave site?")
  }
}

test "nothing is asked when there's nothing to lose" {
  set_time_limit(120s)
  tab = open_tab("/")
  for editor in Editor.all {
    tab.click(editor.button)
    tab.press("escape")
    expect tab.count(css("dialog")) == 0

    editor.fill(tab, 1234)
    tab.click("Apply")
    tab.click(editor.button)
    tab.reload()
    expect tab.browser_messages() == []
  }
}

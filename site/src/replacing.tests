// What Open and "Go back to the example" ask before they replace the job, and what they then say.
import test_tabs { BrowserTab, css, open_tab }
import ./example_file { example_at, example_text, example_with }
import ./helpers {
  enter, go_back_to_example, is_asking, message, open_text, question, set_tolerances, supports,
  tolerances,
}

with test_tabs

test "on a first visit, going back to the example says that nothing changed" {
  tab = open_tab("/")
  go_back_to_example(tab)
  expect not is_asking(tab) and message(tab) == "Nothing changed. This is already the example."
}

test "going back to the example asks only if the job is the planner's own" {
  set_time_limit(120s)
  tab = open_tab("/")
  go_back_to_example(tab)
  expect not is_asking(tab)

  enter(tab, "Rear support in metres", "60")
  go_back_to_example(tab)
  expect is_asking(tab)
  match each("decline", "escape", "leave") {
    "decline" => tab.click("Keep my job")
    "escape" => tab.press("escape")
    else => {}
  }

  tab.reload()
  expect supports(tab) == ("3.0", "60.0")
}

test "a change to any part of the example makes Open ask, unless the file has that same job" {
  set_time_limit(120s)
  tab = open_tab("/")
  for (was, now) in [
    (`"weight":26400`, `"weight":26401`),
    (`"deck":360`, `"deck":361`),
    (`"mount":"nose"`, `"mount":"deck"`),
    ("High Tarn arch", "High Tarn Arch"),
    ("Trailer tucked in", "Tucked in"),
  ] {
    own = example_with(was, now)
    tab.store(:unsent, "job", own)
    open_text(tab, own)
    expect not is_asking(tab)
    open_text(tab, example_text())
    tab.click("Keep my job")
    expect tab.stored(:unsent, "job") == own
  }
}

test "a file that's declined changes nothing, and one that's accepted can be undone" {
  tab = open_tab("/")
  enter(tab, "Rear support in metres", "60")
  tab.click("Rear support towards the tip")
  tab.click("Undo")
  open_text(tab, example_at(480))
  tab.click("Keep my job")
  expect tab.stored(:unsent, "job") == example_at(600)
  expect tab.is_enabled("Redo") and tab.count(css(".toast")) == 0

  open_text(tab, example_at(480))
  tab.click("Replace my job")
  expect supports(tab) == ("3.0", "48.0")
  tab.click("Undo")
  expect supports(tab) == ("3.0", "60.0")
}

test "Undo's keys do nothing behind the question" {
  tab = open_tab("/")
  enter(tab, "Rear support in metres", "60")
  go_back_to_example(tab)
  tab.press("ctrl+z")
  tab.click("Keep my job")
  expect supports(tab) == ("3.0", "60.0")
}

test "what another tab changes while the question is open can be had back by Undo" {
  (tab, other) = (open_tab("/"), open_tab("/"))
  enter(tab, "Rear support in metres", "60")
  go_back_to_example(tab)
  enter(other, "Front support in metres", "1")
  tab.click("Replace my job")
  tab.click("Undo")
  expect supports(other) == ("1.0", "60.0")
}

test "the question gives Undo's three limits, and Undo then brings the job back" {
  set_time_limit(120s)
  tab = open_tab("/")
  set_tolerances(tab, balance: "")
  go_back_to_example(tab)
  for limit in ["200 more changes", "reload", "another tab"] {
    expect question(tab).contains(limit)
  }

  tab.click("Replace my job")
  expect message(tab) == "This is the example again. Undo brings back your job."
  tab.click("Undo")
  expect tolerances(tab) == ("500", "")
}

test "Undo reaches back over as many changes as the question says" {
  set_time_limit(300s)
  tab = open_tab("/")
  enter(tab, "Rear support in metres", "60")
  go_back_to_example(tab)
  limit = question(tab).words().list().filter_map(word => word.to_int()).first()
    else panic("the question gives no number")
  tab.click("Replace my job")
  tab.focus("Rear support")
  for count in 1..limit {
    tab.press(if count % 2 == 0 { "left" } else { "right" })
  }

  for _ in 0..limit { tab.press("ctrl+z") }
  expect supports(tab) == ("3.0", "60.0") and tab.is_disabled("Undo")
}

// The job that the browser has, in whichever place, or the example's if it has none.
fn kept_text(tab: BrowserTab) -> Text {
  tab.stored(:unsent, "job") else tab.stored(:local, "job") else example_text()
}

// Says yes to any question, and then holds the message to what has really happened.
fn expect_true_message(tab: BrowserTab, before: Str, incoming: Str) {
  if is_asking(tab) { tab.click("Replace my job") }
  said = message(tab)
  expect kept_text(tab) == incoming
  expect said.contains("Nothing changed") == (before == incoming)

  tab.press_in("Edit blade", "ctrl+z")
  expect said.contains("Undo") == (before != incoming and kept_text(tab) == before)
}

test "whatever was kept and whatever comes in, the message mentions Undo just when that works" {
  set_time_limit(300s)
  area = each(test_tabs.TabStorageArea.unsent, :local)
  tab = open_tab("/")
  for kept in [none, some(example_text()), some(example_at(480)), some(Text("damaged"))] {
    for file in [none, some(example_text()), some(example_at(480))] {
      tab.store(:unsent, "job", none)
      tab.store(area, "job", kept)
      tab.reload()
      if file is some(text) { open_text(tab, text) } else { go_back_to_example(tab) }
      expect question(tab).contains("Undo") == (is_asking(tab) and kept != "damaged")
      expect_true_message(tab, kept else example_text(), file else example_text())
    }
  }
}

test "the message is true even if another tab changes the job while the question is open" {
  set_time_limit(120s)
  tab = open_tab("/")
  for meanwhile in [example_text(), example_at(480), "damaged"] {
    enter(tab, "Rear support in metres", "60")
    go_back_to_example(tab)
    tab.store(:unsent, "job", meanwhile)
    expect_true_message(tab, meanwhile, example_text())
  }
}

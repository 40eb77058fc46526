// A kept job that can't be read: its notice, and what replaces it.
import test_tabs { css, open_tab }
import ./example_file { example_at, example_text, example_with }
import ./helpers { go_back_to_example, is_asking, message, open_text, question, supports }

with test_tabs

test "the example isn't passed off as a saved job that couldn't be read" {
  tab = open_tab("/")
  tab.store(:local, "job", example_with("Moor pass", "High road"))
  tab.store(each(:local, :unsent), "job", "damaged")
  tab.reload()
  expect tab.is_visible("The job that was saved here couldn't be read, so this is the example.")
  expect tab.texts(css(".route strong"))[2] == "Moor pass"
}

test "the notice of a job that can't be read offers its text, unchanged" {
  whole = example_with("Moor pass", " Höhenweg \u{2028}").replace(",", ",\r\n")
  damaged = whole.first_bytes(whole.size - 5)
  tab = open_tab("/")
  tab.store(:local, "job", example_with("Moor pass", "High road"))
  expect not tab.is_visible("Download the kept text")

  area = each(test_tabs.TabStorageArea.local, :unsent)
  tab.store(area, "job", damaged)
  tab.reload()
  expect supports(tab) == ("3.0", "55.0") and tab.texts(css(".route strong"))[2] == "Moor pass"
  tab.click("Download the kept text")
  expect tab.downloads()[0].text() == damaged and tab.stored(area, "job") == damaged
}

test "a change replaces a job that can't be read without asking, and Undo doesn't bring it back" {
  tab = open_tab("/")
  notice = css(".unreadable")
  tab.store(:unsent, "job", `{damaged`)
  tab.reload()

  // A press that moves nothing is no change.
  tab.click("Rear support")
  expect tab.is_visible(notice) and tab.stored(:unsent, "job") == `{damaged`

  tab.click("Rear support towards the tip")
  expect tab.count(css("dialog")) == 0 and not tab.is_visible(notice)
  expect supports(tab) == ("3.0", "55.1")
  tab.click("Undo")
  expect supports(tab) == ("3.0", "55.0") and tab.is_disabled("Undo") and not tab.is_visible(notice)
  tab.reload()
  expect supports(tab) == ("3.0", "55.0") and not tab.is_visible(notice)
}

test "a job that can't be read is replaced after a yes, and no Undo is promised" {
  set_time_limit(180s)
  file: Text? = each(none, some(example_text()), some(example_at(480)))
  tab = open_tab("/")
  tab.store(:unsent, "job", `{damaged`)

  // Without a reload, the page hears of the damage as another tab's change.
  if each(true, false) { tab.reload() }
  for answer in ["Keep my job", "Replace my job"] {
    expect tab.is_visible("Download the kept text") and tab.stored(:unsent, "job") == `{damaged`
    if file is some(text) { open_text(tab, text) } else { go_back_to_example(tab) }
    expect is_asking(tab) and not question(tab).contains("Undo")
    tab.click(answer)
  }

  expect message(tab)
    == if file is none { "This is the example again." } else { "The job is open." }
  expect not tab.is_visible(css(".unreadable"))
  tab.reload()
  expect not tab.is_visible(css(".unreadable"))
  expect tab.stored(:unsent, "job") == (file else example_text())
}

test "the example replaces a job that can't be read in every tab, and an older job stays away" {
  (tab, other) = (open_tab("/"), open_tab("/"))
  tab.store(:local, "job", example_at(480))
  tab.store(:unsent, "job", "damaged")
  expect other.is_visible(css(".unreadable"))
  go_back_to_example(tab)
  tab.click("Replace my job")
  for shown in [tab, other] {
    expect supports(shown) == ("3.0", "55.0") and not shown.is_visible(css(".unreadable"))
  }
}

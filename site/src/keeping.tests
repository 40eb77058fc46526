import test_tabs { css, open_tab }
import ./example_file { example_with }
import ./helpers { axle_loads, enter, supports }

with test_tabs

test "a change is there after a reload, and in another tab" {
  (tab, other) = (open_tab("/"), open_tab("/"))
  enter(tab, "Rear support in metres", "48")
  tab.reload()
  expect supports(tab) == ("3.0", "48.0")
  expect supports(other) == ("3.0", "48.0")
}

test "a change is there after the browser has been killed" {
  tab = open_tab("/")
  enter(tab, "Rear support in metres", "48")

  // A test can't kill its browser, so it takes what that would. Only `:unsent` outlasts a crash.
  for key in tab.stored_keys(:local) { tab.store(:local, key, none, is_heard: false) }
  tab.reload()
  expect supports(tab) == ("3.0", "48.0")
}

test "the page still works when the browser can't save" {
  tab = open_tab("/")
  tab.set_storage_full(true)
  enter(tab, "Rear support in metres", "48")
  expect axle_loads(tab)[2] == "24,472 kg"
}

fn older_job() -> Text { example_with("Moor pass", "High road") }

test "a job that an older version of the page kept is carried on" {
  tab = open_tab("/")
  tab.store(:local, "job", older_job())
  tab.reload()
  enter(tab, "Rear support in metres", "48")
  tab.reload()
  expect supports(tab) == ("3.0", "48.0") and tab.texts(css(".route strong"))[2] == "High road"
  expect tab.stored(:local, "job") == older_job()
}

test "a job that was kept before files were held to the forms' rules isn't lost" {
  tab = open_tab("/")
  tab.store(:local, "job", example_with("Moor pass", "coast road"))
  tab.reload()
  expect tab.texts(css(".route strong"))
    == ["Coast road", "Forest road", "coast road", "Valley lanes"]
}

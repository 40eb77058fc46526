import test_tabs { BrowserTab, css, open_tab }
import ../example_file { example_at, example_text, example_with, patched }
import ../helpers {
  axle_loads, download, enter, go_back_to_example, is_asking, message, open_text, question,
  set_tolerances, supports, verdicts,
}

with test_tabs

test "a job that's downloaded can be opened again" {
  tab = open_tab("/")
  tab.click("Use Trailer tucked in")
  tab.click("Remove Moor pass")
  download(tab)
  go_back_to_example(tab)
  tab.click("Replace my job")
  expect supports(tab) == ("3.0", "55.0")

  open_text(tab, tab.downloads()[0].text())
  expect supports(tab) == ("1.0", "46.0") and tab.count(css(".route")) == 3
  tab.click("Undo")
  expect tab.count(css(".route")) == 4
}

test "a file that breaks a rule is refused, and changes nothing" {
  set_time_limit(120s)
  (good, bad) =
    each((`"rear":550`, `"rear":520`), ("per_axle", "per_axel"), ("Moor pass", "Coast road"))
  tab = open_tab("/")
  open_text(tab, example_with(good, bad))
  expect tab.has_text(css(".toast"), "That file isn't a job") and tab.is_disabled("Undo")
}

test "a file that a form would refuse says why, and changes nothing" {
  tab = open_tab("/")
  open_text(tab, example_with("Moor pass", "coast road"))
  expect tab.has_text(css(".toast"), "There's already a route called coast road.")
  expect tab.is_disabled("Undo")
}

test "a job that was kept before files were held to the forms' rules isn't lost" {
  tab = open_tab("/")
  tab.store(:local, "job", example_with("Moor pass", "coast road"))
  tab.reload()
  expect tab.texts(css(".route strong"))
    == ["Coast road", "Forest road", "coast road", "Valley lanes"]
}

test "a download that won't open again says what to mend" {
  tab = open_tab("/")
  tab.store(:local, "job", example_with("Moor pass", "coast road"))
  download(tab)
  expect tab.texts(css(".toast")).any(text => text.contains("already a route called coast road."))
}

test "any kept job is downloaded whole, with a warning just when the file would be refused" {
  set_time_limit(120s)
  (good, odd) = each(
    (`"weight":26400`, `"weight":0`),
    (`"weight":26400`, `"weight":1`),
    ("Moor pass", ""),
    ("Moor pass", " Moor  pass "),
    ("High Tarn arch", " "),
    ("Trailer tucked in", ""),
    (`"saved":[`, `"saved":[{"name":"Twin","setup":{"front":30,"rear":610}},`),
  )
  kept = json.encode(json.decode<Job>(example_with(good, odd)))
  tab = open_tab("/")
  tab.store(:local, "job", kept)
  download(tab)
  expect tab.downloads()[0].text() == kept

  was_warned = tab.is_visible(css(".toast"))
  tab.reload()
  open_text(tab, kept)
  expect was_warned == tab.has_text(css(".toast"), "That file isn't a job")
}

test "going back to the example asks only if the job is the planner's own" {
  set_time_limit(120s)
  tab = open_tab("/")
  go_back_to_example(tab)
  expect not is_asking(tab)

  enter(tab, "Rear support in metres", "60")
  go_back_to_example(tab)
  expect is_asking(tab)
  match each("decline", "escape", "leave") {
    "decline" => tab.click("Keep my job")
    "escape" => tab.press("escape")
    else => {}
  }

  tab.reload()
  expect supports(tab) == ("3.0", "60.0")
}

test "a file that's declined changes nothing, and one that's accepted can be undone" {
  tab = open_tab("/")
  enter(tab, "Rear support in metres", "60")
  tab.click("Rear support towards the tip")
  tab.click("Undo")
  open_text(tab, example_at(480))
  tab.click("Keep my job")
  expect tab.stored(:unsent, "job") == example_at(600)
  expect tab.is_enabled("Redo") and tab.count(css(".toast")) == 0

  open_text(tab, example_at(480))
  tab.click("Replace my job")
  expect supports(tab) == ("3.0", "48.0")
  tab.click("Undo")
  expect supports(tab) == ("3.0", "60.0")
}

test "a change to any part of the example makes Open ask, unless the file has that same job" {
  set_time_limit(120s)
  tab = open_tab("/")
  for (was, now) in [
    (`"weight":26400`, `"weight":26401`),
    (`"deck":360`, `"deck":361`),
    (`"mount":"nose"`, `"mount":"deck"`),
    ("High Tarn arch", "High Tarn Arch"),
    ("Trailer tucked in", "Tucked in"),
  ] {
    own = example_with(was, now)
    tab.store(:unsent, "job", own)
    open_text(tab, own)
    expect not is_asking(tab)
    open_text(tab, example_text())
    tab.click("Keep my job")
    expect tab.stored(:unsent, "job") == own
  }
}

test "both ways ask before they replace a job that couldn't be read" {
  tab = open_tab("/")
  tab.store(:unsent, "job", "damaged")
  go_back_to_example(tab)
  tab.click("Keep my job")
  open_text(tab, example_at(480))
  tab.click("Keep my job")
  expect tab.stored(:unsent, "job") == "damaged"
}

test "what another tab changes while the question is open can be had back by Undo" {
  (tab, other) = (open_tab("/"), open_tab("/"))
  enter(tab, "Rear support in metres", "60")
  go_back_to_example(tab)
  enter(other, "Front support in metres", "1")
  tab.click("Replace my job")
  tab.click("Undo")
  expect supports(other) == ("1.0", "60.0")
}

test "Undo's keys do nothing behind the question" {
  tab = open_tab("/")
  enter(tab, "Rear support in metres", "60")
  go_back_to_example(tab)
  tab.press("ctrl+z")
  tab.click("Keep my job")
  expect supports(tab) == ("3.0", "60.0")
}

test "a file that's refused asks nothing, and says where its support stands" {
  tab = open_tab("/")
  enter(tab, "Rear support in metres", "60")
  open_text(tab, example_at(515))
  expect tab.has_text(css(".toast"), "The rear support, at 51.5 m, is outside the clamping zones.")
  expect not is_asking(tab) and tab.stored(:unsent, "job") == example_at(600)
}

fn tolerances(tab: BrowserTab) -> (Text, Text) {
  tab.click("Edit blade")
  shown = (tab.value("Weight tolerance"), tab.value("Balance tolerance"))
  tab.click("Cancel")
  shown
}

test "the tolerances are kept, downloaded and undone with the job" {
  set_time_limit(120s)
  tab = open_tab("/")
  set_tolerances(tab)
  tab.reload()
  expect tolerances(tab) == ("500", "0.30")

  download(tab)
  go_back_to_example(tab)
  tab.click("Replace my job")
  expect tolerances(tab) == ("", "")
  tab.click("Undo")
  expect tolerances(tab) == ("500", "0.30")

  tab.click("Redo")
  open_text(tab, tab.downloads()[0].text())
  expect tolerances(tab) == ("500", "0.30")
}

// Part of the example, as the page wrote it before there were tolerances.
const job_before_tolerances = [
  `{"rig":{"blade":{"length":7800,"weight":26400,"balance":2460,"zones":[{"from":22,"to":40},`,
  `{"from":530,"to":620}]},"vehicle":{"steer":{"axles":1,"empty":6200},"drive":{"axles":2,`,
  `"empty":5400},"trailer":{"axles":4,"empty":11800},"steer_minimum":7500,"wheelbase":576,`,
  `"turntable":54,"cab_room":400,"shortest_span":2000,"block_weight":250,"blocks":12,"nose":240,`,
  `"deck":360},"setup":{"front":30,"rear":550,"ballast":{"blocks":0,"mount":"nose"}}},"routes":`,
  `[{"name":"Forest road","bridges":[{"name":"Sawmill bridge","drive":19800}]}],"saved":[]}`,
].join("")

test "a job from before there were tolerances has none, and the answers that it had" {
  set_time_limit(120s)
  tab = open_tab("/")
  match each("file", "kept", "kept long ago") {
    "file" => open_text(tab, job_before_tolerances)
    "kept" => tab.store(:unsent, "job", job_before_tolerances)
    else => tab.store(:local, "job", job_before_tolerances)
  }

  tab.reload()
  expect tolerances(tab) == ("", "") and verdicts(tab) == ["Open"]
  expect axle_loads(tab) == ["7,647 kg", "19,387 kg", "22,766 kg", "49,800 kg"]
  expect tab.texts(css(".route small")) == ["Drive group 413 kg under at Sawmill bridge"]
}

test "the question gives Undo's three limits, and Undo then brings the job back" {
  set_time_limit(120s)
  tab = open_tab("/")
  set_tolerances(tab, balance: "")
  go_back_to_example(tab)
  for limit in ["200 more changes", "reload", "another tab"] {
    expect question(tab).contains(limit)
  }

  tab.click("Replace my job")
  expect message(tab) == "This is the example again. Undo brings back your job."
  tab.click("Undo")
  expect tolerances(tab) == ("500", "")
}

test "a job that can't be read is replaced after a yes, and no Undo is promised" {
  set_time_limit(180s)
  file: Text? = each(none, some(example_text()), some(example_at(480)))
  tab = open_tab("/")
  tab.store(:unsent, "job", `{damaged`)
  tab.reload()
  for answer in ["Keep my job", "Replace my job"] {
    expect tab.is_visible("Download the kept text") and tab.stored(:unsent, "job") == `{damaged`
    if file is some(text) { open_text(tab, text) } else { go_back_to_example(tab) }
    expect is_asking(tab) and not question(tab).contains("Undo")
    tab.click(answer)
  }

  expect message(tab)
    == if file is none { "This is the example again." } else { "The job is open." }
  expect not tab.is_visible(css(".unreadable"))
  tab.reload()
  expect not tab.is_visible(css(".unreadable"))
  expect tab.stored(:unsent, "job") == (file else example_text())
}

test "the example replaces a job that can't be read in every tab, and an older job stays away" {
  (tab, other) = (open_tab("/"), open_tab("/"))
  tab.store(:local, "job", example_at(480))
  tab.store(:unsent, "job", "damaged")
  expect other.is_visible(css(".unreadable"))
  go_back_to_example(tab)
  tab.click("Replace my job")
  for shown in [tab, other] {
    expect supports(shown) == ("3.0", "55.0") and not shown.is_visible(css(".unreadable"))
  }
}

test "on a first visit, going back to the example says that nothing changed" {
  tab = open_tab("/")
  go_back_to_example(tab)
  expect not is_asking(tab) and message(tab) == "Nothing changed. This is already the example."
}

// The job that the browser has, in whichever place, or the example's if it has none.
fn kept_text(tab: BrowserTab) -> Text {
  tab.stored(:unsent, "job") else tab.stored(:local, "job") else example_text()
}

// Says yes to any question, and then holds the message to what has really happened.
fn expect_true_message(tab: BrowserTab, before: Str, incoming: Str) {
  if is_asking(tab) { tab.click("Replace my job") }
  said = message(tab)
  expect kept_text(tab) == incoming
  expect said.contains("Nothing changed") == (before == incoming)

  tab.press_in("Edit blade", "ctrl+z")
  expect said.contains("Undo") == (before != incoming and kept_text(tab) == before)
}

test "whatever was kept and whatever comes in, the message mentions Undo just when that works" {
  set_time_limit(300s)
  area = each(test_tabs.TabStorageArea.unsent, :local)
  tab = open_tab("/")
  for kept in [none, some(example_text()), some(example_at(480)), some(Text("damaged"))] {
    for file in [none, some(example_text()), some(example_at(480))] {
      tab.store(:unsent, "job", none)
      tab.store(area, "job", kept)
      tab.reload()
      if file is some(text) { open_text(tab, text) } else { go_back_to_example(tab) }
      expect question(tab).contains("Undo") == (is_asking(tab) and kept != "damaged")
      expect_true_message(tab, kept else example_text(), file else example_text())
    }
  }
}

test "the message is true even if another tab changes the job while the question is open" {
  set_time_limit(120s)
  tab = open_tab("/")
  for meanwhile in [example_text(), example_at(480), "damaged"] {
    enter(tab, "Rear support in metres", "60")
    go_back_to_example(tab)
    tab.store(:unsent, "job", meanwhile)
    expect_true_message(tab, meanwhile, example_text())
  }
}

test "Undo reaches back over as many changes as the question says" {
  set_time_limit(300s)
  tab = open_tab("/")
  enter(tab, "Rear support in metres", "60")
  go_back_to_example(tab)
  limit = question(tab).words().list().filter_map(word => word.to_int()).first()
    else panic("the question gives no number")
  tab.click("Replace my job")
  tab.focus("Rear support")
  for count in 1..limit {
    tab.press(if count % 2 == 0 { "left" } else { "right" })
  }

  for _ in 0..limit { tab.press("ctrl+z") }
  expect supports(tab) == ("3.0", "60.0") and tab.is_disabled("Undo")
}

test "a file is refused for its support and then its ballast, but not for a saved setup's zones" {
  tab = open_tab("/")
  for (rear, blocks, ending) in [
    (515, 13, "The rear support, at 51.5 m, is outside the clamping zones."),
    (550, 13, "The setup has 13 blocks of ballast, but the vehicle has 12."),
    (550, 0, "The job is open. Undo brings back the one before."),
  ] {
    current = `"rear":` + "{rear}" + `,"ballast":{"blocks":` + "{blocks}"
    text = example_with(`"rear":550,"ballast":{"blocks":0`, current)
    open_text(tab, patched(text, `"rear":610`, `"rear":515`))
    expect message(tab).ends_with(ending)
  }

  expect tab.texts(css("#saved :is(.title strong, .opens, .axles)"))[3..]
    == ["Trailer far back", "0 of 4", "This blade can't be clamped there"]
}

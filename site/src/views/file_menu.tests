import test_tabs { css, open_tab }
import ../example_file { example_at, example_with, patched }
import ../helpers {
  axle_loads, download, enter, go_back_to_example, is_asking, message, open_text, set_tolerances,
  supports, tolerances, verdicts,
}

with test_tabs

test "a job that's downloaded can be opened again" {
  tab = open_tab("/")
  tab.click("Use Trailer tucked in")
  tab.click("Remove Moor pass")
  download(tab)
  go_back_to_example(tab)
  tab.click("Replace my job")
  expect supports(tab) == ("3.0", "55.0")

  open_text(tab, tab.downloads()[0].text())
  expect supports(tab) == ("1.0", "46.0") and tab.count(css(".route")) == 3
  tab.click("Undo")
  expect tab.count(css(".route")) == 4
}

test "a download that won't open again says what to mend" {
  tab = open_tab("/")
  tab.store(:local, "job", example_with("Moor pass", "coast road"))
  download(tab)
  expect tab.texts(css(".toast")).any(text => text.contains("already a route called coast road."))
}

test "any kept job is downloaded whole, with a warning just when the file would be refused" {
  set_time_limit(120s)
  (good, odd) = each(
    (`"weight":26400`, `"weight":0`),
    (`"weight":26400`, `"weight":1`),
    ("Moor pass", ""),
    ("Moor pass", " Moor  pass "),
    ("High Tarn arch", " "),
    ("Trailer tucked in", ""),
    (`"saved":[`, `"saved":[{"name":"Twin","setup":{"front":30,"rear":610}},`),
  )
  kept = json.encode(json.decode<Job>(example_with(good, odd)))
  tab = open_tab("/")
  tab.store(:local, "job", kept)
  download(tab)
  expect tab.downloads()[0].text() == kept

  was_warned = tab.is_visible(css(".toast"))
  tab.reload()
  open_text(tab, kept)
  expect was_warned == tab.has_text(css(".toast"), "That file isn't a job")
}

test "a file that breaks a rule is refused, and changes nothing" {
  set_time_limit(120s)
  (good, bad) =
    each((`"rear":550`, `"rear":520`), ("per_axle", "per_axel"), ("Moor pass", "Coast road"))
  tab = open_tab("/")
  open_text(tab, example_with(good, bad))
  expect tab.has_text(css(".toast"), "That file isn't a job") and tab.is_disabled("Undo")
}

test "a file that a form would refuse says why, and changes nothing" {
  tab = open_tab("/")
  open_text(tab, example_with("Moor pass", "coast road"))
  expect tab.has_text(css(".toast"), "There's already a route called coast road.")
  expect tab.is_disabled("Undo")
}

test "a file that's refused asks nothing, and says where its support stands" {
  tab = open_tab("/")
  enter(tab, "Rear support in metres", "60")
  open_text(tab, example_at(515))
  expect tab.has_text(css(".toast"), "The rear support, at 51.5 m, is outside the clamping zones.")
  expect not is_asking(tab) and tab.stored(:unsent, "job") == example_at(600)
}

test "a file is refused for its support and then its ballast, but not for a saved setup's zones" {
  tab = open_tab("/")
  for (rear, blocks, ending) in [
    (515, 13, "The rear support, at 51.5 m, is outside the clamping zones."),
    (550, 13, "The setup has 13 blocks of ballast, but the vehicle has 12."),
    (550, 0, "The job is open. Undo brings back the one before."),
  ] {
    current = `"rear":` + "{rear}" + `,"ballast":{"blocks":` + "{blocks}"
    text = example_with(`"rear":550,"ballast":{"blocks":0`, current)
    open_text(tab, patched(text, `"rear":610`, `"rear":515`))
    expect message(tab).ends_with(ending)
  }

  expect tab.texts(css("#saved :is(.title strong, .opens, .axles)"))[3..]
    == ["Trailer far back", "0 of 4", "This blade can't be clamped there"]
}

test "the tolerances are kept, downloaded and undone with the job" {
  set_time_limit(120s)
  tab = open_tab("/")
  set_tolerances(tab)
  tab.reload()
  expect tolerances(tab) == ("500", "0.30")

  download(tab)
  go_back_to_example(tab)
  tab.click("Replace my job")
  expect tolerances(tab) == ("", "")
  tab.click("Undo")
  expect tolerances(tab) == ("500", "0.30")

  tab.click("Redo")
  open_text(tab, tab.downloads()[0].text())
  expect tolerances(tab) == ("500", "0.30")
}

// Part of the example, as the page wrote it before there were tolerances.
const job_before_tolerances = [
  `{"rig":{"blade":{"length":7800,"weight":26400,"balance":2460,"zones":[{"from":22,"to":40},`,
  `{"from":530,"to":620}]},"vehicle":{"steer":{"axles":1,"empty":6200},"drive":{"axles":2,`,
  `"empty":5400},"trailer":{"axles":4,"empty":11800},"steer_minimum":7500,"wheelbase":576,`,
  `"turntable":54,"cab_room":400,"shortest_span":2000,"block_weight":250,"blocks":12,"nose":240,`,
  `"deck":360},"setup":{"front":30,"rear":550,"ballast":{"blocks":0,"mount":"nose"}}},"routes":`,
  `[{"name":"Forest road","bridges":[{"name":"Sawmill bridge","drive":19800}]}],"saved":[]}`,
].join("")

test "a job from before there were tolerances has none, and the answers that it had" {
  set_time_limit(120s)
  tab = open_tab("/")
  match each("file", "kept", "kept long ago") {
    "file" => open_text(tab, job_before_tolerances)
    "kept" => tab.store(:unsent, "job", job_before_tolerances)
    else => tab.store(:local, "job", job_before_tolerances)
  }

  tab.reload()
  expect tolerances(tab) == ("", "") and verdicts(tab) == ["Open"]
  expect axle_loads(tab) == ["7,647 kg", "19,387 kg", "22,766 kg", "49,800 kg"]
  expect tab.texts(css(".route small")) == ["Drive group 413 kg under at Sawmill bridge"]
}

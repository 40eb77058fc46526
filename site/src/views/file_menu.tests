import test_tabs { BrowserTab, css, open_tab }
import ../job { Job }
import ../reading { supports }

with test_tabs

fn open_text(tab: BrowserTab, text: Str) {
  tab.add_file("job.json", "application/json", text.bytes)
  tab.type("Open a job", "job.json")
}

test "a job that's downloaded can be opened again" {
  tab = open_tab("/")
  tab.click("Use Trailer tucked in")
  tab.click("Remove Moor pass")
  tab.click("More")
  tab.click("Download this job")
  tab.click("More")
  tab.click("Go back to the example")
  expect supports(tab) == ("3.0", "55.0")

  open_text(tab, tab.downloads()[0].text())
  expect supports(tab) == ("1.0", "46.0") and tab.count(css(".route")) == 3
  tab.click("Undo")
  expect tab.count(css(".route")) == 4
}

test "a file that breaks a rule is refused, and changes nothing" {
  set_time_limit(120s)
  (good, bad) =
    each((`"rear":550`, `"rear":520`), ("per_axle", "per_axel"), ("Moor pass", "Coast road"))
  tab = open_tab("/")
  open_text(tab, json.encode(example.first_job()).replace(good, bad))
  expect tab.has_text(css(".toast"), "That file isn't a job") and tab.is_disabled("Undo")
}

test "a file that a form would refuse says why, and changes nothing" {
  tab = open_tab("/")
  open_text(tab, json.encode(example.first_job()).replace("Moor pass", "coast road"))
  expect tab.has_text(css(".toast"), "There's already a route called coast road.")
  expect tab.is_disabled("Undo")
}

test "a job that was kept before files were held to the forms' rules isn't lost" {
  tab = open_tab("/")
  tab.store(:local, "job", json.encode(example.first_job()).replace("Moor pass", "coast road"))
  tab.reload()
  expect tab.texts(css(".route strong"))
    == ["Coast road", "Forest road", "coast road", "Valley lanes"]
}

fn download(tab: BrowserTab) {
  tab.click("More")
  tab.click("Download this job")
}

test "a download that won't open again says what to mend" {
  tab = open_tab("/")
  tab.store(:local, "job", json.encode(example.first_job()).replace("Moor pass", "coast road"))
  download(tab)
  expect tab.texts(css(".toast")).any(text => text.contains("already a route called coast road."))
}

test "any kept job is downloaded whole, with a warning just when the file would be refused" {
  set_time_limit(120s)
  (good, odd) = each(
    (`"weight":26400`, `"weight":0`),
    (`"weight":26400`, `"weight":1`),
    ("Moor pass", ""),
    ("Moor pass", " Moor  pass "),
    ("High Tarn arch", " "),
    ("Trailer tucked in", ""),
    (`"saved":[`, `"saved":[{"name":"Twin","setup":{"front":30,"rear":610}},`),
  )
  kept = json.encode(json.decode<Job>(json.encode(example.first_job()).replace(good, odd)))
  tab = open_tab("/")
  tab.store(:local, "job", kept)
  download(tab)
  expect tab.downloads()[0].text() == kept

  was_warned = tab.is_visible(css(".toast"))
  tab.reload()
  open_text(tab, kept)
  expect was_warned == tab.has_text(css(".toast"), "That file isn't a job")
}

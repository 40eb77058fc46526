import test_tabs { css, open_tab }
import ./blade { Blade, Zone }
import ./example
import ./example_file { example_with, example_with_rig }
import ./helpers {
  axle_loads, enter, kilograms, listed_loads, pick_route, set_tolerances, supports,
}
import ./rig { Ballast, Rig, Setup }
import ./vehicle { Group, Mount, Vehicle }

with test_tabs

test "the first visit shows the example's loads, and their sum" {
  tab = open_tab("/")
  expect supports(tab) == ("3.0", "55.0")
  expect axle_loads(tab) == ["7,647 kg", "19,387 kg", "22,766 kg", "49,800 kg"]
  expect tab.texts(css("#makeup")) == ["Blade 26,400 + vehicle 23,400 + ballast 0"]
}

test "a change is there after a reload, and in another tab" {
  (tab, other) = (open_tab("/"), open_tab("/"))
  enter(tab, "Rear support in metres", "48")
  tab.reload()
  expect supports(tab) == ("3.0", "48.0")
  expect supports(other) == ("3.0", "48.0")
}

test "a change is there after the browser has been killed" {
  tab = open_tab("/")
  enter(tab, "Rear support in metres", "48")

  // A test can't kill its browser, so it takes what that would. Only `:unsent` outlasts a crash.
  for key in tab.stored_keys(:local) { tab.store(:local, key, none, is_heard: false) }
  tab.reload()
  expect supports(tab) == ("3.0", "48.0")
}

test "the page still works when the browser can't save" {
  tab = open_tab("/")
  tab.set_storage_full(true)
  enter(tab, "Rear support in metres", "48")
  expect axle_loads(tab)[2] == "24,472 kg"
}

test "the page fits a phone, a tablet and a laptop" {
  tab = open_tab("/")
  for width in [360, 800, 1280] {
    tab.resize(width, 800)
    expect not tab.overflows_horizontally(css("html"))
    trailer = tab.bounding_box("Rear support")
    expect trailer.x + trailer.width < F64(width)
  }

  button = tab.bounding_box("Remove Trailer far back")
  expect button.x + button.width < 1250.0
}

test "the tolerances show on the blade's button, and nothing is cut off with them" {
  tab = open_tab("/")
  set_tolerances(tab, weight: "12,500")
  pick_route(tab, "Forest road")
  expect tab.is_visible("78.0 m · 26,400 kg ± 12,500 kg · balance ± 0.3 m")
  expect tab.has_text(css("#saved"), "Weigh first")
  for width in [360, 660, 800, 1280] {
    tab.resize(width, 800)
    expect not tab.overflows_horizontally(css("html, td, .reading, .route, .legend"))
  }
}

test "with both tolerances back at zero, the page is as it was, with nothing at worst" {
  tab = open_tab("/")
  tab.click("Use Trailer far back")
  pick_route(tab, "Forest road")
  before = tab.screen()
  additions = css(".range, .bracket, .to-weigh, #extremes")
  set_tolerances(tab)
  expect tab.screen().contains("at worst") and tab.count(additions) == 11
  set_tolerances(tab, weight: "0", balance: "")
  expect tab.screen() == before and not before.contains("at worst") and tab.count(additions) == 0
}

fn older_job() -> Text { example_with("Moor pass", "High road") }

test "a job that an older version of the page kept is carried on" {
  tab = open_tab("/")
  tab.store(:local, "job", older_job())
  tab.reload()
  enter(tab, "Rear support in metres", "48")
  tab.reload()
  expect supports(tab) == ("3.0", "48.0") and tab.texts(css(".route strong"))[2] == "High road"
  expect tab.stored(:local, "job") == older_job()
}

test "the example isn't passed off as a saved job that couldn't be read" {
  tab = open_tab("/")
  tab.store(:local, "job", older_job())
  tab.store(each(:local, :unsent), "job", "damaged")
  tab.reload()
  expect tab.is_visible("The job that was saved here couldn't be read, so this is the example.")
  expect tab.texts(css(".route strong"))[2] == "Moor pass"
}

test "the notice of a job that can't be read offers its text, unchanged" {
  whole = example_with("Moor pass", " Höhenweg \u{2028}").replace(",", ",\r\n")
  damaged = whole.first_bytes(whole.size - 5)
  tab = open_tab("/")
  tab.store(:local, "job", older_job())
  expect not tab.is_visible("Download the kept text")

  area = each(test_tabs.TabStorageArea.local, :unsent)
  tab.store(area, "job", damaged)
  tab.reload()
  expect supports(tab) == ("3.0", "55.0") and tab.texts(css(".route strong"))[2] == "Moor pass"
  tab.click("Download the kept text")
  expect tab.downloads()[0].text() == damaged and tab.stored(area, "job") == damaged
}

fn job_text(shape: Blade, truck: Vehicle, mount: Mount) -> Text {
  wanted = Setup { front: 999, rear: 1000, ballast: Ballast { blocks: 24, mount } }
  fitted = Rig.fitted(shape, truck, wanted) else panic("it should fit")
  example_with_rig(fitted)
}

test "the loads that are shown add up for the largest and smallest rigs too" {
  set_time_limit(180s)
  group = Group { axles: 24, empty: 1_000_000 }
  (shape, truck) = each(
    (
      Blade {
        length: 20_000,
        weight: 1_000_000,
        balance: 10_000,
        zones: [Zone { from: 0, to: 2000 }],
      },
      Vehicle {
        ..example.truck,
        steer: group,
        trailer: group,
        wheelbase: 1,
        turntable: 1,
        block_weight: 1_000_000,
        blocks: 24,
        nose: 20_000,
      },
    ),
    (
      Blade { length: 10, weight: 1, balance: 5, zones: [Zone { from: 0, to: 1 }] },
      Vehicle { ..example.truck, steer: Group { axles: 1, empty: 0 }, steer_minimum: 0, blocks: 0 },
    ),
  )

  tab = open_tab("/")
  for mount in Mount.all {
    tab.store(:unsent, "job", job_text(shape, truck, mount))
    shown = axle_loads(tab).map(load => kilograms(load))
    empty = truck.steer.empty + truck.drive.empty + truck.trailer.empty
    expect shown[..3].sum() == shown[3]
    expect listed_loads(tab).sum(load => kilograms(load)) == shown[3]
    expect shown[3] == shape.weight + empty + truck.blocks * truck.block_weight
  }

  tab.click("Find best setup")
}

test "random use never breaks the page" {
  set_time_limit(180s)
  open_tab("/").run_random_steps(80)
}

test "a change replaces a job that can't be read without asking, and Undo doesn't bring it back" {
  tab = open_tab("/")
  notice = css(".unreadable")
  tab.store(:unsent, "job", `{damaged`)
  tab.reload()

  // A press that moves nothing is no change.
  tab.click("Rear support")
  expect tab.is_visible(notice) and tab.stored(:unsent, "job") == `{damaged`

  tab.click("Rear support towards the tip")
  expect tab.count(css("dialog")) == 0 and not tab.is_visible(notice)
  expect supports(tab) == ("3.0", "55.1")
  tab.click("Undo")
  expect supports(tab) == ("3.0", "55.0") and tab.is_disabled("Undo") and not tab.is_visible(notice)
  tab.reload()
  expect supports(tab) == ("3.0", "55.0") and not tab.is_visible(notice)
}

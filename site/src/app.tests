import test_tabs { css, open_tab }
import ./blade { Blade, Zone }
import ./example
import ./example_file { example_with_rig }
import ./helpers {
  axle_loads, enter, kilograms, listed_loads, pick_route, set_tolerances, supports, verdicts,
}
import ./rig { Ballast, Rig, Setup }
import ./vehicle { Group, Mount, Vehicle }

with test_tabs

test "the first visit shows the example's loads, and their sum" {
  tab = open_tab("/")
  expect supports(tab) == ("3.0", "55.0")
  expect axle_loads(tab) == ["7,647 kg", "19,387 kg", "22,766 kg", "49,800 kg"]
  expect tab.texts(css("#makeup")) == ["Blade 26,400 + vehicle 23,400 + ballast 0"]
}

test "README.md's example runs as it's shown" {
  tab = open_tab("/")
  (count, reasons) = (css("#open-count"), css(".route small"))
  expect tab.is_visible("78.0 m · 26,400 kg") and tab.texts(count) == ["2 of 4 routes open"]
  expect tab.texts(reasons)[2] == "Trailer group 766 kg over at High Tarn arch"

  enter(tab, "Rear support in metres", "59.2")
  expect axle_loads(tab) == ["7,724 kg", "20,129 kg", "21,947 kg", "49,800 kg"]
  expect verdicts(tab) == ["Open", "Closed", "Open", "Closed"]
  expect tab.texts(reasons)[1] == "Drive group 329 kg over at Sawmill bridge"

  tab.type("Ballast blocks", "4")
  expect axle_loads(tab) == ["9,140 kg", "19,713 kg", "21,947 kg", "50,800 kg"]
  expect tab.texts(reasons)[1] == "Drive group 87 kg under at Sawmill bridge"
  expect tab.texts(count) == ["3 of 4 routes open"]

  tab.type("Setup name", "Three ways")
  tab.click("Save setup")
  expect tab.texts(css("#saved :is(.title strong, .opens)"))
    == ["Three ways", "3 of 4", "Trailer far back", "2 of 4", "Trailer tucked in", "1 of 4"]

  tab.click("Find best setup")
  expect supports(tab) == ("1.2", "61.9") and tab.value("Ballast blocks") == "3"
  expect verdicts(tab) == ["Open", "Open", "Open", "Closed"]
  expect tab.texts(reasons)[1] == "Drive group 10 kg under at Sawmill bridge"
}

fn job_text(shape: Blade, truck: Vehicle, mount: Mount) -> Text {
  wanted = Setup { front: 999, rear: 1000, ballast: Ballast { blocks: 24, mount } }
  fitted = Rig.fitted(shape, truck, wanted) else panic("it should fit")
  example_with_rig(fitted)
}

test "the loads that are shown add up for the largest and smallest rigs too" {
  set_time_limit(180s)
  group = Group { axles: 24, empty: 1_000_000 }
  (shape, truck) = each(
    (
      Blade {
        length: 20_000,
        weight: 1_000_000,
        balance: 10_000,
        zones: [Zone { from: 0, to: 2000 }],
      },
      Vehicle {
        ..example.truck,
        steer: group,
        trailer: group,
        wheelbase: 1,
        turntable: 1,
        block_weight: 1_000_000,
        blocks: 24,
        nose: 20_000,
      },
    ),
    (
      Blade { length: 10, weight: 1, balance: 5, zones: [Zone { from: 0, to: 1 }] },
      Vehicle { ..example.truck, steer: Group { axles: 1, empty: 0 }, steer_minimum: 0, blocks: 0 },
    ),
  )

  tab = open_tab("/")
  for mount in Mount.all {
    tab.store(:unsent, "job", job_text(shape, truck, mount))
    shown = axle_loads(tab).map(load => kilograms(load))
    empty = truck.steer.empty + truck.drive.empty + truck.trailer.empty
    expect shown[..3].sum() == shown[3]
    expect listed_loads(tab).sum(load => kilograms(load)) == shown[3]
    expect shown[3] == shape.weight + empty + truck.blocks * truck.block_weight
  }

  tab.click("Find best setup")
}

test "the page fits a phone, a tablet and a laptop" {
  tab = open_tab("/")
  for width in [360, 800, 1280] {
    tab.resize(width, 800)
    expect not tab.overflows_horizontally(css("html"))
    trailer = tab.bounding_box("Rear support")
    expect trailer.x + trailer.width < F64(width)
  }

  button = tab.bounding_box("Remove Trailer far back")
  expect button.x + button.width < 1250.0
}

test "the tolerances show on the blade's button, and nothing is cut off with them" {
  tab = open_tab("/")
  set_tolerances(tab, weight: "12,500")
  pick_route(tab, "Forest road")
  expect tab.is_visible("78.0 m · 26,400 kg ± 12,500 kg · balance ± 0.3 m")
  expect tab.has_text(css("#saved"), "Weigh first")
  for width in [360, 660, 800, 1280] {
    tab.resize(width, 800)
    expect not tab.overflows_horizontally(css("html, td, .reading, .route, .legend"))
  }
}

test "with both tolerances back at zero, the page is as it was, with nothing at worst" {
  tab = open_tab("/")
  tab.click("Use Trailer far back")
  pick_route(tab, "Forest road")
  before = tab.screen()
  additions = css(".range, .bracket, .to-weigh, #extremes")
  set_tolerances(tab)
  expect tab.screen().contains("at worst") and tab.count(additions) == 11
  set_tolerances(tab, weight: "0", balance: "")
  expect tab.screen() == before and not before.contains("at worst") and tab.count(additions) == 0
}

test "random use never breaks the page" {
  set_time_limit(180s)
  open_tab("/").run_random_steps(80)
}

import test_tabs { BrowserTab, css, open_tab }
import ../helpers { axle_loads, change_vehicle, verdicts }

with test_tabs

test "every weight and dimension reaches the arithmetic" {
  tab = open_tab("/")
  change_vehicle(tab, [
    ("Steering, empty", "7000"), ("Drive, empty", "5000"), ("Trailer, empty", "10000"),
    ("Wheelbase", "5"), ("Turntable", "2.5"), ("Block weight", "1000"), ("Nose mount", "1"),
    ("Deck mount", "2"),
  ])
  tab.type("Ballast blocks", "1")

  // The front support's 15,434 kg is now shared equally.
  expect axle_loads(tab) == ["15,917 kg", "12,517 kg", "20,966 kg", "49,400 kg"]
  tab.click("Deck")
  expect axle_loads(tab) == ["15,117 kg", "13,317 kg", "20,966 kg", "49,400 kg"]
}

test "a limit for each axle goes by how many axles each group has" {
  tab = open_tab("/")
  change_vehicle(tab, [("Steering axles", "2"), ("Drive axles", "3"), ("Trailer axles", "1")])
  expect tab.texts(css("#bridges td small"))[..3] == ["21,000 kg", "31,500 kg", "10,500 kg"]
  expect verdicts(tab) == ["Closed", "Closed", "Closed", "Closed"]
}

test "a rig that doesn't fit together says why" {
  tab = open_tab("/")
  change_vehicle(tab, [("Shortest span", "70")])
  expect tab.texts(css(".hazard")) == ["The supports have to be at least 70.0 m apart."]
  tab.click("Find best setup")
  expect tab.is_visible("No position or ballast opens any route.")
  change_vehicle(tab, [("Room behind the cab", "2.75")])
  expect tab.has_text(css(".hazard"), "The root reaches 0.25 m into the cab.")
}

test "ballast that's no longer there comes off" {
  tab = open_tab("/")
  tab.type("Ballast blocks", "5")
  change_vehicle(tab, [("Blocks available", "1")])
  expect tab.texts(css("#ballast")) == ["1 block, 250 kg"]
  expect tab.is_visible("Needs more ballast than there is")
}

test "a truck that can't be built is refused" {
  tab = open_tab("/")
  (typed, expected) = each(
    ("", "Enter the wheelbase."),
    ("0", "The wheelbase can't be zero."),
    ("0.5", "The turntable has to be between the steering and drive groups."),
  )
  change_vehicle(tab, [("Wheelbase", typed)])
  expect tab.texts(css(".mistake")) == [expected]
}

test "two steering axles are weighed together against the minimum" {
  tab = open_tab("/")
  gauge = css("[data-part=steer] :is(h3, .load, small)")
  expect tab.texts(gauge)[0] == "Steering axle" and not tab.has_text(gauge, "together")
  change_vehicle(tab, [("Steering axles", "2")])
  expect tab.texts(gauge) == [
    "Steering group",
    "7,647 kg",
    "on 2 axles together",
    "1,853 kg under the limit for Forest road",
    "147 kg more than its minimum",
  ]
  expect verdicts(tab) == ["Open", "Open", "Closed", "Closed"]

  change_vehicle(tab, [("Steering minimum", "7,648")])
  expect verdicts(tab) == ["Closed", "Closed", "Closed", "Closed"]
  expect tab.has_text(css(".hazard"), "The steering group is 1 kg short of its minimum.")

  // The other two still give the limits that had closed them.
  expect tab.texts(css(".route small"))[..2] == List.filled(2, "The steering group is too light")
}

// All that the page and two of its forms say, in lower case.
fn all_words(tab: BrowserTab) -> Text {
  var words = tab.texts(css("main"))
  for button in ["Edit vehicle", "Add route"] {
    tab.click(button)
    words += tab.texts(css(".editor"))
    tab.click("Cancel")
  }

  words.join(" ").lower_ascii()
}

fn mentions(words: Str, phrase: Str) -> Int { words.split_text(phrase).list().size - 1 }

test "with several steering axles, each mention of the steering axle becomes the group" {
  set_time_limit(120s)
  tab = open_tab("/")
  tab.click("Add route")
  tab.type("Route name", "Bypass")
  tab.type("Steering axle", "7000")
  tab.click("Apply")
  change_vehicle(tab, [("Steering minimum", "8000")])
  with_one = all_words(tab).replace("steering axles", "")
  change_vehicle(tab, [("Steering axles", "3")])
  with_three = all_words(tab).replace("steering axles", "")

  // They're in the warning, the gauge, three reasons, the table, the arithmetic and both forms.
  expect mentions(with_one, "steering axle") == 9 and mentions(with_one, "steering group") == 0
  expect mentions(with_three, "steering axle") == 0 and mentions(with_three, "steering group") == 9
  expect tab.is_visible("on 3 axles together")
}

test "both forms always say that a steering figure is for all steering axles together" {
  tab = open_tab("/")
  for (axles, limit) in [("1", "Steering axle"), ("2", "Steering group")] {
    change_vehicle(tab, [("Steering axles", axles)])
    for (button, field) in [("Edit vehicle", "Steering minimum"), ("Add route", limit)] {
      tab.click(button)
      expect tab.has_text(css("label:has([aria-label='{field}'])"), "all steering axles together")
      tab.click("Cancel")
    }
  }
}

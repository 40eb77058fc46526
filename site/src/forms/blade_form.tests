import test_tabs { css, open_tab, role }
import ../helpers { axle_loads, enter, set_tolerances, supports, verdicts }

with test_tabs

test "a new weight and balance point change the loads" {
  tab = open_tab("/")
  tab.click("Edit blade")
  tab.type("Weight", "26,000")
  tab.type("Balance point", "29")
  tab.click("Apply")

  // The balance point is now halfway between the supports.
  expect axle_loads(tab) == ["7,419 kg", "17,181 kg", "24,800 kg", "49,400 kg"]
}

test "new zones move the support, and close a saved setup that's left outside them" {
  tab = open_tab("/")
  tab.click("Edit blade")
  tab.click("Add zone")
  tab.type("Zone 5 starts", "57")
  tab.type("Zone 5 ends", "58")
  tab.click("Remove zone 4")
  tab.click("Apply")

  expect supports(tab) == ("3.0", "57.0")
  expect tab.is_visible("The setup no longer fitted, so it's now 3.0 m and 57.0 m, no ballast.")
  expect tab.texts(css("#saved .opens")) == ["1 of 4", "0 of 4"]
  expect tab.texts(css("#saved .axles"))[1] == "This blade can't be clamped there"
  expect tab.is_disabled("Use Trailer far back")
}

test "a balance tolerance that reaches a support moves it, and its saved setup no longer fits" {
  tab = open_tab("/")
  enter(tab, "Rear support in metres", "42.0")
  tab.click("Save setup")
  set_tolerances(tab, balance: "17.39")
  expect supports(tab) == ("3.0", "42.0")
    and not tab.is_visible("This blade can't be clamped there")

  set_tolerances(tab, balance: "17.40")
  expect supports(tab) == ("3.0", "42.1")
  expect tab.texts(css("#saved .axles"))[2] == "This blade can't be clamped there"
  expect tab.texts(css("#saved .opens"))[2] == "0 of 4" and tab.is_disabled("Use Setup 3")
}

test "a weight may have a space between its thousands" {
  tab = open_tab("/")
  tab.click("Edit blade")
  tab.type("Weight", "31 500")
  tab.click("Apply")
  expect axle_loads(tab) == ["7,926 kg", "22,089 kg", "24,885 kg", "54,900 kg"]
  expect verdicts(tab) == ["Closed", "Closed", "Closed", "Closed"]
}

test "a form with a mistake changes nothing, and is forgotten when it's canceled" {
  tab = open_tab("/")
  tab.click("Edit blade")
  tab.type("Weight", "30000")
  tab.type("Length", "60")
  tab.click("Apply")
  expect tab.texts(css(".mistake")) == ["Zone 4 runs past the tip."]
  tab.click("Cancel")
  expect axle_loads(tab)[3] == "49,800 kg"
  tab.click("Edit blade")
  expect tab.value("Weight") == "26400"
}

test "a figure that its field can't hold is refused, and never rounded" {
  set_time_limit(120s)
  tab = open_tab("/")
  for (field, typed) in [
    ("Zone 1 starts", "0.304"), ("Zone 1 starts", "0,5"), ("Weight", "26.000"),
  ] {
    tab.click("Edit blade")
    tab.type(field, typed)
    tab.click("Apply")
    expect tab.is_visible("Cancel")
    tab.click("Cancel")
    expect tab.is_disabled("Undo")
  }
}

test "refused text is explained, outlasts Add zone, and goes quietly with Cancel" {
  set_time_limit(120s)
  tab = open_tab("/")
  for (field, typed, complaint) in [
    ("Weight", "26.400", "the blade's weight in whole kilograms"),
    ("Balance point", "24,6", "the balance point as a length"),
    ("Balance point", "24.655", "up to two places after a decimal point"),
  ] {
    tab.click("Edit blade")
    tab.type(field, typed)
    tab.click("Apply")
    tab.click("Add zone")
    expect tab.value(field) == typed
    expect tab.has_text(role(:alert), complaint)

    tab.click("Cancel")
    expect tab.texts(role(:alert)) == [] and tab.is_disabled("Undo")
  }
}

test "a tolerance that's refused is named, and changes nothing" {
  set_time_limit(120s)
  tab = open_tab("/")
  for (weight, balance, complaint) in [
    ("500", "24.30", "The balance tolerance leaves the front support nowhere to stand"),
    ("26,400", "0.30", "The weight tolerance can be at most 26,399 kg"),
    ("-5", "0.30", "the weight tolerance in whole kilograms"),
    ("2%", "0.30", "the weight tolerance in whole kilograms"),
  ] {
    set_tolerances(tab, weight, balance)
    expect tab.has_text(css(".mistake"), complaint)
    tab.click("Cancel")
    expect tab.is_disabled("Undo")
  }
}

test "of several mistakes, the weight tolerance's comes first, then the balance's, then a zone's" {
  tab = open_tab("/")
  tab.click("Edit blade")
  tab.type("Weight tolerance", "2%")
  tab.type("Balance tolerance", "0,3")
  tab.type("Zone 4 ends", "79")
  tab.click("Apply")
  expect tab.texts(css(".mistake"))
    == ["Enter the weight tolerance in whole kilograms, such as 500."]
  enter(tab, "Weight tolerance", "500")
  expect tab.texts(css(".mistake")) == [
    "Enter the balance tolerance in metres, with up to two places after a decimal point, such as 0.25.",
  ]
  enter(tab, "Balance tolerance", "0.3")
  expect tab.texts(css(".mistake")) == ["Zone 4 runs past the tip."]
}

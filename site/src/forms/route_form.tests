import test_tabs { BrowserTab, css, open_tab }
import ../helpers { pick_route, verdicts }

with test_tabs

fn fill(tab: BrowserTab, bridge: Int, field: Str, text: Str) {
  tab.type(css("[aria-label='Bridge {bridge}'] input[aria-label='{field}']"), text)
}

test "a new route is judged by each limit that was entered" {
  tab = open_tab("/")
  tab.click("Add route")
  tab.type("Route name", "Bypass")
  fill(tab, 1, "Steering axle", "7647")
  fill(tab, 1, "Drive group", "19,386")
  fill(tab, 1, "Trailer group", "23000")
  fill(tab, 1, "Total weight", "50000")
  tab.click("Add bridge")
  fill(tab, 2, "Bridge name", "Ford")
  fill(tab, 2, "Each axle", "10000")
  tab.click("Apply")

  expect tab.texts(css("#open-count")) == ["2 of 5 routes open"]
  pick_route(tab, "Bypass")
  cells = tab.texts(css("#bridges td"))
  expect cells[..4] == ["Bridge 1", "Bypass", "0 kg under 7,647 kg", "1 kg over 19,386 kg"]
  expect cells[4..6] == ["234 kg under 23,000 kg", "200 kg under 50,000 kg"]
  expect cells[6..9] == ["Ford", "Bypass", "2,353 kg under 10,000 kg"]

  tab.click("Edit Bypass")
  tab.click("Apply")
  expect tab.texts(css("#bridges td")) == cells
}

test "of limits that leave as much to spare, the reason gives the earlier bridge's first" {
  (ford, arch, expected) =
    each((1, 2, "Trailer group 100 kg under at Ford"), (2, 1, "Drive group 100 kg under at Arch"))
  tab = open_tab("/")
  tab.click("Add route")
  tab.type("Route name", "Bypass")
  tab.click("Add bridge")
  fill(tab, ford, "Bridge name", "Ford")
  fill(tab, ford, "Trailer group", "22,866")
  fill(tab, arch, "Bridge name", "Arch")
  fill(tab, arch, "Drive group", "19,487")
  fill(tab, arch, "Total weight", "49,900")
  tab.click("Apply")
  expect verdicts(tab)[4] == "Open" and tab.texts(css(".route small"))[4] == expected
}

test "a limit that can't be read is never taken for no limit" {
  set_time_limit(120s)
  tab = open_tab("/")
  tab.click("Edit Moor pass")
  fill(tab, 2, "Trailer group", each("22 t", "22.5", "-1"))
  if each(true, false) { tab.click("Add bridge") }
  tab.click("Apply")
  expect verdicts(tab)[2] == "Closed" and tab.is_visible("Cancel")
}

test "a route that's renamed keeps its place, and stays picked" {
  tab = open_tab("/")
  pick_route(tab, "Moor pass")
  tab.click("Edit Moor pass")
  tab.click("Remove bridge 2")
  for (name, complaint) in [
    (" ", "Give the route a name."),
    ("coast road", "There's already a route called coast road."),
  ] {
    tab.type("Route name", name)
    tab.click("Apply")
    expect tab.texts(css(".mistake")) == [complaint]
  }

  tab.type("Route name", "High road")
  tab.click("Apply")
  expect verdicts(tab) == ["Open", "Open", "Open", "Closed"]
  expect tab.texts(css("#map-subject")) == ["High road, with no ballast"]
}

test "the page carries on when every route is removed" {
  tab = open_tab("/")
  pick_route(tab, "Moor pass")
  for name in ["Moor pass", "Coast road", "Forest road", "Valley lanes"] {
    tab.click("Remove {name}")
  }

  expect tab.is_visible("Add a route, with the limits of its bridges.")
  expect tab.is_disabled("Find best setup")
  tab.click("Undo")
  expect tab.texts(css("#open-count")) == ["0 of 1 route open"]
}

test "a bridge takes its limits with it when it's moved" {
  tab = open_tab("/")
  pick_route(tab, "Moor pass")
  tab.click("Edit Moor pass")
  tab.press_in(css("dialog button[aria-label*='Quarry overpass']"), "space")
  tab.press("down")
  tab.press("space")
  tab.click("Apply")
  expect tab.texts(css("#bridges td"))[..3] == ["High Tarn arch", "Moor pass", "no limit"]
}

test "a second Escape, after the one that drops a bridge, doesn't lose what was typed" {
  tab = open_tab("/")
  tab.click("Edit Moor pass")
  fill(tab, 1, "Total weight", "40000")
  tab.press_in(css("dialog button[aria-label*='Quarry overpass']"), "space")
  tab.press("escape")
  tab.press("escape")
  expect tab.count(css(".editor")) == 1
}

test "a form that was left open doesn't put back a limit that another tab has lowered" {
  (tab, other) = (open_tab("/"), open_tab("/"))
  tab.click("Edit Coast road")
  other.click("Edit Coast road")
  fill(other, 1, "Total weight", "40000")
  other.click("Apply")

  fill(tab, 2, "Bridge name", "New viaduct")
  tab.click("Apply")
  expect verdicts(other)[0] == "Closed"
}

test "a route that another tab has removed comes back only if the planner says so" {
  (tab, other) = (open_tab("/"), open_tab("/"))
  tab.click("Edit Coast road")
  other.click("Remove Coast road")
  tab.click("Apply")
  expect other.count(css(".route")) == 3
  tab.click("Replace them")
  expect other.texts(css(".route strong"))[3..] == ["Coast road"]
}

fn add_quarry_lane(tab: BrowserTab, bridge_name: Str) {
  tab.click("Add route")
  tab.type("Route name", "Quarry lane")
  tab.click("Add bridge")
  for (bridge, limit) in [(1, "25,000"), (2, "22,000")] {
    fill(tab, bridge, "Bridge name", bridge_name)
    fill(tab, bridge, "Trailer group", limit)
  }

  tab.click("Apply")
}

test "bridges that share a name are told apart by their places, and keep that name" {
  tab = open_tab("/")
  add_quarry_lane(tab, "Culvert")
  expect verdicts(tab)[4] == "Closed"
  expect tab.texts(css(".route small"))[4] == "Trailer group 766 kg over at Culvert (bridge 2)"

  pick_route(tab, "Quarry lane")
  names = css("#bridges td:first-child")
  expect tab.texts(names) == ["Culvert (bridge 1)", "Culvert (bridge 2)"]
  tab.click(css("#bridges th button", text: "Trailer group"))
  expect tab.texts(names) == ["Culvert (bridge 2)", "Culvert (bridge 1)"]

  tab.click("Edit Quarry lane")
  for bridge in 1..=2 {
    expect tab.value(css("[aria-label='Bridge {bridge}'] [aria-label='Bridge name']")) == "Culvert"
  }
}

test "a name on another route gets no place, and a long name doesn't hide its place" {
  tab = open_tab("/")
  add_quarry_lane(
    tab,
    each("High Tarn arch", "Culvert under the old drove road, beside the quarry's gate"),
  )
  expect tab.texts(css("#bridges td:first-child"))[5] == "High Tarn arch"
  expect not tab.overflows_horizontally(css("#bridges td:first-child"))
}

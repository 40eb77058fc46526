import test_tabs { css, open_tab }
import ../helpers { pick_route, set_tolerances }

with test_tabs

test "the table of bridges has each limit, and what's to spare" {
  tab = open_tab("/")
  pick_route(tab, "Moor pass")
  expect tab.texts(css("#bridges td")) == [
    "Quarry overpass",
    "Moor pass",
    "3,853 kg under 11,500 kg",
    "3,613 kg under 23,000 kg",
    "23,234 kg under 46,000 kg",
    "4,200 kg under 54,000 kg",
    "High Tarn arch",
    "Moor pass",
    "no limit",
    "3,613 kg under 23,000 kg",
    "766 kg over 22,000 kg",
    "no limit",
  ]
}

test "the table of bridges compares each limit with the highest load, and still shows the limit" {
  tab = open_tab("/")
  set_tolerances(tab)
  pick_route(tab, "Moor pass")
  cells = tab.texts(css("#bridges td"))
  expect cells[5] == "3,700 kg under, at worst limit 54,000 kg"
  expect cells[10] == "1,129 kg over, at worst limit 22,000 kg"
}

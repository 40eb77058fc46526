import test_tabs { css, open_tab }
import ../helpers { set_tolerances }

test "the sums that are written out are the ones that give the loads" with test_tabs {
  tab = open_tab("/")
  tab.type("Ballast blocks", "4")
  expect tab.texts(css(".sum")) == [
    "(26,400 × 21.6) ÷ 52.0 = 10,966 kg",
    "26,400 − 10,966 = 15,434 kg",
    "11,800 + 10,966 = 22,766 kg",
    "(15,434 × 0.54 + 1,000 × 8.16) ÷ 5.76 = 2,864 kg",
    "6,200 + 2,864 = 9,064 kg",
    "5,400 + 15,434 + 1,000 − 2,864 = 18,970 kg",
  ]

  tab.click("Deck")
  expect tab.texts(css(".sum"))[3] == "(15,434 × 0.54 + 1,000 × 3.6) ÷ 5.76 = 2,072 kg"
  tab.click("Blade root")
  expect tab.texts(css(".sum"))[..2]
    == ["(26,400 × 21.6 − 1,000 × 3.0) ÷ 52.0 = 10,908 kg", "26,400 + 1,000 − 10,908 = 16,492 kg"]
}

test "the extreme blades are listed, each with its loads and their total" with test_tabs {
  tab = open_tab("/")
  expect tab.count(css("#extremes")) == 0
  set_tolerances(tab)
  expect tab.has_text(css("#extremes p"), "from different blades, so they needn't add up")
  expect tab.texts(css("#extremes td")).chunks(6).map(cells => cells.join(" | ")) == [
    "25,900 kg | 24.3 m | 7,634 kg | 19,257 kg | 22,409 kg | 49,300 kg",
    "25,900 kg | 24.9 m | 7,606 kg | 18,986 kg | 22,708 kg | 49,300 kg",
    "26,900 kg | 24.3 m | 7,689 kg | 19,792 kg | 22,819 kg | 50,300 kg",
    "26,900 kg | 24.9 m | 7,660 kg | 19,511 kg | 23,129 kg | 50,300 kg",
  ]

  set_tolerances(tab, weight: "", balance: "0.10")
  expect tab.texts(css("#extremes td:nth-child(2)")) == ["24.5 m", "24.7 m"]
}

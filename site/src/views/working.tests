import test_tabs { css, open_tab }

test "the sums that are written out are the ones that give the loads" with test_tabs {
  tab = open_tab("/")
  tab.type("Ballast blocks", "4")
  expect tab.texts(css(".sum")) == [
    "(26,400 × 21.6) ÷ 52.0 = 10,966 kg",
    "26,400 − 10,966 = 15,434 kg",
    "11,800 + 10,966 = 22,766 kg",
    "(15,434 × 0.54 + 1,000 × 8.16) ÷ 5.76 = 2,864 kg",
    "6,200 + 2,864 = 9,064 kg",
    "5,400 + 15,434 + 1,000 − 2,864 = 18,970 kg",
  ]

  tab.click("Deck")
  expect tab.texts(css(".sum"))[3] == "(15,434 × 0.54 + 1,000 × 3.6) ÷ 5.76 = 2,072 kg"
  tab.click("Blade root")
  expect tab.texts(css(".sum"))[..2]
    == ["(26,400 × 21.6 − 1,000 × 3.0) ÷ 52.0 = 10,908 kg", "26,400 + 1,000 − 10,908 = 16,492 kg"]
}

import test_tabs { css, wait }
import ./rules/sugar { Tally }
import ./visits { advice, figures, open_stall }

with test_tabs

test "the figures say where the sugar is, and add up to what was poured" {
  set_time_limit(4m)
  tab = open_stall()
  tab.click("Pour lemon")
  tab.press("5")
  wait(3s)
  expect tab.texts(css(".books dd")).last() == "9.000 g"
  Tally { cup, air, bowl, cloud, served, .. } = figures(tab)
  expect cup + air + bowl + cloud == 9000
  expect cup > 7500 and air > 500 and air > bowl > 0 and cloud == 0 and served == 0
}

test "the page says what's wrong with the heat" {
  set_time_limit(4m)
  tab = open_stall()
  tab.click("Pour mint")
  for (degrees, words) in [(220, "Too hot"), (140, "too cold to melt"), (160, "Too cool")] {
    tab.type("Heat", "{degrees}")
    wait(5s)
    expect tab.is_visible("{degrees} °C") and advice(tab).contains(words)
  }

  tab.press("h")
  expect tab.value("Heat") == "164"
}

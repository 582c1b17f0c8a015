import test_tabs { css }
import ./visits { open_stall }

with test_tabs

test "the help opens at its top, and explains the customers" {
  set_time_limit(4m)
  tab = open_stall()
  tab.click("How to play")
  expect tab.bounding_box(css("dialog h2")).y > 0.0
  expect tab.has_text(css("dialog"), "Five customers come each evening.")
  expect tab.has_text(
    css("dialog"),
    "For clean layers, twirl from the first pour, and keep away from the wall.",
  )
  expect tab.has_text(
    css("dialog"),
    "You have 30 seconds. The clock stops while the cloud is open, the vendor has the stick,",
  )
  expect tab.has_text(css("dialog"), "you can try for all 25 coins next evening.")
  expect tab.texts(css("dialog li strong"))
    == ["Colors.", "Pattern.", "Weight.", "Airiness.", "Time."]
  expect tab.is_visible("Next evening, at closing time")
}

test "the help lists the keys" {
  set_time_limit(4m)
  tab = open_stall()
  tab.click("How to play")
  expect tab.is_visible("Pour blueberry") and tab.is_visible("Hotter")
  row = tab.texts(css("dialog dt")).find("Wipe down") else panic("wiping isn't listed")
  expect tab.texts(css("dialog dd"))[row] == "W"
  expect tab.has_text(css("dialog"), "wipe down between orders")
  expect tab.has_text(css("dialog"), "If the cloud is open, close it first.")
  tab.click("Back to the stall")
  expect not tab.is_visible("Hotter")
}

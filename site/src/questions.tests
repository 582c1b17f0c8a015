import test_tabs { becomes_true, css, wait }
import ./rules/sugar { Tally }
import ./visits {
  advice, card, click_and_wait, figures, open_page, open_stall_in, open_window, press_and_wait,
  question, seconds_left, verdict,
}

with test_tabs

test "one stray tap doesn't take the visitor's cloud" {
  set_time_limit(4m)
  tab = open_page()
  tab.click("Take the stick")
  wait(500ms)
  before = figures(tab).cloud
  tab.click(each("Start afresh", "Watch the vendor"))
  wait(2s)
  expect figures(tab).cloud == before > 2000 and not advice(tab).starts_with("The vendor")
}

test "a question says what would be lost, and only going ahead loses it" {
  set_time_limit(6m)
  tab = open_page()
  wait(25s)
  tab.click("Take the stick")
  expect becomes_true(30s, () => figures(tab).cup + figures(tab).air == 0)
  before = figures(tab)
  click_and_wait(tab, "Start afresh")
  expect question(tab) == ["Start afresh?", "You'll lose the cloud on your stick."]
  expect tab.is_focused("Cancel") and before.cloud > 12_000
  press_and_wait(tab, ["s", "t", "1", "h", "v", "w", "?", "escape"])
  wait(2s)
  expect question(tab).is_empty() and figures(tab) == before
  expect tab.value("Heat") == "182" and tab.is_visible("Tear open")

  press_and_wait(tab, ["v"])
  expect question(tab)
    == ["Watch the vendor?", "You'll lose the cloud on your stick. He'll take it, and serve it."]
  press_and_wait(tab, ["enter"])
  expect question(tab).is_empty() and figures(tab) == before and tab.is_visible("Watch the vendor")

  click_and_wait(tab, "Start afresh")
  click_and_wait(tab, "Go ahead")
  expect question(tab).is_empty()
    and figures(tab) is Tally { cloud: 0, served: 0, poured: 3000, .. }
}

test "starting afresh asks about what the visitor has served, and watching the vendor doesn't" {
  set_time_limit(4m)
  tab = open_page()
  wait(300ms)
  click_and_wait(tab, "Serve")
  click_and_wait(tab, "Start afresh")
  expect question(tab) == ["Start afresh?", "You'll lose all that you've served."]
  click_and_wait(tab, "Cancel")
  click_and_wait(tab, "Watch the vendor")
  expect question(tab).is_empty() and advice(tab).starts_with("The vendor")

  expect becomes_true(20s, () => figures(tab).cloud > 400)
  click_and_wait(tab, "Take the stick")
  click_and_wait(tab, "Start afresh")
  expect question(tab)
    == ["Start afresh?", "You'll lose the cloud on your stick, and all that you've served."]
}

test "starting afresh asks about an open cloud, and leaves a closed, bare stick" {
  set_time_limit(4m)
  tab = open_window(1280, 760)
  wait(300ms)
  tab.click("Tear open")
  wait(2s)
  click_and_wait(tab, "Start afresh")
  expect question(tab) == ["Start afresh?", "You'll lose the cloud on your stick."]
  click_and_wait(tab, "Go ahead")
  expect figures(tab) is Tally { cloud: 0, poured: 3000, .. }
  expect tab.is_disabled("Tear open") and tab.is_disabled("Serve") and tab.is_enabled("Wipe down")
}

test "the vendor works on behind a question about the till, and a no leaves him the stick" {
  set_time_limit(4m)
  tab = open_stall_in(1280, 760)
  tab.point_at(css("canvas"), 830.0, 400.0)
  tab.pointer_down()
  wait(5s)
  press_and_wait(tab, ["s"])
  expect verdict(tab).contains(" 4 coins.")
  tab.pointer_up()
  tab.press("v")
  wait(5s)
  click_and_wait(tab, "Start afresh")
  expect question(tab) == [
    "Start afresh?",
    "You'll lose all that you've served. You'll also lose the 4 coins in the till.",
  ]

  before = figures(tab).cloud
  wait(3s)
  expect figures(tab).cloud > before
  press_and_wait(tab, ["escape"])
  expect question(tab).is_empty() and tab.is_visible("Take the stick")
  expect card(tab).customer == "Customer 2 of 5" and card(tab).till == "Till: 4"
  expect seconds_left(tab) == 30
}

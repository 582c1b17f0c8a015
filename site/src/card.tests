import test_tabs { BrowserTab, becomes_true, css, role, wait }
import ./visits {
  card, click_and_wait, figures, open_page, open_stall, point_at, question, seconds_left,
  serve_four, verdict, wait_for_order, whole_card, wind_scoops,
}

with test_tabs

// From the outside in.
fn colors_in_picture(tab: BrowserTab) -> List<Text> {
  List.filled_by(
    tab.count(css(".cut path:not(.cone)")),
    k => tab.attribute(css(".cut path:nth-of-type({k + 1})"), "class") else "",
  )
}

test "the first order shows while the vendor works, and its clock stands still" {
  set_time_limit(4m)
  tab = open_page()
  wait(2s)
  tab.press("n")
  wait(200ms)
  expect whole_card(tab) == [
    "Customer 1 of 5", "Till: 0", "Cherry, 2 to 3 g.", "Colors : not met", "Pattern : met",
    "Weight : not met", "Airiness : met", "Time : met", "30 s left", "Earns nothing if served now",
  ]
  expect tab.is_visible(role(:region, "Order card"))
    and tab.is_visible(role(:img, "The cloud, cut open"))
  expect tab.texts(css(".order [role=status]")) == ["Cherry, 2 to 3 g."]
  expect colors_in_picture(tab) == ["cherry"] and not tab.is_visible("Next evening")

  // The vendor's cloud has too much blueberry in it.
  click_and_wait(tab, "Serve")
  expect verdict(tab).ends_with("A dainty puff.")
  expect card(tab).customer == "Customer 1 of 5" and card(tab).till == "Till: 0"
}

test "the card offers nothing for a cloud that's too small to serve" {
  set_time_limit(4m)
  tab = open_stall()
  expect whole_card(tab) == ["Customer 1 of 5", "Till: 0", "Here comes a customer…"]
  tab.focus(css("canvas"))
  tab.key_down("space")
  expect becomes_true(10s, () => figures(tab).cloud > 100)
  expect card(tab).points.has("Colors : met")
    and card(tab).earnings == "Earns nothing if served now"
  expect becomes_true(10s, () => figures(tab).cloud >= 400)
  expect card(tab).earnings == "Earns 4 coins if served now"
}

test "the seconds run down to nothing, but not while the help or a question is up" {
  set_time_limit(6m)
  tab = open_stall()
  wind_scoops(tab, [])
  for (opens, closes) in [("How to play", "Back to the stall"), ("Start afresh", "Cancel")] {
    click_and_wait(tab, opens)
    before = seconds_left(tab)
    wait(10s)
    expect seconds_left(tab) == before
    tab.click(closes)
    wait(3s)
    expect before - seconds_left(tab) == 3
  }

  // A still hand catches under 2 g of one scoop.
  wait(20s)
  expect card(tab).points.has("Time : not met") and card(tab).clock == "0 s left"
  expect card(tab).earnings == "Earns 3 coins if served now"
  click_and_wait(tab, "Serve")
  expect verdict(tab).ends_with(" 3 coins. Missed: weight, time.")
}

test "a heavy cloud that's pinched down and served open earns what the card says, once" {
  set_time_limit(6m)
  tab = open_stall()
  wind_scoops(tab, [])
  click_and_wait(tab, "Serve")
  wait_for_order(tab)
  wind_scoops(tab, ["2", "3", "3"], up_to: 5200)
  expect 5000 < figures(tab).cloud < 5600 and colors_in_picture(tab) == ["mint", "lemon"]
  expect card(tab).customer == "Customer 2 of 5" and card(tab).till == "Till: 4"
  expect card(tab).headline == "Lemon inside mint, 4 to 5 g."
  expect card(tab).points
    == ["Colors : met", "Pattern : met", "Weight : not met", "Airiness : met", "Time : met"]
  expect card(tab).earnings == "Earns 4 coins if served now"

  click_and_wait(tab, "Tear open")
  seconds = seconds_left(tab)
  wait(5s)
  point_at(tab, -25.0, -22.0)
  tab.pointer_down()
  tab.pointer_up()
  wait(300ms)
  before = figures(tab)
  expect 4000 <= before.cloud <= 5000 and seconds_left(tab) == seconds
  expect card(tab).earnings == "Earns 5 coins if served now"

  for _ in 0..2 {
    tab.press("s")
    wait(200ms)
    expect verdict(tab).ends_with(" 5 coins!")
    expect card(tab).customer == "Customer 3 of 5" and card(tab).till == "Till: 9"
    expect figures(tab).cloud == 0 and figures(tab).served == before.cloud + before.served
  }

  wait_for_order(tab)
  expect colors_in_picture(tab) == ["blueberry", "swirls grape"]
  click_and_wait(tab, "Start afresh")
  expect question(tab) == [
    "Start afresh?",
    "You'll lose all that you've served. You'll also lose the 9 coins in the till.",
  ]
  click_and_wait(tab, "Cancel")
  expect card(tab).till == "Till: 9"
  click_and_wait(tab, "Start afresh")
  click_and_wait(tab, "Go ahead")
  wait_for_order(tab)
  expect card(tab).customer == "Customer 1 of 5" and card(tab).till == "Till: 0"
  expect card(tab).headline == "Cherry, 2 to 3 g."
}

test "closing time gives the till and the best, and then the next evening can begin" {
  set_time_limit(8m)
  tab = open_stall()
  serve_four(tab)
  expect colors_in_picture(tab) == ["blueberry", "lemon", "cherry"]
  wind_scoops(tab, ["1", "2", "4"])
  click_and_wait(tab, "Serve")

  // The first cloud and the last were too light.
  expect whole_card(tab)
    == ["Closing time! The till has 23 of 25.", "Best evening: 23", "Next evening"]

  wait(10s)
  before = figures(tab)
  if each(true, false) { tab.press("n") } else { tab.click("Next evening") }
  wait_for_order(tab)
  expect card(tab).customer == "Customer 1 of 5" and card(tab).till == "Till: 0"
  expect figures(tab) == before
}

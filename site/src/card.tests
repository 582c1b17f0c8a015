import test_tabs { BrowserTab, becomes_true, css, role, wait }
import ./visits {
  card, click_and_wait, figures, open_page, open_stall, open_stall_in, open_torn_cloud, point_at,
  press_and_wait, question, seconds_left, serve_four, verdict, wait_for_order, whole_card,
  wind_scoops,
}

with test_tabs

// From the outside in.
fn colors_in_picture(tab: BrowserTab) -> List<Text> {
  List.filled_by(
    tab.count(css(".cut path:not(.cone)")),
    k => tab.attribute(css(".cut path:nth-of-type({k + 1})"), "class") else "",
  )
}

test "the first order shows while the vendor works, and its clock stands still" {
  set_time_limit(4m)
  tab = open_page()
  wait(2s)
  tab.press("n")
  wait(200ms)
  expect whole_card(tab) == [
    "Customer 1 of 5", "Till: 0", "Cherry, 2 to 3 g.", "Colors : not met", "Pattern : met",
    "Weight : not met", "Airiness : met", "Time : met", "30 s left", "Earns nothing if served now",
  ]
  expect tab.is_visible(role(:region, "Order card"))
    and tab.is_visible(role(:img, "The cloud, cut open"))
  expect tab.texts(css(".order [role=status]")) == ["Cherry, 2 to 3 g."]
  expect colors_in_picture(tab) == ["cherry"] and not tab.is_visible("Next evening")

  // The vendor's cloud has too much blueberry in it.
  click_and_wait(tab, "Serve")
  expect verdict(tab).ends_with("A dainty puff.")
  expect card(tab).customer == "Customer 1 of 5" and card(tab).till == "Till: 0"
}

test "the card offers nothing for a cloud that's too small to serve" {
  set_time_limit(4m)
  tab = open_stall()
  expect whole_card(tab) == ["Customer 1 of 5", "Till: 0", "Here comes a customer…"]
  tab.focus(css("canvas"))
  tab.key_down("space")
  expect becomes_true(10s, () => figures(tab).cloud > 100)
  expect card(tab).points.has("Colors : met")
    and card(tab).earnings == "Earns nothing if served now"
  expect becomes_true(10s, () => figures(tab).cloud >= 400)
  expect card(tab).earnings == "Earns 4 coins if served now"
}

test "the seconds run down to nothing, but not while the help or a question is up" {
  set_time_limit(6m)
  tab = open_stall()
  wind_scoops(tab, [])
  for (opens, closes) in [("How to play", "Back to the stall"), ("Start afresh", "Cancel")] {
    click_and_wait(tab, opens)
    before = seconds_left(tab)
    wait(10s)
    expect seconds_left(tab) == before
    tab.click(closes)
    wait(3s)
    expect before - seconds_left(tab) == 3
  }

  // A still hand catches under 2 g of one scoop.
  wait(20s)
  expect card(tab).points.has("Time : not met") and card(tab).clock == "0 s left"
  expect card(tab).earnings == "Earns 3 coins if served now"
  click_and_wait(tab, "Serve")
  expect verdict(tab).ends_with(" 3 coins. Missed: weight, time.")
}

// At 60 frames a second, the figures that show may be a few frames old.
test "a held stick gains nothing while a question or the help is up, and twirls again after" {
  set_time_limit(8m)
  tab = open_stall_in(1280, 760)
  tab.point_at(css("canvas"), 830.0, 400.0)
  tab.pointer_down()
  wait(4s)
  tab.set_frame_rate(60)
  wait(150ms)
  tab.press("1")
  tab.press(each("w", "v", "?"))
  wait(20ms)
  (cloud, seconds) = (figures(tab).cloud, seconds_left(tab))
  expect tab.is_visible(css("dialog")) and cloud > 400

  tab.set_frame_rate(10)
  for _ in 0..10 {
    wait(4s)
    shown = figures(tab)
    expect shown.cloud == cloud and seconds_left(tab) == seconds
    expect shown.cup + shown.air + shown.bowl + shown.cloud + shown.served == shown.poured == 6000
  }

  expect figures(tab).cup == 0
  press_and_wait(tab, ["escape", "1"])
  wait(5s)
  expect figures(tab).cloud > cloud + 100 and seconds_left(tab) <= seconds - 5
}

test "a pinch that's held through the help takes no second tuft" {
  set_time_limit(4m)
  tab = open_torn_cloud()
  whole = figures(tab).cloud
  point_at(tab, -25.0, -22.0)
  tab.pointer_down()
  wait(500ms)
  pinched = figures(tab).cloud
  tab.press("?")
  wait(5s)
  press_and_wait(tab, ["escape"])
  wait(1s)
  expect figures(tab).cloud == pinched < whole and not tab.is_visible(css("dialog"))
}

test "the vendor works on behind the help" {
  set_time_limit(4m)
  tab = open_page()
  press_and_wait(tab, ["?"])
  before = figures(tab).cloud
  wait(5s)
  expect figures(tab).cloud > before + 1000 and tab.is_visible(css("dialog"))
}

test "a heavy cloud that's pinched down and served open earns what the card says, once" {
  set_time_limit(6m)
  tab = open_stall()
  wind_scoops(tab, [])
  click_and_wait(tab, "Serve")
  wait_for_order(tab)
  wind_scoops(tab, ["2", "3", "3"], up_to: 5200)
  expect 5000 < figures(tab).cloud < 5600 and colors_in_picture(tab) == ["mint", "lemon"]
  expect card(tab).customer == "Customer 2 of 5" and card(tab).till == "Till: 4"
  expect card(tab).headline == "Lemon inside mint, 4 to 5 g."
  expect card(tab).points
    == ["Colors : met", "Pattern : met", "Weight : not met", "Airiness : met", "Time : met"]
  expect card(tab).earnings == "Earns 4 coins if served now"

  click_and_wait(tab, "Tear open")
  seconds = seconds_left(tab)
  wait(5s)
  point_at(tab, -25.0, -22.0)
  tab.pointer_down()
  tab.pointer_up()
  wait(300ms)
  before = figures(tab)
  expect 4000 <= before.cloud <= 5000 and seconds_left(tab) == seconds
  expect card(tab).earnings == "Earns 5 coins if served now"

  for _ in 0..2 {
    tab.press("s")
    wait(200ms)
    expect verdict(tab).ends_with(" 5 coins!")
    expect card(tab).customer == "Customer 3 of 5" and card(tab).till == "Till: 9"
    expect figures(tab).cloud == 0 and figures(tab).served == before.cloud + before.served
  }

  wait_for_order(tab)
  expect colors_in_picture(tab) == ["blueberry", "swirls grape"]
  click_and_wait(tab, "Start afresh")
  expect question(tab) == [
    "Start afresh?",
    "You'll lose all that you've served. You'll also lose the 9 coins in the till.",
  ]
  click_and_wait(tab, "Cancel")
  expect card(tab).till == "Till: 9"
  click_and_wait(tab, "Start afresh")
  click_and_wait(tab, "Go ahead")
  wait_for_order(tab)
  expect card(tab).customer == "Customer 1 of 5" and card(tab).till == "Till: 0"
  expect card(tab).headline == "Cherry, 2 to 3 g."
}

test "closing time gives the till and the best, and then the next evening can begin" {
  set_time_limit(8m)
  tab = open_stall()
  serve_four(tab)
  expect colors_in_picture(tab) == ["blueberry", "lemon", "cherry"]
  wind_scoops(tab, ["1", "2", "4"])
  click_and_wait(tab, "Serve")

  // The first cloud and the last were too light.
  expect whole_card(tab)
    == ["Closing time! The till has 23 of 25.", "Best evening: 23", "Next evening"]

  wait(10s)
  before = figures(tab)
  if each(true, false) { tab.press("n") } else { tab.click("Next evening") }
  wait_for_order(tab)
  expect card(tab).customer == "Customer 1 of 5" and card(tab).till == "Till: 0"
  expect figures(tab) == before
}

test "the help opens at its top, and explains the customers" {
  set_time_limit(4m)
  tab = open_stall()
  tab.click("How to play")
  expect tab.bounding_box(css("dialog h2")).y > 0.0
  expect tab.has_text(css("dialog"), "Five customers come each evening.")
  expect tab.has_text(
    css("dialog"),
    "For clean layers, twirl from the first pour, and keep away from the wall.",
  )
  expect tab.texts(css("dialog li strong"))
    == ["Colors.", "Pattern.", "Weight.", "Airiness.", "Time."]
  expect tab.is_visible("Next evening, at closing time")
}

import test_tabs { css }
import ../looking

with test_tabs

test "a cable can be chosen from the keyboard, resized and cut" {
  set_time_limit(5m)
  viewer = looking.open()
  tab = viewer.tab
  tab.press_in("Cable 10", "enter")
  expect tab.has_text(css(".inspector"), "Carries 240 packets a second")

  // This queue is nearly full, so shrinking it spills all that no longer fit.
  tab.type("Queue", "120")
  expect tab.texts(css("[aria-label='Cable 10']")) == ["120 / 120"]
  expect tab.is_visible("120 waiting, which adds 0.5 s to a trip.")

  tab.type("Capacity", "110")
  expect viewer.fair_shares() == "40.0 55.0 55.0 40.0 110.0 30.0"

  tab.click("Cut")
  expect viewer.fair_shares() == "0.0 73.3 73.3 0.0 73.3 0.0"
  expect not tab.is_visible(css(".inspector"))

  // Only Sky, Lime and Orchid can still get through.
  viewer.play(20s)
  expect tab.texts(css("td:nth-child(2)")).map(rate => rate != "0")
    == [false, true, true, false, true, false]
}

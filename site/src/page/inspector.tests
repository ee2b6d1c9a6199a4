import test_tabs { BrowserTab, css, open_tab }
import ../looking
import ../rules/wiring { Cable }

with test_tabs

test "a cable can be chosen from the keyboard, resized and cut" {
  set_time_limit(5m)
  viewer = looking.open()
  tab = viewer.tab
  tab.press_in("Cable 10", "enter")
  expect tab.has_text(css(".inspector"), "Carries 240 packets a second")

  // This queue is nearly full, so shrinking it spills all that no longer fit.
  tab.type("Queue", "120")
  expect tab.texts(css("[aria-label='Cable 10']")) == ["120 / 120"]
  expect tab.is_visible("120 waiting, which adds 0.5 s to a trip.")

  tab.type("Capacity", "110")
  expect viewer.fair_shares() == "40.0 55.0 55.0 40.0 110.0 30.0"

  tab.click("Cut")
  expect viewer.fair_shares() == "0.0 73.3 73.3 0.0 73.3 0.0"
  expect not tab.is_visible(css(".inspector"))

  // Only Sky, Lime and Orchid can still get through.
  viewer.play(20s)
  expect tab.texts(css(".standings td:nth-child(2)")).map(rate => rate != "0")
    == [false, true, true, false, true, false]
}

fn kind(tab: BrowserTab) -> Text { tab.texts(css(".inspector [aria-pressed=true]")).join(", ") }

// Chooses each of Near and far's cables in turn.
fn kinds(tab: BrowserTab) -> List<Text> {
  var found = List<Text>()
  for cable in 1..=5 {
    tab.press_in("Cable {cable}", "enter")
    found.push(kind(tab))
  }

  found
}

test "the panel offers the three kinds, and says how the present one works" {
  set_time_limit(3m)
  tab = open_tab("/")
  tab.press_in("Cable 10", "enter")
  tab.type("Queue", "120")
  expect tab.texts(css(".inspector .segmented button"))
    == ["First come", "Early drop", "Take turns"]
  expect kind(tab) == "First come" and tab.has_text(css(".how"), "in the order they came")
  (ledger, shares) = (tab.texts(css(".ledger dd")), looking.fair_column(tab))

  tab.click("Take turns")
  expect kind(tab) == "Take turns" and tab.has_text(css(".how"), "in proportion to their senders")
  expect tab.is_visible("120 waiting, which adds an average of 0.5 s to a trip.")

  tab.click("Early drop")
  expect kind(tab) == "Early drop" and tab.has_text(css(".how"), "by chance")
  expect tab.is_visible("120 waiting, which adds 0.5 s to a trip.")
  expect tab.texts(css(".ledger dd")) == ledger and looking.fair_column(tab) == shares
}

test "Q steps through the chosen queue's kinds, and a kind lasts until the scene starts over" {
  set_time_limit(3m)
  tab = open_tab("/")
  tab.click("Near and far")
  tab.press("q")
  expect not tab.is_visible(css(".inspector"))
  expect kinds(tab) == List<Text>.filled(5, "First come")

  for next in ["Early drop", "Take turns", "First come", "Early drop"] {
    tab.press("q")
    expect kind(tab) == next
  }

  tab.press_in("Queue", "q")
  expect kind(tab) == "Take turns" and looking.fair_column(tab) == "150.0 150.0"
  tab.type("Capacity", "200")
  tab.type("Queue", "300")
  tab.click("Delta")
  tab.click("Near and far")
  tab.press("q")
  expect kinds(tab) == List<Text>.filled(4, "First come") + ["Take turns"]

  tab.click("Start over")
  expect kinds(tab) == List<Text>.filled(5, "First come")

  tab.click("Keys")
  expect tab.has_text(css(".shortcuts"), "Change the chosen queue's kind")
}

// Coral and Aqua have 40 senders each and Violet has 30, so they keep 12, 12 and 9 of 33.
test "the panel lists what each town has waiting in the queue, and is losing there" {
  set_time_limit(3m)
  tab = open_tab("/")
  tab.press_in("Cable 10", "enter")
  tab.click("Take turns")
  tab.type("Queue", "33")

  var twin = stage.under_way(:delta), wiring = copy twin.plan().wiring
  wiring.cables[9] = Cable { ..wiring.cable(9), queue_limit: 33, kind: :take_turns }
  twin.rewire(wiring)
  losses = [0, 3, 5].map(town => F64(twin.meter.loss(9, town)).to_fixed(1))
  expect tab.texts(css(".inspector td"))
    == ["Coral", "12", losses[0], "Aqua", "12", losses[1], "Violet", "9", losses[2]]

  tab.resize(390, 800)
  expect not tab.overflows_horizontally(css("aside, .inspector, .inspector :is(th, td, button)"))
}

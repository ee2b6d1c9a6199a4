import shading { vec2 }
import test_tabs { BrowserTab, css, open_tab }
import ../looking { fair_column }
import ../picture/towns
import ../rules/samples { with_cable }
import ./stage

with test_tabs

test "a cable can be chosen from the keyboard, resized and cut" {
  set_time_limit(5m)
  viewer = looking.open()
  tab = viewer.tab
  tab.press_in("Cable 10", "enter")
  expect tab.has_text(css(".inspector"), "Carries 240 packets a second")

  // This queue is nearly full, so shrinking it spills all that no longer fit.
  tab.type("Queue", "120")
  expect tab.texts(css("[aria-label='Cable 10']")) == ["120 / 120"]
  expect tab.is_visible("120 waiting, which adds 0.5 s to a trip.")

  tab.type("Capacity", "110")
  expect viewer.fair_shares() == "40.0 55.0 55.0 40.0 110.0 30.0"

  tab.click("Cut")
  expect viewer.fair_shares() == "0.0 73.3 73.3 0.0 73.3 0.0"
  expect not tab.is_visible(css(".inspector"))

  // Only Sky, Lime and Orchid can still get through.
  viewer.play(20s)
  expect tab.texts(css(".standings td:nth-child(2)")).map(rate => rate != "0")
    == [false, true, true, false, true, false]
}

fn kind(tab: BrowserTab) -> Text { tab.texts(css(".inspector [aria-pressed=true]")).join(", ") }

// Chooses each of Near and far's cables in turn.
fn kinds(tab: BrowserTab) -> List<Text> {
  var found = List<Text>()
  for cable in 1..=5 {
    tab.press_in("Cable {cable}", "enter")
    found.push(kind(tab))
  }

  found
}

test "the panel offers the three kinds, and says how the present one works" {
  set_time_limit(3m)
  tab = open_tab("/")
  tab.press_in("Cable 10", "enter")
  tab.type("Queue", "120")
  expect tab.texts(css(".inspector .segmented button"))
    == ["First come", "Early drop", "Take turns"]
  expect kind(tab) == "First come" and tab.has_text(css(".how"), "in the order they came")
  (ledger, shares) = (tab.texts(css(".ledger dd")), fair_column(tab))

  tab.click("Take turns")
  expect kind(tab) == "Take turns" and tab.has_text(css(".how"), "in proportion to their senders")
  expect tab.is_visible("120 waiting, which adds an average of 0.5 s to a trip.")

  tab.click("Early drop")
  expect kind(tab) == "Early drop" and tab.has_text(css(".how"), "by chance")
  expect tab.is_visible("120 waiting, which adds 0.5 s to a trip.")
  expect tab.texts(css(".ledger dd")) == ledger and fair_column(tab) == shares
}

test "Q steps through the chosen queue's kinds, and a kind lasts until the scene starts over" {
  set_time_limit(3m)
  tab = open_tab("/")
  tab.click("Near and far")
  tab.press("q")
  expect not tab.is_visible(css(".inspector"))
  expect kinds(tab) == List<Text>.filled(5, "First come")

  for next in ["Early drop", "Take turns", "First come", "Early drop"] {
    tab.press("q")
    expect kind(tab) == next
  }

  tab.press_in("Queue", "q")
  expect kind(tab) == "Take turns" and fair_column(tab) == "150.0 150.0"
  tab.type("Capacity", "200")
  tab.type("Queue", "300")
  tab.click("Delta")
  tab.click("Near and far")
  tab.press("q")
  expect kinds(tab) == List<Text>.filled(4, "First come") + ["Take turns"]

  tab.click("Start over")
  expect kinds(tab) == List<Text>.filled(5, "First come")

  tab.click("Keys")
  expect tab.has_text(css(".shortcuts"), "Change the chosen queue's kind")
}

// Coral and Aqua have 40 senders each and Violet has 30, so they keep 12, 12 and 9 of 33.
test "the panel lists what each town has waiting in the queue, and is losing there" {
  set_time_limit(3m)
  tab = open_tab("/")
  tab.press_in("Cable 10", "enter")
  tab.click("Take turns")
  tab.type("Queue", "33")

  var twin = stage.under_way(:delta)
  twin.rewire(with_cable(twin.plan().wiring, 9, queue_limit: 33, kind: :take_turns))
  losses = [0, 3, 5].map(town => F64(twin.meter.loss(9, town)).to_fixed(1))
  expect tab.texts(css(".inspector td"))
    == ["Coral", "12", losses[0], "Aqua", "12", losses[1], "Violet", "9", losses[2]]

  tab.resize(390, 800)
  expect not tab.overflows_horizontally(css("aside, .inspector, .inspector :is(th, td, button)"))
}

test "a queue that's shrunk sheds packets, which its panel and the ledger count at once" {
  set_time_limit(3m)
  tab = open_tab("/")
  tab.press_in("Cable 7", "enter")
  (waiting, losing) = (css(".inspector td:nth-child(2)"), css(".inspector td:nth-child(3)"))
  expect tab.texts(css(".inspector td:first-child")) == ["Coral", "Sky", "Lime"]
  expect tab.texts(waiting) == ["9", "12", "6"]
  before = tab.texts(css(".ledger dd"))
  expect (before[0], before[2]) == ("594", "150") and tab.is_visible("All 13,617 packets")

  tab.type("Queue", "7")
  expect tab.texts(waiting) == ["4", "2", "1"] and tab.texts(losing) == ["2.0", "4.0", "2.0"]
  expect tab.texts(css(".ledger dd")) == ["574", before[1], "170", before[3]]
  expect tab.is_visible("All 13,617 packets")
}

// ## A town's panel

// Whose panel is open, and for a town, its size.
fn heading(tab: BrowserTab) -> List<Text> { tab.texts(css(".inspector :is(h2, .size)")) }

fn choose(tab: BrowserTab, town: Str) { tab.press_in("Follow {town}", "enter") }

test "a town's slider changes Fair at once, and works from the keyboard" {
  set_time_limit(3m)
  tab = open_tab("/")
  tab.click("One cable")
  choose(tab, "Coral")
  expect heading(tab) == ["Coral", "50 senders"] and tab.is_visible("Coral's sender 1")
  tab.type("Senders", "100")
  expect heading(tab) == ["Coral", "100 senders"] and fair_column(tab) == "112.0 56.0 56.0 56.0"

  for (key, senders) in [("right", 100), ("left", 90), ("home", 10), ("left", 10), ("up", 20)] {
    tab.press_in("Senders", key)
    expect heading(tab) == ["Coral", "{senders} senders"] and tab.value("Senders") == "{senders}"
  }

  choose(tab, "Sky")
  expect heading(tab) == ["Sky", "50 senders"] and tab.value("Senders") == "50"

  tab.click("Long road")
  choose(tab, "Coral")
  tab.type("Senders", "100")
  expect fair_column(tab) == "146.6 73.3 73.3 73.3"

  tab.click("Delta")
  choose(tab, "Violet")
  tab.type("Senders", "90")
  expect fair_column(tab) == "50.0 50.0 50.0 58.4 120.0 131.5"

  tab.resize(390, 800)
  expect not tab.overflows_horizontally(css("aside, .inspector"))
}

test "a town's panel replaces a cable's, and its size lasts until the scene starts over" {
  set_time_limit(3m)
  tab = open_tab("/")
  tab.press_in("Cable 7", "enter")
  choose(tab, "Lime")
  shares = fair_column(tab)
  tab.press("q")
  tab.press("x")
  expect heading(tab) == ["Lime", "40 senders"] and fair_column(tab) == shares
  tab.press_in("Cable 7", "enter")
  expect heading(tab) == ["Cable 7"] and kind(tab) == "First come"

  choose(tab, "Lime")
  tab.type("Senders", "60")
  tab.click("Long road")
  expect heading(tab).is_empty()
  tab.click("Delta")
  expect heading(tab).is_empty()
  choose(tab, "Lime")
  expect heading(tab) == ["Lime", "60 senders"]

  tab.click("Start over")
  expect heading(tab).is_empty()
  choose(tab, "Lime")
  expect heading(tab) == ["Lime", "40 senders"] and fair_column(tab) == shares
}

test "an added town begins with 40, and can be made smaller before time has moved" {
  set_time_limit(5m)
  viewer = looking.open(:bottleneck)
  tab = viewer.tab
  viewer.draw()
  choose(tab, "Coral")
  tab.click("Add a town")
  viewer.tap(vec2(560, 230))
  expect heading(tab).is_empty()
  viewer.tap(vec2(560, 230))
  expect heading(tab) == ["Orchid", "40 senders"]
  expect fair_column(tab) == "58.3 58.3 58.3 58.3 46.6"

  tab.type("Senders", "10")
  tab.press_in("Senders", "left")
  viewer.draw()
  expect heading(tab) == ["Orchid", "10 senders"]
  expect fair_column(tab) == "66.6 66.6 66.6 66.6 13.3"

  viewer.tap(vec2(800, 750))
  expect heading(tab).is_empty()
}

fn chart(tab: BrowserTab) -> List<Text> {
  [".own", ".average"].map(line => tab.attribute(css(line), "points") else panic("no line"))
    + tab.texts(css(".allowance"))
}

test "the chart stays with its sender, and goes to the first of its town if that one goes" {
  set_time_limit(5m)
  (viewer, petals) = (looking.open(), towns.petals(stage.under_way(:delta)))
  tab = viewer.tab
  viewer.draw()
  viewer.tap(vec2(150, 170))
  viewer.tap(petals[44].tip)
  expect tab.is_visible("Sky's sender 5") and heading(tab) == ["Coral", "40 senders"]
  before = chart(tab)
  for senders in ["100", "10", "40"] {
    tab.type("Senders", senders)
    expect tab.is_visible("Sky's sender 5") and chart(tab) == before
  }

  choose(tab, "Lime")
  viewer.tap(petals[80 + 29].tip)
  tab.type("Senders", "30")
  expect tab.is_visible("Lime's sender 30")

  // The pointer is still where that petal was.
  tab.type("Senders", "20")
  viewer.draw()
  expect tab.is_visible("Lime's sender 1")
  tab.type("Senders", "40")
  expect tab.is_visible("Lime's sender 1")
}

test "a scene opens on Coral's sender 21, or on its first if it has been left with fewer" {
  set_time_limit(3m)
  tab = open_tab("/")
  for (senders, followed) in [(20, 1), (30, 21)] {
    choose(tab, "Coral")
    tab.type("Senders", "{senders}")
    tab.click("Long road")
    tab.click("Delta")
    expect tab.is_visible("Coral's sender {followed}")
  }

  // It has taken over the packets of the least busy of those that went.
  fewest = stage.under_way(:delta).network.senders[20..40].map(it => it.in_flight.size).sorted()[0]
  expect tab.is_visible("Allowed 1, with {fewest} in flight")
}

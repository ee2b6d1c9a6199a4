import test_tabs { BrowserTab, css, in_row, open_tab, wait }
import ../looking { fair_column }

with test_tabs

fn numbers(tab: BrowserTab, selector: Str) -> List<Int> {
  tab.texts(css(selector)).map(text => text.replace(",", "").to_int() else panic("not a number"))
}

// Coral, Sky and Lime split 150. Orchid gets what Sky and Lime leave of 220. Aqua's 40 senders and
// Violet's 30 split the 190 that Coral leaves of 240, rounded down.
test "the table has each town's fair share, and what it really gets" {
  set_time_limit(3m)
  tab = open_tab("/")
  expect tab.texts(css(".share .name")) == ["Coral", "Sky", "Lime", "Aqua", "Orchid", "Violet"]
  expect fair_column(tab) == "50.0 50.0 50.0 108.5 120.0 81.4"

  tab.click("Near and far")
  expect tab.has_text(css(".lesson"), "Coral is near")
  expect fair_column(tab) == "150.0 150.0"
  [near, far] = numbers(tab, ".standings td:nth-child(2)") else panic("there are two towns")
  expect near > 150 > far and 240 < near + far <= 305
  expect tab.texts(css(".standings td:nth-child(4)")).map(trip => trip.first_bytes(2))
    == ["1.", "5."]
}

test "the README's first experiment runs as shown" {
  set_time_limit(10m)
  viewer = looking.open(:near_and_far)
  (tab, gets) = (viewer.tab, ".standings td:nth-child(2)")
  viewer.draw()
  expect fair_column(tab) == "150.0 150.0"
  expect numbers(tab, gets)[0] > 200 and numbers(tab, gets)[1] < 100

  viewer.tap(stage.under_way(:near_and_far).layout.coil(4).eye)
  expect tab.texts(css(".inspector h2")) == ["Cable 5"]
  tab.click("Take turns")
  tab.click("Fast")
  wait(15s)
  expect fair_column(tab) == "150.0 150.0" and 120 <= numbers(tab, gets)[1] <= 150
}

test "the lessons invite the cures, and the legend explains their marks" {
  set_time_limit(3m)
  tab = open_tab("/")
  for (scene, cure) in [
    ("One cable", "Early drop"), ("Near and far", "Take turns"), ("Long road", "Take turns"),
  ] {
    tab.click(scene)
    expect tab.has_text(css(".lesson"), "try {cure}") and tab.has_text(css(".legend"), "is {cure}")
  }
}

test "the ledger accounts for every packet" {
  set_time_limit(3m)
  tab = open_tab("/")
  counts = numbers(tab, ".ledger dd")
  expect tab.texts(css(".made")) == ["All {counts.sum().with_commas()} packets"]

  senders = stage.under_way(:delta).network.senders
  places = senders.flat_map(sender => sender.in_flight.map(packet => packet.place))
  expect counts[1] == places.count(place => place is :traveling(_, _))
  expect counts[2] == places.count(place => place is :returning(_, _, _))
  expect counts[3] == senders.sum(sender => sender.delivered.count)
  expect tab.texts(css(".allowance"))
    == ["Allowed {senders[20].allowance}, with {senders[20].in_flight.size} in flight"]
}

// Opens a scene, and sets one cable's capacity. Without a GPU, the world stands still.
fn pinched(scene: Str, cable: Str, capacity: Int) -> BrowserTab {
  tab = open_tab("/")
  tab.click(scene)
  tab.press_in(cable, "enter")
  tab.type("Capacity", "{capacity}")
  tab
}

test "Fair has one decimal place, and is rounded down" {
  set_time_limit(3m)
  tab = pinched("One cable", "Cable 5", 10)
  expect tab.has_text(css(".inspector"), "Carries 10 packets a second")
  expect fair_column(tab) == "2.5 2.5 2.5 2.5"
  tab.type("Capacity", "150")
  expect fair_column(tab) == "37.5 37.5 37.5 37.5"

  tab.type("Capacity", "13")
  expect fair_column(tab) == "3.2 3.2 3.2 3.2"
  tab.type("Capacity", "27")
  expect fair_column(tab) == "6.7 6.7 6.7 6.7"

  expect fair_column(pinched("Near and far", "Cable 5", 99)) == "49.5 49.5"
  expect fair_column(pinched("Delta", "Cable 7", 50)) == "16.6 16.6 16.6 127.6 186.6 95.7"
}

test "a share that's a whole number of tenths reads as just that" {
  set_time_limit(3m)
  tab = pinched("Near and far", "Cable 5", 100)
  expect fair_column(tab) == "50.0 50.0"
  tab.type("Capacity", "11")
  expect fair_column(tab) == "5.5 5.5"

  expect fair_column(pinched("Delta", "Cable 10", 11)) == "4.0 73.0 73.0 4.0 74.0 3.0"
  expect fair_column(pinched("Long road", "Cable 5", 31)) == "15.5 204.5 15.5 204.5"
}

fn bar_percent(tab: BrowserTab, town: Str) -> F64 {
  style = tab.attribute(in_row(town, css(".fill")), "style") else ""
  style.replace("width:", "").replace("%;", "").trim().to_float() else panic("no width")
}

test "a bar is drawn from figures that haven't been rounded" {
  set_time_limit(3m)
  tab = pinched("Near and far", "Cable 5", 99)
  gets = F64(stage.under_way(:near_and_far).meter.reading(1).rate)
  expect (bar_percent(tab, "Sky") - 100 * gets / 49.5).abs() < 0.01
}

test "a bar stops at 190% of its outline, and Gets doesn't change until time passes" {
  set_time_limit(3m)
  tab = pinched("Near and far", "Cable 5", 100)
  expect fair_column(tab) == "50.0 50.0"
  expect numbers(tab, ".standings td:nth-child(2)") == [256, 34]
  expect bar_percent(tab, "Coral") == 190 and bar_percent(tab, "Sky").round() == 69
}

// A test's browser draws no scroll bars. But in a narrow window the panel is as wide as the window,
// so this leaves it just the room that it has on a desktop, within its border and its scroll bar.
fn make_room_for_scroll_bar(tab: BrowserTab, pixels: Int) {
  tab.resize(1366, 650)
  room = tab.bounding_box(css("aside")).width.to_int_clamped() - 1 - pixels
  tab.resize(room, 650)
  expect tab.bounding_box(css("aside")).width == F64(room)
}

// Nothing scrolls sideways, and nothing is cut off.
fn expect_to_fit(tab: BrowserTab) {
  expect not tab.overflows_horizontally(css("html, aside, .data-table, [role=tablist], .inspector"))
  expect not tab.overflows_horizontally(css("aside :is(th, td, p, button, label, dl)"))
}

test "the table and a cable's list of towns fit beside a scroll bar" {
  set_time_limit(3m)
  tab = open_tab("/")
  tab.press_in("Cable 1", "enter")
  tab.click("Cut")
  tab.press_in("Cable 7", "enter")
  for pixels in [15, 17] {
    make_room_for_scroll_bar(tab, pixels)
    expect tab.is_visible("Trip") and tab.texts(css(".standings td:last-child"))[0] == "no route"
    expect tab.count(css(".inspector td")) == 9
    expect_to_fit(tab)
  }
}

test "all of the panel fits beside the widest scroll bar, in every scene and whatever is chosen" {
  set_time_limit(5m)
  tab = open_tab("/")
  make_room_for_scroll_bar(tab, 17)
  for scene in Scene.all {
    tab.click(scene.title)
    expect_to_fit(tab)
    tab.press_in("Cable 5", "enter")
    for (capacity, queue_limit) in [(400, 1200), (10, 7), (400, 7)] {
      tab.type("Capacity", "{capacity}")
      tab.type("Queue", "{queue_limit}")
      tab.press("q")
      expect_to_fit(tab)
    }

    tab.click("Cut")
    tab.press_in("Follow Coral", "enter")
    tab.type("Senders", "100")
    expect_to_fit(tab)
  }
}

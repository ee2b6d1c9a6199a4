import test_tabs { BrowserTab, css, open_tab }

with test_tabs

fn numbers(tab: BrowserTab, selector: Str) -> List<Int> {
  tab.texts(css(selector)).map(text => text.replace(",", "").to_int() else panic("not a number"))
}

// Coral, Sky and Lime split 150. Orchid gets what Sky and Lime leave of 220. Aqua's 40 senders and
// Violet's 30 split the 190 that Coral leaves of 240, rounded down.
test "the table has each town's fair share, and what it really gets" {
  set_time_limit(3m)
  tab = open_tab("/")
  expect tab.texts(css(".share .name")) == ["Coral", "Sky", "Lime", "Aqua", "Orchid", "Violet"]
  expect numbers(tab, "td:nth-child(3)") == [50, 50, 50, 108, 120, 81]

  tab.click("Near and far")
  expect tab.has_text(css(".lesson"), "Coral is near")
  expect numbers(tab, "td:nth-child(3)") == [150, 150]
  [near, far] = numbers(tab, "td:nth-child(2)") else panic("there are two towns")
  expect near > 150 > far and 240 < near + far <= 305
  expect tab.texts(css("td:nth-child(4)")).map(trip => trip.first_bytes(2)) == ["1.", "5."]
}

test "the ledger accounts for every packet" {
  set_time_limit(3m)
  tab = open_tab("/")
  counts = numbers(tab, ".ledger dd")
  expect tab.texts(css(".made")) == ["All {counts.sum().with_commas()} packets"]

  senders = stage.under_way(:delta).network.senders
  places = senders.flat_map(sender => sender.in_flight.map(packet => packet.place))
  expect counts[1] == places.count(place => place is :traveling(_, _))
  expect counts[2] == places.count(place => place is :returning(_, _, _))
  expect counts[3] == senders.sum(sender => sender.delivered.count)
  expect tab.texts(css(".allowance"))
    == ["Allowed {senders[20].allowance}, with {senders[20].in_flight.size} in flight"]
}

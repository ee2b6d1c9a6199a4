import test_tabs { css, open_tab }

with test_tabs

test "keys choose the pace and the tool, cut a cable and start over" {
  set_time_limit(3m)
  tab = open_tab("/")
  chosen = css(".toolbar [aria-pressed=true]")
  tab.press("p")
  tab.press("m")
  expect tab.texts(chosen) == ["Move", "Pause"]
  tab.press("p")
  expect tab.texts(chosen) == ["Move", "Play"]

  tab.press_in("Cable 1", "enter")
  tab.press("x")
  expect tab.texts(css("td:nth-child(3)"))[0] == "0.0"
  tab.click("Start over")
  expect tab.texts(css("td:nth-child(3)"))[0] == "50.0"
}

test "a look at another scene doesn't undo the student's edits" {
  set_time_limit(3m)
  tab = open_tab("/")
  tab.press_in("Cable 7", "enter")
  tab.type("Capacity", "50")
  tab.press_in("Delta", "right")
  tab.press("left")
  expect tab.texts(css("td:nth-child(3)")) == ["16.6", "16.6", "16.6", "127.3", "186.6", "95.5"]
}

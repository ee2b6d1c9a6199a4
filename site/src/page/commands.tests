import random
import test_tabs { BrowserTab, css, open_tab }

with test_tabs

test "keys choose the pace and the tool, cut a cable and start over" {
  set_time_limit(3m)
  tab = open_tab("/")
  chosen = css(".toolbar [aria-pressed=true]")
  tab.press("p")
  tab.press("m")
  expect tab.texts(chosen) == ["Move", "Pause"]
  tab.press("p")
  expect tab.texts(chosen) == ["Move", "Play"]

  tab.press_in("Cable 1", "enter")
  tab.press("x")
  expect tab.texts(css(".standings td:nth-child(3)"))[0] == "0.0"
  tab.click("Start over")
  expect tab.texts(css(".standings td:nth-child(3)"))[0] == "50.0"
}

test "a pace's key goes back to Play when it's pressed again, and no scene resets the toolbar" {
  set_time_limit(3m)
  tab = open_tab("/")
  chosen = css(".toolbar [aria-pressed=true]")
  tab.click("Pause")
  for (key, pace) in [
    ("s", "Slow"), ("f", "Fast"), ("f", "Play"), ("s", "Slow"), ("s", "Play"), ("p", "Pause"),
    ("s", "Slow"),
  ] {
    tab.press(key)
    expect tab.texts(chosen) == ["Draw cables", pace]
  }

  tab.press("t")
  tab.press("f")
  tab.click("Long road")
  tab.press("shift+r")
  expect tab.texts(chosen) == ["Add a town", "Fast"]
}

test "a look at another scene doesn't undo the student's edits" {
  set_time_limit(3m)
  tab = open_tab("/")
  tab.press_in("Cable 7", "enter")
  tab.type("Capacity", "50")
  tab.press_in("Delta", "right")
  tab.press("left")
  expect tab.texts(css(".standings td:nth-child(3)"))
    == ["16.6", "16.6", "16.6", "127.6", "186.6", "95.7"]
}

// All the figures of a world. Without a GPU, it stands still.
fn figures(tab: BrowserTab) -> List<Text> { tab.texts(css(".count, .standings td, .ledger dd")) }

test "each scene is as it was left, until it's started over" {
  set_time_limit(5m)
  tab = open_tab("/")
  var scene = Scene.delta, fresh = Map<Scene, List<Text>>(), left = Map<Scene, List<Text>>()
  var rng = random.new(1)
  for _ in 0..30 {
    if not fresh.has(scene) { fresh[scene] = figures(tab) }
    if rng.below(4) == 0 {
      tab.click("Start over")
      expect figures(tab) == fresh[scene]
    } else {
      tab.press_in("Cable {1 + rng.below(5)}", "enter")
      tab.type(["Queue", "Capacity"][rng.below(2)], "{10 + rng.below(100)}")
    }

    left[scene] = figures(tab)
    scene = Scene.all[rng.below(Scene.all.size)]
    tab.click(scene.title)
    if left.get(scene) is some(expected) { expect figures(tab) == expected }
  }

  expect fresh.size == Scene.all.size
}

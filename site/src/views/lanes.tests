import test_tabs { BrowserTab, open_tab }
import ./acting { pick }

with test_tabs

const walk = "Wren to F3, at 0.0s"

// Presses a clip `inset` pixels from its left, and moves the pointer by some seconds.
fn pull(tab: BrowserTab, clip: Str, inset: F64, seconds: F64) {
  (bar, ruler) = (tab.bounding_box(clip), tab.bounding_box("Playhead"))
  tab.point_at(clip, inset, 10.0)
  tab.pointer_down()

  // The example's ruler is 22 seconds long.
  tab.point_at("Playhead", bar.x + inset - ruler.x + seconds * ruler.width / 22.0, 10.0)
}

fn open_editor() -> BrowserTab {
  tab = open_tab("/")
  tab.resize(1440, 1000)
  tab
}

test "a clip is dragged to a new time, as one step to undo" {
  tab = open_editor()
  pull(tab, walk, 20.0, 1.5)
  tab.pointer_up()
  expect tab.value("Starts (seconds)") == "1.5" and tab.value("Lasts (seconds)") == "2.2"
  tab.click("Undo")
  expect tab.is_visible(walk) and tab.is_disabled("Undo")
}

test "a clip is stretched by its end" {
  tab = open_editor()
  pull(tab, walk, tab.bounding_box(walk).width - 3.0, 1.0)
  tab.pointer_up()
  expect tab.value("Starts (seconds)") == "0.0" and tab.value("Lasts (seconds)") == "3.2"
}

test "Escape abandons a drag" {
  tab = open_editor()
  pull(tab, walk, 20.0, 3.0)
  expect tab.is_visible("Wren to F3, at 3.0s")
  tab.press("escape")
  tab.pointer_up()
  expect tab.is_visible(walk) and tab.is_disabled("Undo")
}

test "a drag doesn't go on in another scene" {
  (tab, other) = (open_editor(), open_tab("/"))
  pull(tab, walk, 20.0, 3.0)
  pick(other, "Scenes", "The Queen's Vault")
  tab.pointer_up()
  expect tab.is_visible("Cast and props") and tab.is_disabled("Undo")
}

test "a choice brings its branches, but not what plays on all of them" {
  tab = open_editor()
  pull(tab, "How do you get past him?, at 5.0s", 20.0, 1.0)
  tab.pointer_up()
  expect tab.is_visible("Give Brass key, at 9.8s") and tab.is_visible("Open North gate, at 15.6s")
}

test "with Shift, all that follows comes too" {
  tab = open_editor()
  tab.key_down("shift")
  pull(tab, "Give Brass key, at 8.8s", 20.0, 1.0)
  tab.pointer_up()
  expect tab.is_visible("Take 5 Coins, at 5.6s") and tab.is_visible("Open North gate, at 16.6s")
}

import test_tabs { css, open_tab, role, wait }
import ./rules/saved { first_library, read_library }
import ./views/reading { belongings, clock, track }

with test_tabs

test "the keys step through the boundaries, stopping both before and after a choice" {
  tab = open_tab("/")
  var stops = List<Text>()
  for _ in 0..6 {
    tab.press(".")
    stops.push("{clock(tab).cut(' ').0}{if tab.count(css(".question")) == 1 { "?" } else { "" }}")
  }

  expect stops == ["1.8s", "2.2s", "4.8s", "5.0s?", "5.0s", "5.6s"]
  tab.press(",")
  tab.press(",")
  expect tab.count(css(".question")) == 1
}

test "the keys skip, nudge, delete and undo" {
  tab = open_tab("/")
  tab.press("s")
  expect belongings(tab).has("Brass key")

  tab.click("Give Brass key, at 8.8s")
  tab.press("]")
  expect tab.is_visible("Give Brass key, at 8.9s")
  tab.press("delete")
  expect not track(tab, "Lasting").has("Give Brass key")
  tab.press("ctrl+z")
  expect track(tab, "Lasting").has("Give Brass key")
}

test "the keys nudge a clip earlier and duplicate it, and W watches and pauses" {
  tab = open_tab("/")
  tab.set_frame_rate(10)
  tab.click("Give 2 Tonics, at 11.8s")
  tab.press("[")
  tab.press("ctrl+d")
  expect track(tab, "Lasting").count(label => label == "Give 2 Tonics") == 2
  expect tab.is_visible("Give 2 Tonics, at 11.7s") and tab.is_visible("Give 2 Tonics, at 12.2s")

  before = clock(tab)
  tab.press("w")
  wait(1s)
  expect tab.is_visible("Pause") and clock(tab) != before

  tab.press("w")
  paused = clock(tab)
  wait(1s)
  expect tab.is_visible("Watch") and clock(tab) == paused
}

test "braces move a clip with all that follows it, on every branch" {
  tab = open_tab("/")
  tab.click("Give 2 Tonics, at 11.8s")
  tab.press("}")
  expect tab.is_visible("Give 2 Tonics, at 11.9s") and tab.is_visible("Open North gate, at 15.7s")
  expect clock(tab) == "11.9s / 19.9s" and tab.is_visible("Give Brass key, at 8.8s")
  tab.click("Show Bluff › A favor")
  expect tab.is_visible("Give Sewer map, at 12.1s") and tab.is_visible("Give Brass key, at 11.2s")

  tab.press("\{")
  expect tab.is_visible("Give 2 Tonics, at 11.8s") and clock(tab) == "11.8s / 19.8s"
  expect read_library(tab.stored(:local, "cutscenes") else "") == first_library()
}

test "braces need a clip and room to move it, and a run of them is one step to undo" {
  tab = open_tab("/")
  tab.press("}")
  tab.click("Edit Wren")
  tab.press("}")
  tab.click("Wren to F3, at 0.0s")
  tab.press("\{")
  expect tab.is_disabled("Undo")

  tab.press("}")
  tab.press("}")
  expect tab.is_visible("Hide controls, at 0.2s")
  tab.click("Undo")
  expect tab.is_visible("Hide controls, at 0.0s") and tab.is_disabled("Undo")
}

test "in a text field, braces are only typed" {
  tab = open_tab("/")
  tab.click("Wren: Five coins, and you never saw me., at 5.0s")
  tab.type("Says", "")
  for key in ["\{", "}", "}"] { tab.press_in("Says", key) }
  expect tab.value("Says") == "\{}}" and tab.value("Starts (seconds)") == "5.0"
}

test "keys that are typed in a field aren't commands" {
  tab = open_tab("/")
  tab.click("Edit Wren")
  tab.press_in("Name", "s")
  tab.press_in("Name", "delete")
  expect tab.is_visible("Skip now") and tab.count(css(".character")) == 3
}

test "the help opens and closes" {
  tab = open_tab("/")
  tab.click("Help")
  expect tab.has_text(role(:dialog), "Next boundary")
  expect tab.has_text(role(:dialog), "Move it and all that follows earlier")
  expect tab.texts(css("dialog kbd kbd")).has("\{") and tab.texts(css("dialog kbd kbd")).has("}")
  tab.click("Got it")
  expect tab.count(role(:dialog)) == 0
}

test "random use never breaks the page" {
  set_time_limit(120s)
  open_tab("/").run_random_steps(80)
}

test "the page fits a phone, a tablet and a laptop" {
  tab = open_tab("/")
  tab.resize(each(360, 800, 1280), 800)
  tab.click("1 choice needs a default")
  expect not tab.overflows_horizontally(css("html"))
    and not tab.overflows_horizontally(css(".endings"))
}

test "a zoomed timeline scrolls to the playhead" {
  tab = open_tab("/")
  tab.click("Zoom in")
  tab.click("Zoom in")
  tab.click("1 choice needs a default")
  (playhead, frame) = (tab.bounding_box(css(".playhead")), tab.bounding_box(css("#timeline")))
  expect frame.x + 210.0 < playhead.x < frame.x + frame.width
}

import test_tabs { css, open_tab, role }
import ./views/reading { belongings, clock, scrub, track }

with test_tabs

test "the keys step through the boundaries, stopping both before and after a choice" {
  tab = open_tab("/")
  var stops = List<Text>()
  for _ in 0..6 {
    tab.press(".")
    stops.push("{clock(tab).cut(' ').0}{if tab.count(css(".question")) == 1 { "?" } else { "" }}")
  }

  expect stops == ["1.8s", "2.2s", "4.8s", "5.0s?", "5.0s", "5.6s"]
  tab.press(",")
  tab.press(",")
  expect tab.count(css(".question")) == 1
}

test "the keys skip, nudge, delete and undo" {
  tab = open_tab("/")
  tab.press("s")
  expect belongings(tab).has("Brass key")

  tab.click("Give Brass key, at 8.8s")
  tab.press("]")
  expect tab.is_visible("Give Brass key, at 8.9s")
  tab.press("delete")
  expect not track(tab, "Lasting").has("Give Brass key")
  tab.press("ctrl+z")
  expect track(tab, "Lasting").has("Give Brass key")
}

test "keys that are typed in a field aren't commands" {
  tab = open_tab("/")
  tab.click("Edit Wren")
  tab.press_in("Name", "s")
  tab.press_in("Name", "delete")
  expect tab.is_visible("Skip now") and tab.count(css(".character")) == 3
}

test "the help opens and closes" {
  tab = open_tab("/")
  tab.click("Help")
  expect tab.has_text(role(:dialog), "Next boundary")
  tab.click("Got it")
  expect tab.count(role(:dialog)) == 0
}

test "random use never breaks the page" {
  set_time_limit(120s)
  open_tab("/").run_random_steps(80)
}

test "the page fits a phone, a tablet and a laptop" {
  tab = open_tab("/")
  tab.resize(each(360, 800, 1280), 800)
  tab.click("1 choice needs a default")
  expect not tab.overflows_horizontally(css("html"))
    and not tab.overflows_horizontally(css(".endings"))
}

test "a zoomed timeline scrolls to the playhead" {
  tab = open_tab("/")
  tab.click("Zoom in")
  tab.click("Zoom in")
  tab.click("1 choice needs a default")
  (playhead, frame) = (tab.bounding_box(css(".playhead")), tab.bounding_box(css("#timeline")))
  expect frame.x + 210.0 < playhead.x < frame.x + frame.width
}

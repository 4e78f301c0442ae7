// Ways for page tests to click and type, as a designer would.
import test_tabs { BrowserTab, css, open_tab, wait }
import ../rules/scene { Scene }
import ../rules/scene_file { write_scene }

// Moves the playhead to a time in tenths of a second.
pub fn scrub(tab: BrowserTab, time: Int) { tab.type("Playhead", "{time}") }

// Types a whole entry. Enter ends it, so the field then shows the number that was kept.
pub fn enter(tab: BrowserTab, field: Str, text: Str) {
  tab.type(field, text)
  tab.press("enter")
}

// Clicks a field, presses Ctrl+A and Backspace, and types, so the browser remembers each edit.
pub fn retype(tab: BrowserTab, field: Str, text: Str) {
  tab.click(field)
  tab.press("ctrl+a")
  tab.press("backspace")
  for char in text.chars {
    tab.press(if char == ' ' { "space" } else { "{char}" })
  }
}

pub fn pick(tab: BrowserTab, menu: Str, item: Str) {
  tab.click(menu)
  tab.click(item)
}

pub fn say_yes(tab: BrowserTab) { tab.click(css("dialog button", text: "Delete")) }

pub fn delete_scene(tab: BrowserTab) {
  pick(tab, "Scenes", "Delete this scene")
  say_yes(tab)
}

pub fn import_text(tab: BrowserTab, text: Str) {
  tab.add_file("scene.json", "application/json", text.bytes)
  tab.type(css("input[type=file]"), "scene.json")
  wait(1s)
}

pub fn import_scene(tab: BrowserTab, scene: Scene) { import_text(tab, write_scene(scene)) }

// A new tab, in which the scene has been imported and is open.
pub fn tab_with(scene: Scene) -> BrowserTab {
  tab = open_tab("/")
  import_scene(tab, scene)
  tab
}

// Ways for page tests to read what the page shows.
import test_tabs { BrowserTab, css, role, wait }
import ../rules/saved { SoundScene, first_library, read_library }

pub fn belongings(tab: BrowserTab) -> List<Text> { tab.texts(css(".belongings li")) }

pub fn clock(tab: BrowserTab) -> Text { tab.texts(css(".clock")).join("") }

pub fn has_controls(tab: BrowserTab) -> Bool { tab.count(css(".gamepad")) == 1 }

// Whether the stage describes something so, as in "North gate, open".
pub fn shows(tab: BrowserTab, description: Str) -> Bool {
  tab.count(css(".stage [aria-label='{description}']")) == 1
}

pub fn to_apply(tab: BrowserTab) -> List<Text> { tab.texts(css(".to-apply li")) }

pub fn verdict(tab: BrowserTab) -> Text { tab.texts(css(".report header .badge")).join("") }

// Each row of the table of endings, as in "Coins | 7 | 7 | 12 (wrong)".
pub fn endings(tab: BrowserTab) -> List<Text> {
  tab.texts(css(".endings tbody td"))
    .filter(text => text != "")
    .chunks(4)
    .map(cells => cells.join(" | "))
}

// Moves the playhead to a time in tenths of a second.
pub fn scrub(tab: BrowserTab, time: Int) { tab.type("Playhead", "{time}") }

pub fn track(tab: BrowserTab, name: Str) -> List<Text> {
  tab.texts(css("[aria-label='{name} track'] .clip"))
}

pub fn branches(tab: BrowserTab) -> List<Text> { tab.texts(css(".branch")) }

// How many skip points are the same as watching, have to ask, and differ.
pub fn tally(tab: BrowserTab) -> List<Int> {
  tab.texts(css(".tally li")).map(text => text.cut(' ').0.to_int() else -1)
}

pub fn headline(tab: BrowserTab) -> Text { tab.texts(css(".headline")).join("") }

pub fn titles(tab: BrowserTab) -> List<Text> {
  tab.click("Scenes")
  found = tab.texts(role(:menuitemradio))
  tab.press("escape")
  found
}

// The scenes that a reload would bring.
pub fn saved_scenes(tab: BrowserTab) -> List<SoundScene> {
  text = tab.stored(:local, "cutscenes") else return first_library().scenes
  read_library(text)?.scenes else panic("any text is read as some library")
}

// Types in a field that waits for Enter, such as a number.
pub fn enter(tab: BrowserTab, field: Str, text: Str) {
  tab.type(field, text)
  tab.press("enter")
}

pub fn pick(tab: BrowserTab, menu: Str, item: Str) {
  tab.click(menu)
  tab.click(item)
}

pub fn say_yes(tab: BrowserTab) { tab.click(css("dialog button", text: "Delete")) }

pub fn delete_scene(tab: BrowserTab) {
  pick(tab, "Scenes", "Delete this scene")
  say_yes(tab)
}

pub fn import_text(tab: BrowserTab, text: Str) {
  tab.add_file("scene.json", "application/json", text.bytes)
  tab.type(css("input[type=file]"), "scene.json")
  wait(1s)
}

// Clicks a field, presses Ctrl+A and Backspace, and types, so the browser remembers each edit.
pub fn retype(tab: BrowserTab, field: Str, text: Str) {
  tab.click(field)
  tab.press("ctrl+a")
  tab.press("backspace")
  for char in text.chars {
    tab.press(if char == ' ' { "space" } else { "{char}" })
  }
}

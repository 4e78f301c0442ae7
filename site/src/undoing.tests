// Ctrl+Z and Ctrl+Shift+Z do just what the Undo and Redo buttons do, wherever the focus is.
import test_tabs { BrowserTab, open_tab }
import ./rules/saved { first_library }
import ./views/acting { pick, retype }
import ./views/reading { saved_scenes, track }

with test_tabs

test "Ctrl+Z in a number does nothing once Undo is disabled, and Ctrl+Shift+Z redoes" {
  (item, field, before, typed) = each(
    ("Take 5 Coins, at 5.6s", "How many", "5", "8"),
    ("Edit Coins", "The player has", "12", "5"),
  )
  tab = open_tab("/")
  tab.click(item)
  retype(tab, field, typed)
  tab.click("Undo")
  tab.click(field)
  tab.press("ctrl+z")
  expect tab.value(field) == before and tab.is_enabled("Redo")
  tab.press("ctrl+shift+z")
  expect tab.value(field) == typed
}

test "Ctrl+Z in a new line's words takes back the line, and then the edit before it" {
  tab = open_tab("/")
  retype(tab, "Scene title", "Act one")
  pick(tab, "Scenes", "The Queen's Vault")
  lines = track(tab, "Dialogue")
  tab.click("Add a line")
  expect tab.is_focused("Says") and track(tab, "Dialogue").size == lines.size + 1

  tab.press("ctrl+z")
  expect tab.value("Scene title") == "The Queen's Vault" and track(tab, "Dialogue") == lines
  tab.press("ctrl+z")
  expect tab.value("Scene title") == "The North Gate"
}

// Every field that's typed in, and what to click to reach it.
table Field  | item: Str                           | label: Str {
  title      | "Edit Coins"                        | "Scene title"
  thing_name | "Edit Coins"                        | "Name"
  stock      | "Edit Coins"                        | "The player has"
  limit      | "Edit Coins"                        | "Limit"
  amount     | "Take 5 Coins, at 5.6s"             | "How many"
  words      | "Brann: Saw who? Here. Lock it behind you., at 8.0s" | "Says"
  start      | "Wren to F3, at 0.0s"               | "Starts (seconds)"
  length     | "Wren to F3, at 0.0s"               | "Lasts (seconds)"
  question   | "How do you get past him?, at 5.0s" | "Question"
  answer     | "How do you get past him?, at 5.0s" | "Answer 1"
  need       | "How do you get past him?, at 5.0s" | "Answer 2 needs at least"
}

// Makes an edit that isn't typed, and then shows the field.
fn reach(tab: BrowserTab, field: Field) {
  if field != :need { tab.click("forest") }
  tab.click(field.item)
  if field == :need { tab.type("Answer 2 needs", "Needs Coins") }
}

// The model is a plain list of the three versions, and a position in it.
test "in every field, the keys go back and forth through the scenes as they were, and no further" {
  set_time_limit(120s)
  (tab, field) = (open_tab("/"), each(Field.all))
  reach(tab, field)
  (reached, shown) = (saved_scenes(tab), tab.value(field.label))
  retype(tab, field.label, "14")
  versions = [first_library().scenes, reached, saved_scenes(tab)]
  expect versions[0] != reached and reached != versions[2]

  var at = 2
  for step in [-1, 1, 1, -1, -1, -1, 1] {
    tab.press(if step < 0 { "ctrl+z" } else { "ctrl+shift+z" })
    at = (at + step).clamp(0, 2)
    expect saved_scenes(tab) == versions[at]
    expect tab.is_enabled("Undo") == (at > 0) and tab.is_enabled("Redo") == (at < 2)
    if at == 1 { expect tab.value(field.label) == shown }
    if at == 2 { expect tab.value(field.label).to_float() == 14.0 }
  }
}

test "neither the page's Undo nor the browser's gets past a dialog" {
  tab = open_tab("/")
  retype(tab, "Scene title", "Act one")
  tab.click("Help")
  tab.press("ctrl+z")
  expect saved_scenes(tab)[0].title == "Act one"
}

// Undo and Redo, across scenes and tabs. Ctrl+Z and Ctrl+Shift+Z do just what the buttons do,
// wherever the focus is.
import test_tabs { BrowserTab, css, open_tab }
import ./rules/saved { first_library }
import ./views/acting { delete_scene, pick, retype }
import ./views/reading { clock, saved_scenes, titles, track }

with test_tabs

type Change = rename | add | delete

// Each of these starts from the vault, which is the second of the two examples.
fn make(tab: BrowserTab, change: Change) {
  pick(tab, "Scenes", "The Queen's Vault")
  match change {
    :rename => tab.type("Scene title", "Mine")
    :add => pick(tab, "Scenes", "New scene")
    :delete => delete_scene(tab)
  }
}

test "looking at another scene, in any tab, leaves each change to undo and redo" {
  set_time_limit(120s)
  (tab, other) = (open_tab("/"), open_tab("/"))
  pick(tab, "Scenes", "New from the gate example")
  tab.type("Scene title", "Third")
  before = titles(tab)
  make(tab, each(Change.all))
  after = titles(tab)
  looker = each(tab, other)

  pick(looker, "Scenes", "The North Gate")
  expect tab.is_enabled("Undo")
  tab.click("Undo")
  expect titles(tab) == before and titles(other) == before

  pick(looker, "Scenes", "The North Gate")
  expect tab.is_enabled("Redo")
  tab.click("Redo")
  expect titles(tab) == after and titles(other) == after
}

test "an edit in another tab shows, and can't be undone from this one" {
  (tab, other) = (open_tab("/"), open_tab("/"))
  tab.type("Scene title", "Mine")
  other.type("Scene title", "Theirs")
  expect tab.value("Scene title") == "Theirs" and tab.is_disabled("Undo")
}

test "no change in another tab can be erased by Undo or Redo in this one" {
  set_time_limit(120s)
  (tab, other) = (open_tab("/"), open_tab("/"))
  pick(tab, "Scenes", "New scene")
  tab.type("Scene title", "Third")
  tab.click("Undo")
  expect tab.is_enabled("Undo") and tab.is_enabled("Redo")

  make(other, each(Change.all))
  expect tab.is_disabled("Undo") and tab.is_disabled("Redo")
}

test "Undo still brings back a deleted scene after another tab has looked at a different one" {
  (tab, other) = (open_tab("/"), open_tab("/"))
  pick(tab, "Scenes", "New scene")
  tab.type("Scene title", "Mine")
  delete_scene(tab)
  pick(other, "Scenes", "The North Gate")
  expect tab.is_enabled("Undo")
  tab.click("Undo")
  expect tab.value("Scene title") == "Mine"
}

test "Redo shows the scene that it changes" {
  tab = open_tab("/")
  tab.click("Give Brass key, at 8.8s")
  tab.click("Delete")
  pick(tab, "Scenes", "The Queen's Vault")
  tab.click("Undo")
  tab.click("Redo")
  expect tab.value("Scene title") == "The North Gate"
}

test "Undo and Redo each show their own edit, whichever scenes were open in between" {
  set_time_limit(120s)
  tab = open_tab("/")
  var names: List<Text> = ["The North Gate", "The Queen's Vault"]
  edits = [(0, "First"), (each(0, 1), "Second")].map(((at, title)) => {
    pick(tab, "Scenes", names[at])
    tab.type("Scene title", title)
    (replace(edit names[at], title), title)
  })

  pick(tab, "Scenes", names[each(0, 1)])
  for (before, _) in reverse edits {
    tab.click("Undo")
    expect tab.value("Scene title") == before
  }

  for (_, after) in edits {
    tab.click("Redo")
    expect tab.value("Scene title") == after
  }
}

test "Redo shows a scene that it adds again" {
  tab = open_tab("/")
  make(tab, :add)
  pick(tab, "Scenes", "The North Gate")
  tab.click("Undo")
  expect tab.value("Scene title") == "The Queen's Vault"
  tab.click("Redo")
  expect tab.value("Scene title") == "Untitled scene"
}

test "undoing a deletion doesn't bring another scene's selection and skip along" {
  tab = open_tab("/")
  delete_scene(tab)
  tab.click("Edit Moon opal")
  tab.click("Skip now")
  tab.click("Undo")
  expect tab.value("Scene title") == "The North Gate" and clock(tab) == "0.0s / 19.8s"
  expect tab.texts(css(".branch[aria-pressed=true]")) == ["Pay the toll"]
  expect tab.is_visible("Cast and props") and tab.is_visible("Skip now")
}

test "Ctrl+Z in a number does nothing once Undo is disabled, and Ctrl+Shift+Z redoes" {
  (item, field, before, typed) = each(
    ("Take 5 Coins, at 5.6s", "How many", "5", "8"),
    ("Edit Coins", "The player has", "12", "5"),
  )
  tab = open_tab("/")
  tab.click(item)
  retype(tab, field, typed)
  tab.click("Undo")
  tab.click(field)
  tab.press("ctrl+z")
  expect tab.value(field) == before and tab.is_enabled("Redo")
  tab.press("ctrl+shift+z")
  expect tab.value(field) == typed
}

test "Ctrl+Z in a new line's words takes back the line, and then the edit before it" {
  tab = open_tab("/")
  retype(tab, "Scene title", "Act one")
  pick(tab, "Scenes", "The Queen's Vault")
  lines = track(tab, "Dialogue")
  tab.click("Add a line")
  expect tab.is_focused("Says") and track(tab, "Dialogue").size == lines.size + 1

  tab.press("ctrl+z")
  expect tab.value("Scene title") == "The Queen's Vault" and track(tab, "Dialogue") == lines
  tab.press("ctrl+z")
  expect tab.value("Scene title") == "The North Gate"
}

// Every field that's typed in, and what to click to reach it.
table Field  | item: Str                           | label: Str {
  title      | "Edit Coins"                        | "Scene title"
  thing_name | "Edit Coins"                        | "Name"
  stock      | "Edit Coins"                        | "The player has"
  limit      | "Edit Coins"                        | "Limit"
  amount     | "Take 5 Coins, at 5.6s"             | "How many"
  words      | "Brann: Saw who? Here. Lock it behind you., at 8.0s" | "Says"
  start      | "Wren to F3, at 0.0s"               | "Starts (seconds)"
  length     | "Wren to F3, at 0.0s"               | "Lasts (seconds)"
  question   | "How do you get past him?, at 5.0s" | "Question"
  answer     | "How do you get past him?, at 5.0s" | "Answer 1"
  need       | "How do you get past him?, at 5.0s" | "Answer 2 needs at least"
}

// Makes an edit that isn't typed, and then shows the field.
fn reach(tab: BrowserTab, field: Field) {
  if field != :need { tab.click("forest") }
  tab.click(field.item)
  if field == :need { tab.type("Answer 2 needs", "Needs Coins") }
}

// The model is a plain list of the three versions, and a position in it.
test "in every field, the keys go back and forth through the scenes as they were, and no further" {
  set_time_limit(120s)
  (tab, field) = (open_tab("/"), each(Field.all))
  reach(tab, field)
  (reached, shown) = (saved_scenes(tab), tab.value(field.label))
  retype(tab, field.label, "14")
  versions = [first_library().scenes, reached, saved_scenes(tab)]
  expect versions[0] != reached and reached != versions[2]

  var at = 2
  for step in [-1, 1, 1, -1, -1, -1, 1] {
    tab.press(if step < 0 { "ctrl+z" } else { "ctrl+shift+z" })
    at = (at + step).clamp(0, 2)
    expect saved_scenes(tab) == versions[at]
    expect tab.is_enabled("Undo") == (at > 0) and tab.is_enabled("Redo") == (at < 2)
    if at == 1 { expect tab.value(field.label) == shown }
    if at == 2 { expect tab.value(field.label).to_float() == 14.0 }
  }
}

test "neither the page's Undo nor the browser's gets past a dialog" {
  tab = open_tab("/")
  retype(tab, "Scene title", "Act one")
  tab.click("Help")
  tab.press("ctrl+z")
  expect saved_scenes(tab)[0].title == "Act one"
}

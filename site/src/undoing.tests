// Ctrl+Z and Ctrl+Shift+Z do just what the Undo and Redo buttons do, wherever the focus is.
import test_tabs { open_tab }
import ./views/reading { pick, retype, track }

with test_tabs

test "Ctrl+Z in a number does nothing once Undo is disabled, and Ctrl+Shift+Z redoes" {
  (item, field, before, typed) = each(
    ("Take 5 Coins, at 5.6s", "How many", "5", "8"),
    ("Edit Coins", "The player has", "12", "5"),
  )
  tab = open_tab("/")
  tab.click(item)
  retype(tab, field, typed)
  tab.click("Undo")
  tab.click(field)
  tab.press("ctrl+z")
  expect tab.value(field) == before and tab.is_enabled("Redo")
  tab.press("ctrl+shift+z")
  expect tab.value(field) == typed
}

test "Ctrl+Z in a new line's words takes back the line, and then the edit before it" {
  tab = open_tab("/")
  retype(tab, "Scene title", "Act one")
  pick(tab, "Scenes", "The Queen's Vault")
  lines = track(tab, "Dialogue")
  tab.click("Add a line")
  expect tab.is_focused("Says") and track(tab, "Dialogue").size == lines.size + 1

  tab.press("ctrl+z")
  expect tab.value("Scene title") == "The Queen's Vault" and track(tab, "Dialogue") == lines
  tab.press("ctrl+z")
  expect tab.value("Scene title") == "The North Gate"
}

import test_tabs { BrowserTab, css, open_tab }
import ./acting { delete_scene, pick }
import ./reading { clock, titles }

with test_tabs

type Change = rename | add | delete

// Each of these starts from the vault, which is the second of the two examples.
fn make(tab: BrowserTab, change: Change) {
  pick(tab, "Scenes", "The Queen's Vault")
  match change {
    :rename => tab.type("Scene title", "Mine")
    :add => pick(tab, "Scenes", "New scene")
    :delete => delete_scene(tab)
  }
}

test "looking at another scene, in any tab, leaves each change to undo and redo" {
  set_time_limit(120s)
  (tab, other) = (open_tab("/"), open_tab("/"))
  pick(tab, "Scenes", "New from the gate example")
  tab.type("Scene title", "Third")
  before = titles(tab)
  make(tab, each(Change.all))
  after = titles(tab)
  looker = each(tab, other)

  pick(looker, "Scenes", "The North Gate")
  expect tab.is_enabled("Undo")
  tab.click("Undo")
  expect titles(tab) == before and titles(other) == before

  pick(looker, "Scenes", "The North Gate")
  expect tab.is_enabled("Redo")
  tab.click("Redo")
  expect titles(tab) == after and titles(other) == after
}

test "no change in another tab can be erased by Undo or Redo in this one" {
  set_time_limit(120s)
  (tab, other) = (open_tab("/"), open_tab("/"))
  pick(tab, "Scenes", "New scene")
  tab.type("Scene title", "Third")
  tab.click("Undo")
  expect tab.is_enabled("Undo") and tab.is_enabled("Redo")

  make(other, each(Change.all))
  expect tab.is_disabled("Undo") and tab.is_disabled("Redo")
}

test "Undo still brings back a deleted scene after another tab has looked at a different one" {
  (tab, other) = (open_tab("/"), open_tab("/"))
  pick(tab, "Scenes", "New scene")
  tab.type("Scene title", "Mine")
  delete_scene(tab)
  pick(other, "Scenes", "The North Gate")
  expect tab.is_enabled("Undo")
  tab.click("Undo")
  expect tab.value("Scene title") == "Mine"
}

test "Redo shows the scene that it changes" {
  tab = open_tab("/")
  tab.click("Give Brass key, at 8.8s")
  tab.click("Delete")
  pick(tab, "Scenes", "The Queen's Vault")
  tab.click("Undo")
  tab.click("Redo")
  expect tab.value("Scene title") == "The North Gate"
}

test "Undo and Redo each show their own edit, whichever scenes were open in between" {
  set_time_limit(120s)
  tab = open_tab("/")
  var names: List<Text> = ["The North Gate", "The Queen's Vault"]
  edits = [(0, "First"), (each(0, 1), "Second")].map(((at, title)) => {
    pick(tab, "Scenes", names[at])
    tab.type("Scene title", title)
    (replace(edit names[at], title), title)
  })

  pick(tab, "Scenes", names[each(0, 1)])
  for (before, _) in reverse edits {
    tab.click("Undo")
    expect tab.value("Scene title") == before
  }

  for (_, after) in edits {
    tab.click("Redo")
    expect tab.value("Scene title") == after
  }
}

test "Redo shows a scene that it adds again" {
  tab = open_tab("/")
  make(tab, :add)
  pick(tab, "Scenes", "The North Gate")
  tab.click("Undo")
  expect tab.value("Scene title") == "The Queen's Vault"
  tab.click("Redo")
  expect tab.value("Scene title") == "Untitled scene"
}

test "undoing a deletion doesn't bring another scene's selection and skip along" {
  tab = open_tab("/")
  delete_scene(tab)
  tab.click("Edit Moon opal")
  tab.click("Skip now")
  tab.click("Undo")
  expect tab.value("Scene title") == "The North Gate" and clock(tab) == "0.0s / 19.8s"
  expect tab.texts(css(".branch[aria-pressed=true]")) == ["Pay the toll"]
  expect tab.is_visible("Cast and props") and tab.is_visible("Skip now")
}
